// What follows from the claims on `plan` and `shown_width`.

import ./layout { Rule, Screen, shown_width }
import ./picture { Picture }
import ./rules
import ./srcset { plan }

pub proof fn more_versions_never_waste_more(
  picture: Picture,
  screens: [Screen],
  fewer: u32,
  more: u32,
) {
  require fewer <= more, rules.all_visits(screens) <= Int.max_value()

  claim if plan(picture, screens, fewer) returns before
      and plan(picture, screens, more) returns after {
    after.total_waste <= before.total_waste and after.expected_waste <= before.expected_waste
  }
}

// This and the next are worded from a visitor's side, without the terms that `plan`'s claims use.
pub proof fn nobody_is_left_without_a_picture(
  picture: Picture,
  screens: [Screen],
  limit: u32,
  index: Size,
) {
  require index < screens.size, rules.all_visits(screens) <= Int.max_value()

  claim if plan(picture, screens, limit) returns made {
    made.original.screens.has(index) or any version in made.versions { version.screens.has(index) }
  }

  if plan(picture, screens, limit) returns made {
    width = rules.served(made.widths(), picture.width, rules.need(picture, screens[index]))
    prove every version in made.versions { version.screens.has(index) == (version.width == width) }
    prove made.original.screens.has(index) == (width == picture.width)
  }
}

pub proof fn nobody_gets_too_narrow_or_too_wide_a_file(
  picture: Picture,
  screens: [Screen],
  limit: u32,
  index: Size,
) {
  require index < screens.size, rules.all_visits(screens) <= Int.max_value()

  spec shown = shown_width(picture.layout, screens[index])
  claim if plan(picture, screens, limit) returns made {
    every version in made.versions {
      if version.screens.has(index) { version.width >= shown }
    }
  }

  claim if plan(picture, screens, limit) returns made {
    every version in made.versions {
      if version.width >= shown {
        not made.original.screens.has(index) and every other in made.versions {
          if other.screens.has(index) { other.width <= version.width }
        }
      }
    }
  }
}

// This and the next are worded without the terms that `shown_width`'s claims use.
pub proof fn a_denser_screen_never_needs_fewer_pixels(
  layout: [Rule],
  plain: Screen,
  dense: Screen,
) {
  require plain.width == dense.width, plain.density <= dense.density

  claim shown_width(layout, plain) <= shown_width(layout, dense)
}

pub proof fn a_picture_that_fits_the_page_never_needs_more_than_the_screen(
  layout: [Rule],
  screen: Screen,
) {
  require every rule in layout {
    match rule.slot {
      :fixed(width) => width <= screen.width
      :fluid(fluid) => fluid.percent <= 100
    }
  }

  claim shown_width(layout, screen) <= shown_width([], screen)
}
