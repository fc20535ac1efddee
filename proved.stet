// What follows from the claims on `plan` and `shown_width`.

part proved_required, proved_uses, proofs/tallies, proofs/uses

import ./delivery { Plan, SharedPlan }
import ./layout { Fluid, Pixels, Rule, Screen, shown_width }
import ./picture { Dimensions, Picture }
import ./required { RequiredWidth, different_widths }
import ./srcset { plan, plan_uses, plan_uses_requiring }
import ./terms/needs { all_fetches, all_visits, need_in, need_of, needs_in, needs_of, use_fetches }
import ./terms/plans { is_plan_of, row_waste, share, waste, whole_waste }
import ./terms/slots { decides }
import ./terms/widths { include_below, is_narrower, rise_below, served }
import ./usage { Shape, Use }
import ./visits { visits_fit }

pub proof fn more_versions_never_waste_more(
  picture: Picture,
  screens: [Screen],
  fewer: u32,
  more: u32,
) {
  require fewer <= more, all_visits(screens) <= Int.max_value()

  claim if plan(picture, screens, fewer) returns before
      and plan(picture, screens, more) returns after {
    after.total_waste <= before.total_waste and after.expected_waste <= before.expected_waste
  }
}

// This and the next are worded from a visitor's side, without the terms that `plan`'s claims use.
pub proof fn nobody_is_left_without_a_picture(
  picture: Picture,
  screens: [Screen],
  limit: u32,
  index: Size,
) {
  require index < screens.size, all_visits(screens) <= Int.max_value()

  claim if plan(picture, screens, limit) returns made {
    made.original.screens.has(index) or any version in made.versions { version.screens.has(index) }
  }

  if plan(picture, screens, limit) returns made {
    width = served(made.widths(), picture.width, need_of(picture, screens[index]).width)
    prove every version in made.versions { version.screens.has(index) == (version.width == width) }
    prove made.original.screens.has(index) == (width == picture.width)
  }
}

pub proof fn nobody_gets_too_narrow_or_too_wide_a_file(
  picture: Picture,
  screens: [Screen],
  limit: u32,
  index: Size,
) {
  require index < screens.size, all_visits(screens) <= Int.max_value()

  spec shown = shown_width(picture.layout, screens[index])
  claim if plan(picture, screens, limit) returns made {
    every version in made.versions {
      if version.screens.has(index) { version.width >= shown }
    }
  }

  claim if plan(picture, screens, limit) returns made {
    every version in made.versions {
      if version.width >= shown {
        not made.original.screens.has(index) and every other in made.versions {
          if other.screens.has(index) { other.width <= version.width }
        }
      }
    }
  }
}

pub proof fn no_visits_need_no_versions(picture: Picture, screens: [Screen], limit: u32) {
  require every screen in screens { screen.visits == 0 }

  claim if plan(picture, screens, limit) returns made {
    made.versions.size == 0 and made.total_waste == 0 and made.expected_waste == 0
  }

  prove picture_waste(picture, screens, []) == 0
}

// Whether two plans differ at most in which rows of the tally they list.
spec fn are_alike(one: Plan, other: Plan) -> Bool {
  one.widths() == other.widths()
    and one.total_waste == other.total_waste
    and one.expected_waste == other.expected_waste
}

pub proof fn the_order_of_the_tally_is_ignored(
  picture: Picture,
  screens: [Screen],
  shuffled: [Screen],
  limit: u32,
) {
  require is_permutation(screens, shuffled), all_visits(screens) <= Int.max_value()

  claim if plan(picture, screens, limit) returns before
      and plan(picture, shuffled, limit) returns after {
    are_alike(before, after)
  }

  same_waste_gives_same_plan(picture, screens, shuffled, limit)
}

// The two parts of the row at `at` may be anywhere in the new tally.
pub proof fn repeated_rows_add_up(
  picture: Picture,
  screens: [Screen],
  at: Size,
  first: Screen,
  second: Screen,
  split: [Screen],
  limit: u32,
) {
  require at < screens.size, all_visits(screens) <= Int.max_value()
  require first.width == second.width == screens[at].width,
    first.density == second.density == screens[at].density,
    first.visits + second.visits == screens[at].visits
  require is_permutation(split, screens.without(at) + [first, second])

  claim if plan(picture, screens, limit) returns before
      and plan(picture, split, limit) returns after {
    are_alike(before, after)
  }

  prove every widths: [Pixels] {
    picture_waste(picture, screens, widths) == picture_waste(picture, split, widths)
  } by {
    splitting_keeps_the_waste(picture, screens, at, first, second, widths)
  }

  same_waste_gives_same_plan(picture, screens, split, limit)
}

pub proof fn a_row_with_no_visits_is_ignored(
  picture: Picture,
  screens: [Screen],
  at: Size,
  others: [Screen],
  limit: u32,
) {
  require at < screens.size, all_visits(screens) <= Int.max_value()
  require screens[at].visits == 0, others == screens.without(at)

  claim if plan(picture, screens, limit) returns before
      and plan(picture, others, limit) returns after {
    are_alike(before, after)
  }

  same_waste_gives_same_plan(picture, screens, others, limit)
}

// The rest are worded without the terms that `shown_width`'s claims use.
pub proof fn a_denser_screen_never_needs_fewer_pixels(
  layout: [Rule],
  plain: Screen,
  dense: Screen,
) {
  require plain.width == dense.width, plain.density <= dense.density

  claim shown_width(layout, plain) <= shown_width(layout, dense)
}

pub proof fn a_picture_that_fits_the_page_never_needs_more_than_the_screen(
  layout: [Rule],
  screen: Screen,
) {
  require every rule in layout {
    match rule.slot {
      :fixed(width) => width <= screen.width
      :fluid(fluid) => fluid.percent <= 100
    }
  }

  claim shown_width(layout, screen) <= shown_width([], screen)
}

// `shown_width`'s claims count a density and a percent in units. This pins what a unit is worth.
pub proof fn a_full_width_picture_is_as_wide_as_a_plain_screen(screen: Screen) {
  require screen.density == 1

  claim shown_width([], screen) == screen.width
  claim shown_width([Rule { slot: :fluid(Fluid { percent: 100 }) }], screen) == screen.width
}
