// The terms that `plan_uses`'s claims are stated in. None of this is built, and no code calls it.

import ./delivery { Plan, Version }
import ./layout { Pixels, Screen, Slot, shown_width }
import ./picture { Dimensions, Picture }
import ./rules { all_visits, area, served }
import ./slots { fills, fills_scaled }
import ./usage { Shape, Use }

// Whether a picture that's drawn so many device pixels wide spans its slot, and is as tall as any
// box too.
pub spec fn covers(
  pixels: Int,
  original: Dimensions,
  shape: Shape?,
  slot: Slot,
  screen: Screen,
) -> Bool {
  box = shape else return fills(pixels, slot, screen)
  fills(pixels, slot, screen)
    and fills_scaled(pixels, slot, screen, box.down * original.width, box.across * original.height)
}

// Whether it does, and one pixel fewer wouldn't.
pub spec fn just_covers(
  pixels: Int,
  original: Dimensions,
  shape: Shape?,
  slot: Slot,
  screen: Screen,
) -> Bool {
  covers(pixels, original, shape, slot, screen)
    and (pixels == 0 or not covers(pixels - 1, original, shape, slot, screen))
}

// The original as a picture with no layout rules, for its versions' heights and areas.
pub spec fn bare(original: Dimensions) -> Picture {
  Picture { width: original.width, height: original.height, layout: [] }
}

// The width in pixels that a screen can make use of in one use.
pub spec fn need_in(original: Dimensions, use: Use, screen: Screen) -> Int {
  min(max(use.drawn_width(original, screen), 1), Int(original.width))
}

// The visits of a row on which the picture is downloaded.
pub spec fn fetches(use: Use, screen: Screen) -> Int {
  if use.is_lazy and shown_width(use.layout, screen) == 0 { 0 } else { screen.visits }
}

pub spec fn use_fetches(use: Use) -> Int { use.screens.sum(screen => fetches(use, screen)) }

pub spec fn all_fetches(uses: [Use]) -> Int { uses.sum(use => use_fetches(use)) }

pub spec fn given_visits(uses: [Use]) -> Int { uses.sum(use => all_visits(use.screens)) }

// The pixels that a row's visits download beyond their need, if these widths are generated.
pub spec fn row_waste(original: Dimensions, use: Use, screen: Screen, widths: [Pixels]) -> Int {
  needed = need_in(original, use, screen)
  file = served(widths, original.width, needed)
  fetches(use, screen) * (area(bare(original), file) - area(bare(original), needed))
}

pub spec fn share(original: Dimensions, use: Use, widths: [Pixels]) -> Int {
  use.screens.sum(screen => row_waste(original, use, screen, widths))
}

pub spec fn whole_waste(original: Dimensions, uses: [Use], widths: [Pixels]) -> Int {
  uses.sum(use => share(original, use, widths))
}

// The waste of an average visit, rounded up.
pub spec fn average(total: Int, visits: Int) -> Int {
  (total + max(visits, 1) - 1) / max(visits, 1)
}

// Whether a file has the original's shape, and lists just the rows that it's the smallest for.
pub spec fn serves(file: Version, original: Dimensions, use: Use, widths: [Pixels]) -> Bool {
  file.width <= original.width
    and file.height == bare(original).height_at(file.width)
    and (every row in file.screens { row < use.screens.size })
    and every row, screen in use.screens {
      file.screens.has(row)
        == (served(widths, original.width, need_in(original, use, screen)) == file.width)
    }
}

// Whether a plan says what these widths mean for one use.
pub spec fn is_plan_of(plan: Plan, original: Dimensions, use: Use, widths: [Pixels]) -> Bool {
  plan.widths() == widths
    and plan.original.width == original.width
    and (every version in plan.versions { serves(version, original, use, widths) })
    and serves(plan.original, original, use, widths)
    and plan.total_waste == share(original, use, widths)
    and plan.expected_waste == average(plan.total_waste, use_fetches(use))
}
