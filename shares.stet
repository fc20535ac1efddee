// The terms that `plan_uses`'s claims are stated in. None of this is built, and no code calls it.

import ./delivery { Plan, Version }
import ./layout { Pixels, Screen, Slot, shown_width }
import ./picture { Dimensions, Need }
import ./rules { all_visits, audience, average, waste }
import ./slots { fills, fills_scaled }
import ./usage { Shape, Use }

// Whether a picture that's drawn so many device pixels wide spans its slot, and is as tall as any
// box too.
pub spec fn covers(
  pixels: Int,
  original: Dimensions,
  shape: Shape?,
  slot: Slot,
  screen: Screen,
) -> Bool {
  box = shape else return fills(pixels, slot, screen)
  fills(pixels, slot, screen)
    and fills_scaled(pixels, slot, screen, box.down * original.width, box.across * original.height)
}

// Whether it does, and one pixel fewer wouldn't.
pub spec fn just_covers(
  pixels: Int,
  original: Dimensions,
  shape: Shape?,
  slot: Slot,
  screen: Screen,
) -> Bool {
  covers(pixels, original, shape, slot, screen)
    and (pixels == 0 or not covers(pixels - 1, original, shape, slot, screen))
}

// The visits of a row on which the picture is downloaded.
pub spec fn fetches(use: Use, screen: Screen) -> Int {
  if use.is_lazy and shown_width(use.layout, screen) == 0 { 0 } else { screen.visits }
}

// What a row needs in one use.
pub spec fn need_in(original: Dimensions, use: Use, screen: Screen) -> Need {
  width = min(max(use.drawn_width(original, screen), 1), Int(original.width))
  Need { width: Pixels(width), visits: u64(fetches(use, screen)) }
}

pub spec fn needs_in(original: Dimensions, use: Use) -> [Need] {
  use.screens.map(screen => need_in(original, use, screen))
}

pub spec fn use_fetches(use: Use) -> Int { use.screens.sum(screen => fetches(use, screen)) }

pub spec fn all_fetches(uses: [Use]) -> Int { uses.sum(use => use_fetches(use)) }

pub spec fn given_visits(uses: [Use]) -> Int { uses.sum(use => all_visits(use.screens)) }

pub spec fn share(original: Dimensions, use: Use, widths: [Pixels]) -> Int {
  waste(original, needs_in(original, use), widths)
}

pub spec fn whole_waste(original: Dimensions, uses: [Use], widths: [Pixels]) -> Int {
  uses.sum(use => share(original, use, widths))
}

// Whether a file has the original's shape, and lists just the rows that it's the smallest for.
pub spec fn serves(file: Version, original: Dimensions, needs: [Need], widths: [Pixels]) -> Bool {
  file.width <= original.width
    and file.height == original.height_at(file.width)
    and file.screens == audience(original, needs, widths, file.width)
}

// Whether a plan says what these widths mean for one use.
pub spec fn is_plan_of(plan: Plan, original: Dimensions, use: Use, widths: [Pixels]) -> Bool {
  needs = needs_in(original, use)
  plan.widths() == widths
    and plan.original.width == original.width
    and (every version in plan.versions { serves(version, original, needs, widths) })
    and serves(plan.original, original, needs, widths)
    and plan.total_waste == share(original, use, widths)
    and plan.expected_waste == average(plan.total_waste, use_fetches(use))
}
