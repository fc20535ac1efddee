// The claims' terms for what each row of a tally needs, and on how many visits.

import ./slots { fills, fills_scaled }
import ../layout { Pixels, Screen, Slot, shown_width }
import ../picture { Dimensions, Need, Picture }
import ../usage { Shape, Use }

// What a row needs of a picture: the width that its screen can make use of, on each of its visits.
pub spec fn need_of(picture: Picture, screen: Screen) -> Need {
  claim 1 <= result.width <= picture.width

  width = min(max(Int(shown_width(picture.layout, screen)), 1), Int(picture.width))
  Need { width: Pixels(width), visits: screen.visits }
}

pub spec fn needs_of(picture: Picture, screens: [Screen]) -> [Need] {
  screens.map(screen => need_of(picture, screen))
}

// Whether a picture that's drawn so many device pixels wide spans its slot, and is as tall as any
// box too.
pub spec fn covers(
  pixels: Int,
  original: Dimensions,
  shape: Shape?,
  slot: Slot,
  screen: Screen,
) -> Bool {
  box = shape else return fills(pixels, slot, screen)
  fills(pixels, slot, screen)
    and fills_scaled(pixels, slot, screen, box.down * original.width, box.across * original.height)
}

// Whether it does, and one pixel fewer wouldn't.
pub spec fn just_covers(
  pixels: Int,
  original: Dimensions,
  shape: Shape?,
  slot: Slot,
  screen: Screen,
) -> Bool {
  covers(pixels, original, shape, slot, screen)
    and (pixels == 0 or not covers(pixels - 1, original, shape, slot, screen))
}

// The visits of a row on which the picture is downloaded.
pub spec fn fetches(use: Use, screen: Screen) -> Int {
  if use.is_lazy and shown_width(use.layout, screen) == 0 { 0 } else { screen.visits }
}

// What a row needs in one use.
pub spec fn need_in(original: Dimensions, use: Use, screen: Screen) -> Need {
  width = min(max(use.drawn_width(original, screen), 1), Int(original.width))
  Need { width: Pixels(width), visits: u64(fetches(use, screen)) }
}

pub spec fn needs_in(original: Dimensions, use: Use) -> [Need] {
  use.screens.map(screen => need_in(original, use, screen))
}

// Whether no need is wider than the original.
pub spec fn can_meet(original: Dimensions, needs: [Need]) -> Bool {
  every need in needs { need.width <= original.width }
}

pub spec fn all_visits(screens: [Screen]) -> Int { screens.sum(screen => screen.visits) }

// The visits of all the uses, counting those that a lazy use hides.
pub spec fn given_visits(uses: [Use]) -> Int { uses.sum(use => all_visits(use.screens)) }

pub spec fn use_fetches(use: Use) -> Int { use.screens.sum(screen => fetches(use, screen)) }

pub spec fn all_fetches(uses: [Use]) -> Int { uses.sum(use => use_fetches(use)) }

pub spec fn visits_of(needs: [Need]) -> Int { needs.sum(need => need.visits) }

// The visits that a file of some width is wide enough for.
pub spec fn visits_within(needs: [Need], width: Int) -> Int {
  needs.sum(need => if need.width <= width { Int(need.visits) } else { 0 })
}

// A use's needs have just the visits that fetch the picture.
pub proof fn needs_keep_the_visits(original: Dimensions, use: Use) {
  claim visits_of(needs_in(original, use)) == use_fetches(use)
  claim 0 <= use_fetches(use) <= all_visits(use.screens)
}
