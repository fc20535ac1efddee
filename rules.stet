// The terms that the claims are stated in. None of this is built, and no code calls it.

import ./layout { Pixels, Screen, shown_width }
import ./picture { Dimensions, Need, Picture }
import ./required { RequiredWidth }

// What a row needs of a picture: the width that its screen can make use of, on each of its visits.
pub spec fn need_of(picture: Picture, screen: Screen) -> Need {
  claim 1 <= result.width <= picture.width

  width = min(max(Int(shown_width(picture.layout, screen)), 1), Int(picture.width))
  Need { width: Pixels(width), visits: screen.visits }
}

pub spec fn needs_of(picture: Picture, screens: [Screen]) -> [Need] {
  screens.map(screen => need_of(picture, screen))
}

// Whether no need is wider than the original.
pub spec fn can_meet(original: Dimensions, needs: [Need]) -> Bool {
  every need in needs { need.width <= original.width }
}

// The pixels in a file of some width.
pub spec fn area(original: Dimensions, width: Int) -> Int {
  width * max((width * original.height + original.width / 2) / original.width, 1)
}

// Whether these are different widths below `top`, listed in ascending order.
pub spec fn rise_below(widths: [Pixels], top: Int) -> Bool {
  every j in 0..widths.size {
    widths[j] < top and every i in 0..j { widths[i] < widths[j] }
  }
}

// Whether each of the required widths is among these.
pub spec fn include(widths: [Pixels], required: [Pixels]) -> Bool {
  every width in required { widths.has(width) }
}

// The same for a site's list as it's given, of which only the widths below `top` apply.
pub spec fn include_below(widths: [Pixels], required: [RequiredWidth], top: Int) -> Bool {
  every wanted in required {
    wanted >= top or any width in widths { width == wanted }
  }
}

// Whether `widths` has the narrower width at the first position where the two lists differ.
pub spec fn is_narrower(widths: [Pixels], others: [Pixels]) -> Bool {
  any at in 0..min(widths.size, others.size) {
    widths[..at] == others[..at] and widths[at] < others[at]
  }
}

// The smallest of the widths that's wide enough for a need, or `top` if none below it is.
pub spec fn served(widths: [Pixels], top: Int, needed: Int) -> Int {
  claim result == top or (needed <= result < top and any width in widths { width == result })
  claim every width in widths {
    if width >= needed { result <= width }
  }

  last = widths.last() else return top
  served(widths[..widths.size - 1], if needed <= last < top { Int(last) } else { top }, needed)
}

// The positions of the rows that get the file of some width, in order.
pub spec fn audience(original: Dimensions, needs: [Need], widths: [Pixels], width: Int) -> [Int] {
  claim every index: Int {
    result.has(index)
      == (0 <= index < needs.size and served(widths, original.width, needs[index].width) == width)
  }

  last = needs.last() else return []
  earlier = audience(original, needs[..needs.size - 1], widths, width)
  gets_it = served(widths, original.width, last.width) == width
  if gets_it { earlier + [needs.size - 1] } else { earlier }
}

// The pixels that a row's visits download beyond their need, if these widths are generated.
pub spec fn row_waste(original: Dimensions, need: Need, widths: [Pixels]) -> Int {
  file = served(widths, original.width, need.width)
  need.visits * (area(original, file) - area(original, need.width))
}

pub spec fn waste(original: Dimensions, needs: [Need], widths: [Pixels]) -> Int {
  needs.sum(need => row_waste(original, need, widths))
}

pub spec fn all_visits(screens: [Screen]) -> Int { screens.sum(screen => screen.visits) }

pub spec fn visits_of(needs: [Need]) -> Int { needs.sum(need => need.visits) }

// The visits that a file of some width is wide enough for.
pub spec fn visits_within(needs: [Need], width: Int) -> Int {
  needs.sum(need => if need.width <= width { Int(need.visits) } else { 0 })
}

// The waste of an average visit, rounded up.
pub spec fn average(total: Int, visits: Int) -> Int {
  claim if visits > 0 and total >= 0 { (result - 1) * visits < total <= result * visits }

  (total + max(visits, 1) - 1) / max(visits, 1)
}

// A wider file always has more pixels.
pub proof fn area_grows(original: Dimensions, narrower: Int, wider: Int) {
  require 0 <= narrower <= wider

  claim 0 <= area(original, narrower) <= area(original, wider)
  claim if narrower < wider { area(original, narrower) < area(original, wider) }
}
