// The terms that the claims are stated in. None of this is built, and no code calls it.

import ./layout { Pixels, Screen, shown_width }
import ./picture { Picture }
import ./required { RequiredWidth }

// The width in pixels that a screen can make use of.
pub spec fn need(picture: Picture, screen: Screen) -> Int {
  claim 1 <= result <= picture.width

  min(max(Int(shown_width(picture.layout, screen)), 1), Int(picture.width))
}

// The pixels in a file of some width.
pub spec fn area(picture: Picture, width: Int) -> Int {
  width * max((width * picture.height + picture.width / 2) / picture.width, 1)
}

// Whether these are different widths below `top`, listed in ascending order.
pub spec fn rise_below(widths: [Pixels], top: Int) -> Bool {
  every j in 0..widths.size {
    widths[j] < top and every i in 0..j { widths[i] < widths[j] }
  }
}

// Whether each of the required widths is among these.
pub spec fn include(widths: [Pixels], required: [Pixels]) -> Bool {
  every width in required { widths.has(width) }
}

// The same for a site's list as it's given, of which only the widths below `top` apply.
pub spec fn include_below(widths: [Pixels], required: [RequiredWidth], top: Int) -> Bool {
  every wanted in required {
    wanted >= top or any width in widths { width == wanted }
  }
}

// Whether `widths` has the narrower width at the first position where the two lists differ.
pub spec fn is_narrower(widths: [Pixels], others: [Pixels]) -> Bool {
  any at in 0..min(widths.size, others.size) {
    widths[..at] == others[..at] and widths[at] < others[at]
  }
}

// The smallest of the widths that's wide enough for a need, or `top` if none below it is.
pub spec fn served(widths: [Pixels], top: Int, needed: Int) -> Int {
  claim result == top or (needed <= result < top and any width in widths { width == result })
  claim every width in widths {
    if width >= needed { result <= width }
  }

  last = widths.last() else return top
  served(widths[..widths.size - 1], if needed <= last < top { Int(last) } else { top }, needed)
}

// The positions of the screens that get the file of some width, in order.
pub spec fn audience(picture: Picture, screens: [Screen], widths: [Pixels], width: Int) -> [Int] {
  claim every index: Int {
    result.has(index)
      == (0 <= index < screens.size
        and served(widths, picture.width, need(picture, screens[index])) == width)
  }

  last = screens.last() else return []
  earlier = audience(picture, screens[..screens.size - 1], widths, width)
  gets_it = served(widths, picture.width, need(picture, last)) == width
  if gets_it { earlier + [screens.size - 1] } else { earlier }
}

// The pixels that all the visits download beyond their needs, if these widths are generated.
pub spec fn waste(picture: Picture, screens: [Screen], widths: [Pixels]) -> Int {
  screens.sum(screen => {
    needed = need(picture, screen)
    screen.visits * (area(picture, served(widths, picture.width, needed)) - area(picture, needed))
  })
}

pub spec fn all_visits(screens: [Screen]) -> Int { screens.sum(screen => screen.visits) }

// The visits that a file of some width is wide enough for.
pub spec fn visits_within(picture: Picture, screens: [Screen], width: Int) -> Int {
  screens.sum(screen => if need(picture, screen) <= width { Int(screen.visits) } else { 0 })
}

// The waste of an average visit, rounded up.
pub spec fn expected_waste(picture: Picture, screens: [Screen], widths: [Pixels]) -> Int {
  spec total = waste(picture, screens, widths)
  claim if all_visits(screens) > 0 and total >= 0 {
    (result - 1) * all_visits(screens) < total <= result * all_visits(screens)
  }

  visits = max(all_visits(screens), 1)
  (waste(picture, screens, widths) + visits - 1) / visits
}

// A wider file always has more pixels.
pub proof fn area_grows(picture: Picture, narrower: Int, wider: Int) {
  require 0 <= narrower <= wider

  claim 0 <= area(picture, narrower) <= area(picture, wider)
  claim if narrower < wider { area(picture, narrower) < area(picture, wider) }
}
