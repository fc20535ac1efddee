// The claims' terms for a choice of widths.

import ../layout { Pixels }
import ../required { RequiredWidth }

// Whether these are different widths, listed in ascending order.
pub spec fn rise(widths: [Pixels]) -> Bool {
  every j in 0..widths.size {
    every i in 0..j { widths[i] < widths[j] }
  }
}

pub spec fn rise_below(widths: [Pixels], top: Int) -> Bool {
  rise(widths) and every width in widths { width < top }
}

// Whether each of the required widths is among these.
pub spec fn include(widths: [Pixels], required: [Pixels]) -> Bool {
  every width in required { widths.has(width) }
}

// The same for a site's list as it's given, of which only the widths below `top` apply.
pub spec fn include_below(widths: [Pixels], required: [RequiredWidth], top: Int) -> Bool {
  every wanted in required {
    wanted >= top or any width in widths { width == wanted }
  }
}

// Whether `widths` has the narrower width at the first position where the two lists differ.
pub spec fn is_narrower(widths: [Pixels], others: [Pixels]) -> Bool {
  any at in 0..min(widths.size, others.size) {
    widths[..at] == others[..at] and widths[at] < others[at]
  }
}

// Whether `widths` is chosen over `others` if they waste the same: the fewest win, and then the
// narrowest.
pub spec fn wins_a_tie(widths: [Pixels], others: [Pixels]) -> Bool {
  widths.size < others.size or (widths.size == others.size and is_narrower(widths, others))
}

// The smallest of the widths that's wide enough for a need, or `top` if none below it is.
pub spec fn served(widths: [Pixels], top: Int, needed: Int) -> Int {
  claim result == top or (needed <= result < top and any width in widths { width == result })
  claim every width in widths {
    if width >= needed { result <= width }
  }

  last = widths.last() else return top
  served(widths[..widths.size - 1], if needed <= last < top { Int(last) } else { top }, needed)
}
