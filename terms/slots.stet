// The claims' terms for a layout: which rule decides, and how many pixels fill its slot.
//
// They follow README.md's words, and on purpose share no helper or constant with the code. Nothing
// is divided here, so nothing is rounded.

import ../layout { Rule, Screen, Slot }

pub spec fn is_in_range(rule: Rule, screen: Screen) -> Bool {
  is_too_wide = rule.max_screen is some(most) and screen.width > most
  screen.width >= rule.min_screen and not is_too_wide
}

// Whether a rule's range stops at some width, below or above.
pub spec fn has_an_end(rule: Rule) -> Bool { rule.min_screen > 0 or rule.max_screen is not none }

// Whether the rule at a position is the first whose range has the screen's width.
pub spec fn decides(layout: [Rule], at: Int, screen: Screen) -> Bool {
  0 <= at < layout.size
    and is_in_range(layout[at], screen)
    and every earlier in 0..at { not is_in_range(layout[earlier], screen) }
}

// Whether a rule's range has every width from `low` to `high`, whole or not.
pub spec fn reaches_across(rule: Rule, low: Int, high: Int) -> Bool {
  rule.min_screen <= low and not (rule.max_screen is some(most) and most < high)
}

// The position of the first rule that does. If none does, it's the position after the last.
pub spec fn first_across(layout: [Rule], low: Int, high: Int) -> Int {
  layout.find_where(rule => reaches_across(rule, low, high)) else layout.size
}

// Whether so many device pixels span `length / shares` CSS pixels. A density counts in 10,000ths.
pub spec fn spans(pixels: Int, screen: Screen, length: Int, shares: Int) -> Bool {
  pixels * shares * 10_000 >= length * screen.density.units
}

// Whether a picture of so many device pixels fills a slot without being stretched, if the slot is
// made `times / over` as wide.
pub spec fn fills_scaled(pixels: Int, slot: Slot, screen: Screen, times: Int, over: Int) -> Bool {
  match slot {
    :fixed(width) => spans(pixels, screen, width * times, over)
    :fluid(fluid) => {
      // The container is the smaller of two lengths, so spanning a column of either is enough. A
      // percent counts in 10,000ths of the whole.
      share = screen.width * fluid.percent.units - fluid.gaps * 10_000
      spans(pixels, screen, share * times, fluid.columns * 10_000 * over)
        or (fluid.max_width is some(most)
          and spans(pixels, screen, (most - fluid.gaps) * times, fluid.columns * over))
    }
  }
}

pub spec fn fills(pixels: Int, slot: Slot, screen: Screen) -> Bool {
  fills_scaled(pixels, slot, screen, 1, 1)
}

// Whether they fill it, and one pixel fewer wouldn't.
pub spec fn just_fills(pixels: Int, slot: Slot, screen: Screen) -> Bool {
  fills(pixels, slot, screen) and (pixels == 0 or not fills(pixels - 1, slot, screen))
}
