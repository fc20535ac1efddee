// Leaves no gap between two rules for a zoomed window, whose width needn't be whole.

part proofs/stretching

import ./layout { Rule, Screen }
import ./terms/slots { decides, first_across }

// A window 767.5 wide is in neither a range that ends at 767 nor one that starts at 768. So this
// stretches each rule by a pixel wherever it meets an earlier one. The earlier rule still decides
// that whole width, and the later one gains only the windows in between.
pub fn close_gaps(layout: [Rule]) -> List<Rule> {
  claim result.size <= layout.size and every at, rule in result { rule.slot == layout[at].slot }

  // A whole width keeps the rule that its plan assumed, or still has none.
  claim every screen: Screen {
    every at: Int { decides(result, at, screen) == decides(layout, at, screen) }
  }

  // The windows between two whole widths get the later of those widths' rules.
  claim every below: u32 {
    first_across(result, below, below + 1)
      == max(first_across(layout, below, below), first_across(layout, below + 1, below + 1))
  }

  var closed = List<Rule>(), starts = Set<Int>(), ends = Set<Int>()
  for at, rule in layout {
    invariant closed.size == at and are_stretched(closed, layout)
    invariant every width: Int { starts.has(width) == one_starts_at(layout, at, width) }
    invariant every width: Int { ends.has(width) == one_ends_at(layout, at, width) }

    var stretched = rule
    if ends.has(Int(rule.min_screen) - 1) { stretched.min_screen -= 1 }
    if rule.max_screen is some(most) {
      if starts.has(Int(most) + 1) { stretched.max_screen = most + 1 }
      ends.add(most)
    }

    starts.add(rule.min_screen)
    closed.push(stretched)

    // No window gets past a rule for every screen.
    if rule.min_screen == 0 and rule.max_screen is none { break }
  }

  prove every screen: Screen {
    every at: Int { decides(closed, at, screen) == decides(layout, at, screen) }
  } by {
    stretching_keeps_whole_widths(closed, layout, screen)
  }

  prove every below: u32 {
    first_across(closed, below, below + 1)
      == max(first_across(layout, below, below), first_across(layout, below + 1, below + 1))
  } by {
    stretching_closes_the_gap(closed, layout, below)
  }

  closed
}
