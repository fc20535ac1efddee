// Turns a layout into the rules that `sizes` lists. It stretches them so that a zoomed window can't
// fall between two, and trims off those behind a rule for every screen.

part proofs/stretching

import ./layout { Rule, Screen }
import ./terms/slots { decides, first_across, has_an_end }

// A zoomed window can be 767.5 wide, which is in neither a range that ends at 767 nor one that
// starts at 768. So this stretches each rule by a pixel wherever it meets an earlier one. The
// earlier rule still decides that whole width, and the later one gains only the windows in between.
//
// It ends the list at the first rule that's then for every screen, since no window gets past that.
pub fn stretch_and_trim(layout: [Rule]) -> List<Rule> {
  claim result.size <= layout.size and every at, rule in result { rule.slot == layout[at].slot }

  // Only the last rule can be for every screen.
  claim every at, rule in result { at == result.size - 1 or has_an_end(rule) }

  // A whole width keeps the rule that its plan assumed, or still has none.
  claim every screen: Screen {
    every at: Int { decides(result, at, screen) == decides(layout, at, screen) }
  }

  // The windows between two whole widths get the later of those widths' rules.
  claim every below: u32 {
    first_across(result, below, below + 1)
      == max(first_across(layout, below, below), first_across(layout, below + 1, below + 1))
  }

  var listed = List<Rule>(), starts = Set<Int>(), ends = Set<Int>()
  for at, rule in layout {
    invariant listed.size == at and are_stretched(listed, layout)
    invariant every earlier in listed { has_an_end(earlier) }
    invariant every width: Int { starts.has(width) == one_starts_at(layout, at, width) }
    invariant every width: Int { ends.has(width) == one_ends_at(layout, at, width) }

    var stretched = rule
    if ends.has(Int(rule.min_screen) - 1) { stretched.min_screen -= 1 }
    if rule.max_screen is some(most) {
      if starts.has(Int(most) + 1) { stretched.max_screen = most + 1 }
      ends.add(most)
    }

    starts.add(rule.min_screen)
    listed.push(stretched)

    // A rule from 1 is for every screen too, once it's stretched into one that ends at 0.
    if stretched.is_for_every_screen() { break }
  }

  prove every screen: Screen {
    every at: Int { decides(listed, at, screen) == decides(layout, at, screen) }
  } by {
    stretching_keeps_whole_widths(listed, layout, screen)
  }

  prove every below: u32 {
    first_across(listed, below, below + 1)
      == max(first_across(layout, below, below), first_across(layout, below + 1, below + 1))
  } by {
    stretching_picks_the_later_rule(listed, layout, below)
  }

  listed
}
