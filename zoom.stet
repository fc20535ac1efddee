// Leaves no gap between two rules for a zoomed window, whose width needn't be whole.

import ./layout { Rule }

// A window 767.5 wide is in neither a range that ends at 767 nor one that starts at 768. So this
// stretches each rule by a pixel wherever it meets an earlier one. The earlier rule still decides
// that whole width, and the later one gains only the windows in between.
pub fn close_gaps(layout: [Rule]) -> List<Rule> {
  var closed = List<Rule>(), starts = Set<Int>(), ends = Set<Int>()
  for rule in layout {
    var stretched = rule
    if ends.has(Int(rule.min_screen) - 1) { stretched.min_screen -= 1 }
    if rule.max_screen is some(most) {
      if starts.has(Int(most) + 1) { stretched.max_screen = most + 1 }
      ends.add(most)
    }

    starts.add(rule.min_screen)
    closed.push(stretched)

    // No window gets past a rule for every screen.
    if rule.min_screen == 0 and rule.max_screen is none { break }
  }

  closed
}
