// Why stretching a rule into the earlier ones that it meets changes only the windows between them.

part of zoom

spec fn one_starts_at(layout: [Rule], before: Int, width: Int) -> Bool {
  any at, rule in layout { at < before and rule.min_screen == width }
}

spec fn one_ends_at(layout: [Rule], before: Int, width: Int) -> Bool {
  any at, rule in layout {
    at < before and rule.max_screen is some(most) and most == width
  }
}

spec fn are_stretched(listed: [Rule], layout: [Rule]) -> Bool {
  listed.size <= layout.size and every at, stretched in listed {
    rule = layout[at]
    stretched.slot == rule.slot
      and stretched.min_screen
        == rule.min_screen - Int(one_ends_at(layout, at, rule.min_screen - 1))
      and if rule.max_screen is some(most) {
        stretched.max_screen is some(end) and end == most + Int(one_starts_at(layout, at, most + 1))
      } else {
        stretched.max_screen is none
      }
  }
}

// Whether the rules that were left out are all behind one for every screen.
spec fn are_enough(listed: [Rule], layout: [Rule]) -> Bool {
  listed.size == layout.size or any rule in listed { not has_an_end(rule) }
}

proof fn stretching_keeps_whole_widths(listed: [Rule], layout: [Rule], screen: Screen) {
  require are_stretched(listed, layout), are_enough(listed, layout)

  claim every at: Int { decides(listed, at, screen) == decides(layout, at, screen) }
}

proof fn stretching_picks_the_later_rule(listed: [Rule], layout: [Rule], below: Int) {
  require are_stretched(listed, layout), are_enough(listed, layout), below >= 0

  claim first_across(listed, below, below + 1)
    == max(first_across(layout, below, below), first_across(layout, below + 1, below + 1))
}
