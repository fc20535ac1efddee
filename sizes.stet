// Writes a layout as the text of HTML's `sizes` attribute.

import ./layout { Fluid, Rule, Slot, Widening }
import ./zoom { stretch_and_trim }

// Returns text that gives the exact width in CSS pixels at which the picture is drawn. It leaves
// every division to the browser, so that nothing is rounded.
pub fn sizes_text(layout: [Rule], widening: Widening) -> Text {
  var rules = stretch_and_trim(layout)

  // The last entry has no condition. It's the rule for every screen, or else it fills the screen.
  var last_slot = Slot.fluid(Fluid {})
  if rules.last() is some(last) and last.is_for_every_screen() {
    last_slot = last.slot
    rules.truncate(rules.size - 1)
  }

  var entries = ""
  for rule in rules {
    entries.add("{media_condition(rule)} {css_length(rule.slot, widening)}, ")
  }

  entries + css_length(last_slot, widening)
}

fn media_condition(rule: Rule) -> Text {
  proved require not rule.is_for_every_screen()

  match (rule.min_screen, rule.max_screen) {
    (least, none) => "(min-width: {least}px)"
    (0, some(most)) => "(max-width: {most}px)"
    (least, some(most)) => "(min-width: {least}px) and (max-width: {most}px)"
  }
}

fn css_length(slot: Slot, widening: Widening) -> Text {
  (room, columns) = match slot {
    :fixed(width) => ("{width}px", 1)
    :fluid(fluid) => (css_content(fluid), Int(fluid.columns))
  }

  common = widening.times.gcd(widening.over)
  scaling =
    step("*", widening.times / common) + step("/", widening.over / common) + step("/", columns)
  if scaling.is_empty() { room } else { "calc({room}{scaling})" }
}

fn step(operator: Str, number: Int) -> Text {
  if number == 1 { "" } else { " {operator} {number}" }
}

// The room that's left for the columns. A `sizes` can have neither a `%` nor a negative length.
fn css_content(fluid: Fluid) -> Text {
  var length = "{fluid.percent.text().without_trailing_zeros()}vw"
  if fluid.max_width is some(most) { length = "min({length}, {most}px)" }
  if fluid.gaps > 0 { length = "max({length} - {fluid.gaps}px, 0px)" }
  length
}
