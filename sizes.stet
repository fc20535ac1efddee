// Writes a layout as the text of HTML's `sizes` attribute.

import ./layout { Fluid, Rule, Slot, Widening }
import ./zoom { close_gaps }

// Returns text that gives the exact width in CSS pixels at which the picture is drawn. It leaves
// every division to the browser, so that nothing is rounded.
pub fn sizes_text(layout: [Rule], widening: Widening) -> Text {
  var entries = ""
  for rule in close_gaps(layout) {
    length = css_length(rule.slot, widening)

    // Only the last entry may have no condition, and no screen would get past this one.
    condition = media_condition(rule) else return entries + length
    entries.add("{condition} {length}, ")
  }

  entries + css_length(:fluid(Fluid {}), widening)
}

// Returns none if the rule applies to every screen.
fn media_condition(rule: Rule) -> Text? {
  match (rule.min_screen, rule.max_screen) {
    (0, none) => none
    (0, some(most)) => "(max-width: {most}px)"
    (least, none) => "(min-width: {least}px)"
    (least, some(most)) => "(min-width: {least}px) and (max-width: {most}px)"
  }
}

fn css_length(slot: Slot, widening: Widening) -> Text {
  (room, columns) = match slot {
    :fixed(width) => ("{width}px", 1)
    :fluid(fluid) => (css_content(fluid), Int(fluid.columns))
  }

  common = widening.times.gcd(widening.over)
  scaling =
    step("*", widening.times / common) + step("/", widening.over / common) + step("/", columns)
  if scaling.is_empty() { room } else { "calc({room}{scaling})" }
}

fn step(operator: Str, number: Int) -> Text {
  if number == 1 { "" } else { " {operator} {number}" }
}

// The room that's left for the columns. A `sizes` can have neither a `%` nor a negative length.
fn css_content(fluid: Fluid) -> Text {
  var length = "{fluid.percent.text().without_trailing_zeros()}vw"
  if fluid.max_width is some(most) { length = "min({length}, {most}px)" }
  if fluid.gaps > 0 { length = "max({length} - {fluid.gaps}px, 0px)" }
  length
}
