// A plain model of layout rules, in exact fractions. It calls none of the library's helpers.

import ./fraction { Fraction, fraction }
import ./layouts { AnyLayout, TinyLayout, layout_of, widths_near_ends }
import ./samples { row }
import ../layout { Density, Pixels, Rule, Screen, Slot, shown_width }
import ../picture { Dimensions }
import ../usage { Use }

fn css_width(slot: Slot, window: Fraction) -> Fraction {
  fluid = match slot {
    :fixed(width) => return fraction(width)
    :fluid(fluid) => fluid
  }

  var container = window.times(fraction(fluid.percent.units, 100 * 100))
  if fluid.max_width is some(most) and fraction(most).is_below(container) {
    container = fraction(most)
  }

  if container.is_below(fraction(fluid.gaps)) { return fraction(0) }
  container.minus(fraction(fluid.gaps)).over(fraction(fluid.columns))
}

// Returns the position of the rule that decides a whole width. Filling the screen counts as last.
fn deciding_position(layout: [Rule], width: i128) -> Int {
  // Going backward, each rule that applies overrides those after it.
  var deciding = layout.size
  for at, rule in reverse layout {
    if width < rule.min_screen { continue }
    if rule.max_screen is some(most) and width > most { continue }
    deciding = at
  }

  deciding
}

// A window between two whole widths follows the later of the rules that decide them.
fn slot_in_window(layout: [Rule], window: Fraction) -> Fraction {
  later = max(deciding_position(layout, window.floor()), deciding_position(layout, window.ceil()))
  if layout.get(later) is some(rule) { css_width(rule.slot, window) } else { window }
}

pub fn slot_width(layout: [Rule], screen: Screen) -> Fraction {
  slot_in_window(layout, fraction(screen.width))
}

fn in_device_pixels(css: Fraction, screen: Screen) -> i128 {
  css.times(fraction(screen.density.units, 10_000)).ceil()
}

pub fn model_width(layout: [Rule], screen: Screen) -> Int {
  Int(in_device_pixels(slot_width(layout, screen), screen))
}

// Returns the width in CSS pixels at which a use draws the picture.
pub fn drawn_width(original: Dimensions, use: Use, window: Fraction) -> Fraction {
  slot = slot_in_window(use.layout, window)
  shape = use.shape else return slot
  box_tallness = fraction(shape.down, shape.across)
  tallness = fraction(original.height, original.width)
  if tallness.is_below(box_tallness) { slot.times(box_tallness).over(tallness) } else { slot }
}

pub fn model_need(original: Dimensions, use: Use, screen: Screen) -> Int {
  drawn = drawn_width(original, use, fraction(screen.width))
  Int(min(max(in_device_pixels(drawn, screen), 1), original.width))
}

const densities: List<Density> = [0.0001, 0.5, 1, 1.3333, 2.625, 3]

test "overlapping rules give the model's width on every small screen" (rules: TinyLayout) {
  layout = layout_of(rules)
  for width in 1..=21 {
    for density in densities {
      screen = row(Pixels(width), density)
      expect shown_width(layout, screen) == model_width(layout, screen)
    }
  }
}

test "any rules give the model's width at and beside the ends of their ranges" (
  layout: AnyLayout,
  screen: Screen,
) {
  for width in widths_near_ends(layout, screen) {
    beside = Screen { ..screen, width }
    expect shown_width(layout, beside) == model_width(layout, beside)
  }
}
