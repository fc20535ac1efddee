// A plain model of layout rules, in exact fractions. It calls none of the library's helpers.

import ../layout { Density, Fluid, Percent, Pixels, Rule, Screen, Slot, shown_width }
import ../picture { Dimensions }
import ../usage { Use }

pub data Fraction { top: i128, bottom: i128 }

fn whole(number: u32) -> Fraction { Fraction { top: number, bottom: 1 } }

fn Fraction.is_below(self, other: Fraction) -> Bool { @top * other.bottom < other.top * @bottom }

fn css_width(slot: Slot, window: Fraction) -> Fraction {
  fluid = match slot {
    :fixed(width) => return whole(width)
    :fluid(fluid) => fluid
  }

  var container = Fraction {
    top: window.top * fluid.percent.units,
    bottom: window.bottom * 100 * 100,
  }

  if fluid.max_width is some(most) and whole(most).is_below(container) { container = whole(most) }
  if container.is_below(whole(fluid.gaps)) { return whole(0) }

  Fraction {
    top: container.top - container.bottom * fluid.gaps,
    bottom: container.bottom * fluid.columns,
  }
}

// Returns the position of the rule that decides a whole width. Filling the screen counts as last.
fn deciding_position(layout: [Rule], width: i128) -> Int {
  // Going backward, each rule that applies overrides those after it.
  var deciding = layout.size
  for at, rule in reverse layout {
    if width < rule.min_screen { continue }
    if rule.max_screen is some(most) and width > most { continue }
    deciding = at
  }

  deciding
}

// A window between two whole widths follows the later of the rules that decide them.
fn slot_in_window(layout: [Rule], window: Fraction) -> Fraction {
  below = window.top / window.bottom
  above = below + Int(window.top % window.bottom != 0)
  later = max(deciding_position(layout, below), deciding_position(layout, above))
  if layout.get(later) is some(rule) { css_width(rule.slot, window) } else { window }
}

pub fn slot_width(layout: [Rule], screen: Screen) -> Fraction {
  slot_in_window(layout, whole(screen.width))
}

fn in_device_pixels(css: Fraction, screen: Screen) -> i128 {
  top = css.top * screen.density.units
  bottom = css.bottom * 10_000
  top / bottom + Int(top % bottom != 0)
}

pub fn model_width(layout: [Rule], screen: Screen) -> Int {
  Int(in_device_pixels(slot_width(layout, screen), screen))
}

// Returns the width in CSS pixels at which a use draws the picture.
pub fn drawn_width(original: Dimensions, use: Use, window: Fraction) -> Fraction {
  slot = slot_in_window(use.layout, window)
  shape = use.shape else return slot
  covering = Fraction {
    top: slot.top * shape.down * original.width,
    bottom: slot.bottom * shape.across * original.height,
  }

  box_is_taller = Fraction { top: original.height, bottom: original.width }.is_below(Fraction {
    top: shape.down,
    bottom: shape.across,
  })

  if box_is_taller { covering } else { slot }
}

pub fn model_need(original: Dimensions, use: Use, screen: Screen) -> Int {
  drawn = drawn_width(original, use, whole(screen.width))
  Int(min(max(in_device_pixels(drawn, screen), 1), original.width))
}

// A rule for screens up to about 10 pixels wide, so that ranges overlap and widths meet their ends.
type Tiny = u32 where it <= 10
type Columns = u32 where 1 <= it <= 3
type Thirds = Int where 0 <= it <= 6

pub data TinyRule {
  min_screen: Tiny,
  span: Tiny?,
  fixed: Tiny?,
  thirds: Thirds,
  max_width: Tiny?,
  gaps: Tiny,
  columns: Columns,
}

pub type TinyLayout = List<TinyRule> where it.size <= 4

pub fn layout_of(rules: [TinyRule]) -> List<Rule> {
  rules.map(rule => {
    fluid = Fluid {
      percent: Percent.units(rule.thirds * 10_000 / 3),
      max_width: rule.max_width,
      gaps: rule.gaps / 3,
      columns: rule.columns,
    }

    Rule {
      slot: if rule.fixed is some(width) { :fixed(width) } else { :fluid(fluid) },
      min_screen: rule.min_screen,
      max_screen: rule.span.map(span => rule.min_screen + span),
    }
  })
}

const densities: List<Density> = [0.0001, 0.5, 1, 1.3333, 2.625, 3]

test "overlapping rules give the model's width on every small screen" (rules: TinyLayout) {
  layout = layout_of(rules)
  for width in 1..=21 {
    for density in densities {
      screen = Screen { width: Pixels(width), density, visits: 1 }
      expect shown_width(layout, screen) == model_width(layout, screen)
    }
  }
}

type AnyLayout = List<Rule> where it.size <= 8

test "any rules give the model's width at and beside the ends of their ranges" (
  layout: AnyLayout,
  screen: Screen,
) {
  var widths: List<Int> = [screen.width]
  for rule in layout {
    for end in [Int(rule.min_screen), Int(rule.max_screen else 0)] {
      widths.extend([end - 1, end, end + 1])
    }
  }

  for width in widths.filter_map(width => Pixels.of(width)) {
    beside = Screen { ..screen, width }
    expect shown_width(layout, beside) == model_width(layout, beside)
  }
}
