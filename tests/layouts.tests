// The layouts that tests generate.

import ../layout { Fluid, Percent, Pixels, Rule, Screen }

pub type AnyLayout = List<Rule> where it.size <= 8

// Returns a screen's own width, and the widths at and beside each end of each rule's range.
pub fn widths_near_ends(layout: [Rule], screen: Screen) -> List<Pixels> {
  ends = layout.flat_map(rule => [Int(rule.min_screen), Int(rule.max_screen else 0)])
  near = ends.flat_map(end => [end - 1, end, end + 1])
  near.filter_map(width => Pixels.of(width)) + [screen.width]
}

// A rule for screens up to about 10 pixels wide, so that ranges overlap and widths meet their ends.
type Tiny = u32 where it <= 10
type Columns = u32 where 1 <= it <= 3
type Thirds = Int where 0 <= it <= 6

pub data TinyRule {
  min_screen: Tiny,
  span: Tiny?,
  fixed: Tiny?,
  thirds: Thirds,
  max_width: Tiny?,
  gaps: Tiny,
  columns: Columns,
}

pub type TinyLayout = List<TinyRule> where it.size <= 4

pub fn layout_of(rules: [TinyRule]) -> List<Rule> {
  rules.map(rule => {
    fluid = Fluid {
      percent: Percent.units(rule.thirds * 10_000 / 3),
      max_width: rule.max_width,
      gaps: rule.gaps / 3,
      columns: rule.columns,
    }

    Rule {
      slot: if rule.fixed is some(width) { :fixed(width) } else { :fluid(fluid) },
      min_screen: rule.min_screen,
      max_screen: rule.span.map(span => rule.min_screen + span),
    }
  })
}
