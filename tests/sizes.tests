// Checks what a browser would make of a use's `sizes`, on whole widths and on zoomed windows.

import ./browser { read_sizes }
import ./fraction { Fraction, fraction }
import ./layout_model { drawn_width }
import ./layouts { AnyLayout, TinyLayout, layout_of, widths_near_ends }
import ./samples { audiences, files, photo, row }
import ../layout { Fluid, Pixels, Rule, Screen, shown_width }
import ../picture { Dimensions }
import ../srcset { plan_uses }
import ../usage { Shape, Use }

fn sizes_of(original: Dimensions, use: Use) -> Text { plan_uses(original, [use], 1).uses[0].sizes }

test "a grid's sizes gives its column's width, or more for a square box" {
  grid = Fluid { max_width: 1200, gaps: 60, columns: 3 }
  card = Use { layout: [Rule { slot: :fluid(grid), min_screen: 768 }], screens: [] }
  screens = [fraction(767), fraction(768), fraction(1000), fraction(1920)]
  expect screens.map(width => read_sizes(sizes_of(photo, card), width))
    == [fraction(767), fraction(236), fraction(940, 3), fraction(380)]

  square = Use { ..card, shape: Shape { across: 1, down: 1 } }
  expect screens.map(width => read_sizes(sizes_of(photo, square), width))
    == [fraction(2301, 2), fraction(354), fraction(470), fraction(570)]
}

// A width in CSS pixels, which needn't be whole.
type Length = Decimal(3)

fn expect_sizes(use: Use, windows: [Length], drawn: [Length]) {
  sizes = sizes_of(photo, use)
  expect windows.map(window => read_sizes(sizes, fraction(window.units, 1000)))
    == drawn.map(length => fraction(length.units, 1000))
}

fn laid_out(layout: [Rule]) -> Use { Use { layout, screens: [] } }

const narrow = Rule { slot: :fixed(100), max_screen: 767 }
const wide = Rule { slot: :fixed(200), min_screen: 768 }

test "a window between two rules follows the later one" {
  expect_sizes(laid_out([narrow, wide]), [767, 767.2, 767.999, 768], [100, 200, 200, 200])
  expect_sizes(laid_out([wide, narrow]), [767, 767.2, 767.999, 768], [100, 100, 100, 200])
}

test "two rules that meet each get their own version" {
  screens = [row(767, 1.25, 1), row(768, 1.25, 1)]
  made = plan_uses(photo, [Use { layout: [narrow, wide], screens }], 2)
  expect made.versions.map(file => (file.width, file.height)) == [(125, 83), (250, 167)]
  expect made.total_waste == 0
}

test "between two rules, the slot is worked out from the window's real width" {
  layout = [
    Rule { slot: :fixed(100), max_screen: 479 },
    Rule { slot: :fluid(Fluid { percent: 50 }), min_screen: 480, max_screen: 767 },
    Rule { slot: :fluid(Fluid { max_width: 1200, gaps: 60, columns: 3 }), min_screen: 768 },
  ]
  square = Use { layout, screens: [], shape: Shape { across: 1, down: 1 } }
  expect_sizes(square, [479, 479.5, 767, 767.5, 768], [150, 359.625, 575.25, 353.75, 354])
}

test "a rule for every screen doesn't get a window between two earlier rules" {
  layout = [narrow, Rule { ..wide, max_screen: 1199 }, Rule { slot: :fixed(900) }]
  expect_sizes(laid_out(layout), [767.5, 1199.5], [200, 900])
}

test "the windows beside a rule for one width follow the later rules on each side" {
  single = Rule { slot: :fixed(300), min_screen: 768, max_screen: 768 }
  layout = [single, narrow, Rule { ..wide, min_screen: 769 }]
  expect_sizes(laid_out(layout), [767.5, 768, 768.5], [100, 300, 200])
}

test "rules that overlap, or leave a whole width between them, are written as they're given" {
  overlapping = laid_out([Rule { ..narrow, slot: :fixed(0) }, Rule { slot: :fixed(400) }])
  expect sizes_of(photo, overlapping) == "(max-width: 767px) 0px, 400px"

  apart = laid_out([narrow, Rule { ..wide, min_screen: 769 }])
  expect sizes_of(photo, apart) == "(max-width: 767px) 100px, (min-width: 769px) 200px, 100vw"
  expect_sizes(apart, [767.5, 768, 768.5], [767.5, 768, 768.5])
}

test "a rule between two earlier ones reaches into both, and each keeps its own screens" {
  layout = [
    Rule { slot: :fixed(100), max_screen: 479 },
    Rule { slot: :fixed(300), min_screen: 768 },
    Rule { slot: :fixed(200), min_screen: 480, max_screen: 767 },
  ]
  made = plan_uses(photo, [Use { layout, screens: [row(479), row(480), row(767), row(768)] }], 3)
  expect made.uses[0].sizes
    == "(max-width: 479px) 100px, (min-width: 768px) 300px, "
      + "(min-width: 479px) and (max-width: 768px) 200px, 100vw"
  expect files(made) == ["100x67", "200x133", "300x200"]
  expect audiences(made, 0) == [[0], [1, 2], [3], []]
}

test "sizes ends at a rule for every screen, even one that only stretching made so" {
  as_given = [narrow, Rule { slot: :fixed(400) }, wide]
  expect sizes_of(photo, laid_out(as_given)) == "(max-width: 767px) 100px, 400px"

  once_stretched = [
    Rule { slot: :fixed(50), max_screen: 0 },
    Rule { slot: :fixed(200), min_screen: 1 },
    Rule { slot: :fixed(300), min_screen: 768 },
  ]
  expect sizes_of(photo, laid_out(once_stretched)) == "(max-width: 0px) 50px, 200px"
}

fn expect_drawn_widths(original: Dimensions, use: Use, windows: [Fraction]) {
  sizes = sizes_of(original, use)
  for window in windows {
    expect read_sizes(sizes, window) == drawn_width(original, use, window)
  }
}

test "with overlapping rules, sizes gives the drawn width on every small screen" (
  original: Dimensions,
  rules: TinyLayout,
  shape: Shape?,
) {
  use = Use { layout: layout_of(rules), screens: [], shape }
  expect_drawn_widths(original, use, List.filled_by(21, at => fraction(at + 1)))
}

test "with any rules, sizes gives the width that was planned, at and beside their ends" (
  original: Dimensions,
  layout: AnyLayout,
  shape: Shape?,
  screen: Screen,
) {
  set_time_limit(120s)
  use = Use { layout, screens: [Screen { ..screen, visits: 1 }], shape }
  windows = widths_near_ends(layout, screen).map(width => fraction(width))
  expect_drawn_widths(original, use, windows)

  // A lone row's file is just as wide as the plan took it to need.
  made = plan_uses(original, [use], 1)
  read = read_sizes(made.uses[0].sizes, fraction(screen.width))
  wanted = read.times(fraction(screen.density.units, 10_000)).ceil()
  expect (made.versions.first() else original).width == wanted.clamp(1, original.width)
}

type Thousandths = Int where 1 <= it <= 999

test "on every small zoomed window, sizes follows the later of the rules on either side" (
  original: Dimensions,
  rules: TinyLayout,
  shape: Shape?,
  beyond: Thousandths,
) {
  use = Use { layout: layout_of(rules), screens: [], shape }
  expect_drawn_widths(original, use, List.filled_by(22, at => fraction(at * 1000 + beyond, 1000)))
}

// Ranges among a few neighboring widths, so that they often meet, repeat and hide each other.
type Offset = u32 where it <= 4
type Ranges = List<(Offset?, Offset?)> where it.size <= 8

// Each rule has a slot of its own, so a width shows which rule gave it.
fn crowded_layout(ranges: Ranges, origin: u32) -> List<Rule> {
  List.filled_by(ranges.size, at => {
    (from, to) = ranges[at]
    min_screen = from.map(offset => origin + offset) else 0
    max_screen = to.map(offset => max(origin + offset, min_screen))
    Rule { slot: :fixed(u32(100 + at)), min_screen, max_screen }
  })
}

test "however rules meet, and in any order, each window near them follows the right one" (
  ranges: Ranges,
) {
  for origin in [0, 767, Int(u32.max_value()) - 4] {
    windows = List.filled_by(13, halves => fraction(2 * max(origin - 1, 0) + halves, 2))
    expect_drawn_widths(photo, laid_out(crowded_layout(ranges, u32(origin))), windows)
  }
}

// This is worded from a visitor's side, without the model or its choice between two rules.
test "a zoomed window only gets a slot that one of the two nearest screens has" (ranges: Ranges) {
  layout = crowded_layout(ranges, 767)
  sizes = sizes_of(photo, laid_out(layout))
  for below in 766..=771 {
    window = fraction(2 * below + 1, 2)
    nearest = [below, below + 1].map(width => {
      shown = shown_width(layout, row(Pixels(width), 1, 1))
      fills_the_screen = shown == width
      if fills_the_screen { window } else { fraction(shown) }
    })

    expect nearest.has(read_sizes(sizes, window))
  }
}

test "unless a rule ends just before another starts, each entry is what its rule has alone" (
  ranges: Ranges,
) {
  var layout = List<Rule>(), entries = List<Text>()
  for rule in crowded_layout(ranges, 767) {
    meets = layout.any(other => ends_just_before(rule, other) or ends_just_before(other, rule))
    if meets { continue }

    layout.push(rule)
    entries.push(sizes_of(photo, laid_out([rule])).trim_suffix(", 100vw"))
  }

  entries.push("100vw")
  last =
    entries.find_where(entry => not entry.starts_with("(")) else panic("100vw has no condition")
  expect sizes_of(photo, laid_out(layout)) == entries[..last + 1].join(", ")
}

fn ends_just_before(left: Rule, right: Rule) -> Bool {
  left.max_screen is some(most) and Int(most) + 1 == right.min_screen
}
