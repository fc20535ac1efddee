// Compares plans with a slow model that tries every set of widths. It calls none of the library's
// helpers.

import ./layout_model { model_width }
import ./layouts { TinyLayout, layout_of }
import ../layout { Density, Pixels, Rule, Screen }
import ../picture { Picture }
import ../srcset { plan }

// These are small enough to try every set, and for needs to collide and tie.
type Side = Int where 1 <= it <= 9
type Limit = u32 where it <= 9
type Visits = u64 where it <= 20
data Visitor { width: Side, is_dense: Bool, visits: Visits }
type Tally = List<Visitor> where it.size <= 12

data Model { width: Int, height: Int, layout: List<Rule>, tally: List<Visitor> }

fn Model.needed(self, visitor: Visitor) -> Int {
  min(max(model_width(@layout, screen_of(visitor)), 1), @width)
}

fn Model.height_at(self, width: Int) -> Int {
  max((F64(width * @height) / F64(@width)).round().to_int() else panic("not finite"), 1)
}

fn Model.served(self, widths: [Int], visitor: Visitor) -> Int {
  widths.filter(width => width >= @needed(visitor)).min() else @width
}

fn Model.waste(self, widths: [Int]) -> Int {
  @tally.sum(visitor => {
    served = @served(widths, visitor)
    needed = @needed(visitor)
    Int(visitor.visits) * (served * @height_at(served) - needed * @height_at(needed))
  })
}

// Returns the widths that waste the least. In a tie the fewest win, and then the narrowest.
fn Model.best(self, limit: Int) -> List<Int> {
  var best = (@waste([]), 0, List<Int>())
  for bits in 0..1 << @width {
    var widths = List<Int>()
    for width in 1..=@width {
      if (bits >> (width - 1)) & 1 == 1 { widths.push(width) }
    }

    outcome = (@waste(widths), widths.size, widths)
    if widths.size <= limit and outcome < best { best = outcome }
  }

  best.2
}

fn screen_of(visitor: Visitor) -> Screen {
  density: Density = if visitor.is_dense { 2 } else { 1 }
  Screen { width: Pixels(visitor.width), density, visits: visitor.visits }
}

fn expect_best_plan(model: Model, limit: u32) {
  picture = Picture {
    width: Pixels(model.width),
    height: Pixels(model.height),
    layout: model.layout,
  }

  result = plan(picture, model.tally.map(screen_of), limit)
  widths = result.versions.map(version => Int(version.width))

  expect widths == model.best(limit)

  least_waste = model.waste(widths)
  expect result.total_waste == least_waste
  expect result.expected_waste == least_waste.ceil_div(max(model.tally.sum(v => Int(v.visits)), 1))

  for file in result.versions + [result.original] {
    expect file.height == model.height_at(file.width)

    var screens = List<Size>()
    for index, visitor in model.tally {
      if model.served(widths, visitor) == file.width { screens.push(index) }
    }

    expect file.screens == screens
  }
}

test "a plan is the best of all sets of widths" (
  width: Side,
  height: Side,
  tally: Tally,
  limit: Limit,
) {
  expect_best_plan(Model { width, height, layout: [], tally }, limit)
}

// A generated tally seldom has more needs than the limit, and only then is there a choice to make.
test "a plan is the best when every width is needed" (height: Side, visits: [Visits; 9]) {
  tally = List.filled_by(9, i => Visitor { width: Side(i + 1), is_dense: false, visits: visits[i] })
  for limit in 0..9 {
    expect_best_plan(Model { width: 9, height, layout: [], tally }, u32(limit))
  }
}

// Rules can make a wider screen need less, hide the picture, or show it wider than the original.
test "a plan is the best for a picture with layout rules" (
  width: Side,
  height: Side,
  rules: TinyLayout,
  tally: Tally,
  limit: Limit,
) {
  expect_best_plan(Model { width, height, layout: layout_of(rules), tally }, limit)
}

test "a plan is the best when every screen meets the layout rules" (
  height: Side,
  rules: TinyLayout,
  visits: [Visits; 18],
) {
  tally = List.filled_by(18, i => Visitor {
    width: Side(i / 2 + 1),
    is_dense: i % 2 == 1,
    visits: visits[i],
  })

  for limit in 1..4 {
    expect_best_plan(Model { width: 9, height, layout: layout_of(rules), tally }, u32(limit))
  }
}

test "the order of the tally doesn't change the widths" (tally: Tally, limit: Limit) {
  picture = Picture { width: 16, height: 9, layout: [] }
  forward = plan(picture, tally.map(screen_of), limit)
  backward = plan(picture, tally.reversed().map(screen_of), limit)
  expect forward.versions.map(each => each.width) == backward.versions.map(each => each.width)
}
