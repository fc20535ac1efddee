// A slow model of planning, which tries every set of widths. It calls none of the library's
// helpers. A picture that's planned by itself counts as one use with no shape that isn't lazy.

import ./layout_model { model_need, slot_width }
import ../delivery { Plan, SharedPlan }
import ../layout { Screen }
import ../picture { Dimensions }
import ../required { RequiredWidth }
import ../usage { Use }

data Row { needed: Int, downloads: Int }

pub type Model { original: Dimensions, tallies: List<List<Row>> }

pub fn Model.new(original: Dimensions, uses: [Use]) -> Model {
  tallies = uses.map(use => use.screens.map(screen => Row {
    needed: model_need(original, use, screen),
    downloads: downloads(use, screen),
  }))

  Model { original, tallies }
}

pub fn downloads(use: Use, screen: Screen) -> Int {
  if use.is_lazy and slot_width(use.layout, screen).top == 0 { 0 } else { Int(screen.visits) }
}

fn Model.height_at(self, width: Int) -> Int {
  exact = F64(width * @original.height) / F64(@original.width)
  max(exact.round().to_int() else panic("not finite"), 1)
}

fn Model.served(self, widths: [Int], row: Row) -> Int {
  widths.filter(width => width >= row.needed).min() else @original.width
}

fn Model.waste(self, widths: [Int], rows: [Row]) -> Int {
  rows.sum(row => {
    served = @served(widths, row)
    row.downloads * (served * @height_at(served) - row.needed * @height_at(row.needed))
  })
}

fn Model.expected_waste(self, widths: [Int], rows: [Row]) -> Int {
  @waste(widths, rows).ceil_div(max(rows.sum(row => row.downloads), 1))
}

fn Model.all_rows(self) -> List<Row> { @tallies.flat_map(tally => tally) }

// Returns the widths that waste the least, of those that have each required width below the
// original's. In a tie the fewest win, and then the narrowest.
pub fn Model.best(self, limit: Int, required: [RequiredWidth] = []) -> List<Int> {
  rows = @all_rows()
  var best = (Int.max_value(), 0, List<Int>())
  for bits in 0..1 << @original.width {
    var widths = List<Int>()
    for width in 1..=Int(@original.width) {
      if (bits >> (width - 1)) & 1 == 1 { widths.push(width) }
    }

    if widths.size > limit { continue }
    if required.any(width => width < @original.width and not widths.has(width)) { continue }

    outcome = (@waste(widths, rows), widths.size, widths)
    if outcome < best { best = outcome }
  }

  best.2
}

// Checks that a plan says what these widths mean for the use at a position.
pub fn Model.expect_plan(self, widths: [Int], at: Size, made: Plan) {
  rows = @tallies[at]
  expect made.total_waste == @waste(widths, rows)
  expect made.expected_waste == @expected_waste(widths, rows)

  files = made.versions + [made.original]
  expect files.map(file => Int(file.width)) == widths + [Int(@original.width)]
  for file in files {
    expect file.height == @height_at(file.width)

    var positions = List<Size>()
    for position, row in rows {
      if @served(widths, row) == file.width { positions.push(position) }
    }

    expect file.screens == positions
  }
}

pub fn Model.expect_shared_plan(self, widths: [Int], made: SharedPlan) {
  expect made.versions.map(version => Int(version.width)) == widths
  expect made.versions.all(version => version.height == @height_at(version.width))
  expect made.total_waste == @waste(widths, @all_rows())
  expect made.expected_waste == @expected_waste(widths, @all_rows())
  expect made.uses.size == @tallies.size
  for at, part in made.uses { @expect_plan(widths, at, part.plan) }
}
