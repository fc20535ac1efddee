// Compares the answers of `plan` with the slow model's.

import ./layouts { TinyLayout, layout_of }
import ./plan_model { Model }
import ./samples { row }
import ../layout { Density, Pixels, Screen }
import ../picture { Dimensions, Picture }
import ../srcset { plan }
import ../usage { Use }

// These are small enough to try every set, and for needs to collide and tie.
type Side = Pixels where it <= 9
type Limit = u32 where it <= 9
type Visits = u64 where it <= 20
data Visitor { width: Side, is_dense: Bool, visits: Visits }
type Tally = List<Visitor> where it.size <= 12

fn screen_of(visitor: Visitor) -> Screen {
  density: Density = if visitor.is_dense { 2 } else { 1 }
  row(visitor.width, density, visitor.visits)
}

fn expect_best_plan(picture: Picture, tally: [Visitor], limit: u32) {
  screens = tally.map(screen_of)
  original = Dimensions { width: picture.width, height: picture.height }
  model = Model(original, [Use { layout: picture.layout, screens }])
  model.expect_plan(model.best(limit), 0, plan(picture, screens, limit))
}

test "a plan is the best of all sets of widths" (
  width: Side,
  height: Side,
  tally: Tally,
  limit: Limit,
) {
  expect_best_plan(Picture { width, height, layout: [] }, tally, limit)
}

// A generated tally seldom has more needs than the limit, and only then is there a choice to make.
test "a plan is the best when every width is needed" (height: Side, visits: [Visits; 9]) {
  tally = List.filled_by(9, i => Visitor { width: Side(i + 1), is_dense: false, visits: visits[i] })
  for limit in 0..9 {
    expect_best_plan(Picture { width: 9, height, layout: [] }, tally, u32(limit))
  }
}

// Rules can make a wider screen need less, hide the picture, or show it wider than the original.
test "a plan is the best for a picture with layout rules" (
  width: Side,
  height: Side,
  rules: TinyLayout,
  tally: Tally,
  limit: Limit,
) {
  expect_best_plan(Picture { width, height, layout: layout_of(rules) }, tally, limit)
}

test "a plan is the best when every screen meets the layout rules" (
  height: Side,
  rules: TinyLayout,
  visits: [Visits; 18],
) {
  tally = List.filled_by(18, i => Visitor {
    width: Side(i / 2 + 1),
    is_dense: i % 2 == 1,
    visits: visits[i],
  })

  for limit in 1..4 {
    expect_best_plan(Picture { width: 9, height, layout: layout_of(rules) }, tally, u32(limit))
  }
}

test "the order of the tally doesn't change the widths" (tally: Tally, limit: Limit) {
  picture = Picture { width: 16, height: 9, layout: [] }
  forward = plan(picture, tally.map(screen_of), limit)
  backward = plan(picture, tally.reversed().map(screen_of), limit)
  expect forward.versions.map(each => each.width) == backward.versions.map(each => each.width)
}
