// Compares the answers of `plan_uses` and `plan_uses_requiring` with the slow model's.

import random
import ./layout_model { model_need }
import ./layouts { TinyLayout, layout_of }
import ./plan_model { Model, downloads }
import ../layout { Density, Pixels, Screen }
import ../picture { Dimensions, Picture }
import ../required { RequiredWidth }
import ../srcset { plan, plan_uses, plan_uses_requiring }
import ../usage { Shape, Use }

type Side = Pixels where it <= 9
type Limit = u32 where it <= 4

// Generated lists are mostly short and alike, so a use's tally comes from a seed.
data TinyUse { rules: TinyLayout, shape: (Side, Side)?, is_lazy: Bool, seed: u64 }
type TinyUses = List<TinyUse> where it.size <= 4

fn use_of(tiny: TinyUse) -> Use {
  var rng = random.new(tiny.seed)
  screens = List.filled_by(rng.below(7), _ => Screen {
    width: Pixels(1 + rng.below(9)),
    density: Density.units(5000 * (1 + rng.below(3))),
    visits: u64(rng.below(5)),
  })

  shape = tiny.shape.map(((across, down)) => Shape { across, down })
  Use { layout: layout_of(tiny.rules), screens, shape, is_lazy: tiny.is_lazy }
}

fn expect_best_plan(original: Dimensions, uses: [Use], limit: u32) {
  model = Model(original, uses)
  model.expect_shared_plan(model.best(limit), plan_uses(original, uses, limit))
}

test "a shared plan is the best of all sets of widths" (
  width: Side,
  height: Side,
  uses: TinyUses,
  limit: Limit,
) {
  expect_best_plan(Dimensions { width, height }, uses.map(use_of), limit)
}

// There's only a choice to make when the uses have more needs than the limit.
test "a shared plan is the best when three uses compete" (height: Side, uses: [TinyUse; 3]) {
  original = Dimensions { width: 9, height }
  for limit in 1..4 { expect_best_plan(original, uses.map(use_of), u32(limit)) }
}

test "a plan with required widths is the best of all the sets that have them" (
  height: Side,
  tiny: [TinyUse; 3],
  seed: u64,
) {
  original = Dimensions { width: 9, height }
  uses = tiny.map(use_of)
  model = Model(original, uses)

  // Some are repeated, and some are as wide as the original or wider.
  var rng = random.new(seed)
  required = List.filled_by(1 + rng.below(4), _ => RequiredWidth(1 + rng.below(10)))
  for spare in 0..4 {
    limit = u32(Set.of(required).size + spare)
    made = plan_uses_requiring(original, uses, limit, required)
    model.expect_shared_plan(model.best(limit, required), made)
  }
}

test "reordering the uses, or splitting one in two, changes neither the versions nor the waste" (
  height: Side,
  tiny: [TinyUse; 3],
  seed: u64,
  limit: Limit,
) {
  original = Dimensions { width: 9, height }
  var rng = random.new(seed), uses = tiny.map(use_of)
  before = plan_uses(original, uses, limit)

  // Each row's visits are divided at random between the use and its twin.
  var twin = copy uses[0]
  for at, edit screen in twin.screens {
    screen.visits = u64(rng.below(Int(screen.visits) + 1))
    uses[0].screens[at].visits -= screen.visits
  }

  uses.push(twin)
  rng.shuffle(edit uses)
  after = plan_uses(original, uses, limit)
  expect after.versions == before.versions
  expect after.total_waste == before.total_waste and after.expected_waste == before.expected_waste
}

test "one plain use gets the plan that its picture would" (
  picture: Picture,
  tiny: TinyUse,
  limit: Limit,
) {
  screens = use_of(tiny).screens
  original = Dimensions { width: picture.width, height: picture.height }
  made = plan_uses(original, [Use { layout: picture.layout, screens }], limit)
  expect made.uses[0].plan == plan(picture, screens, limit)
}

test "a lone row gets the width that the model needs, at any size" (
  original: Dimensions,
  use: Use,
  screen: Screen,
) {
  lone = Use { ..use, screens: [Screen { ..screen, visits: 1 }] }
  is_fetched = downloads(lone, lone.screens[0]) > 0
  file = plan_uses(original, [lone], 1).versions.first() else original
  expect file.width == if is_fetched { model_need(original, use, screen) } else { original.width }
}
