// Compares shared plans with a slow model that tries every set of widths. It calls none of the
// library's helpers.

import random
import ./layout_model { model_need, slot_width }
import ./layouts { TinyLayout, layout_of }
import ../delivery { Plan, SharedPlan }
import ../layout { Density, Pixels, Screen }
import ../picture { Dimensions, Picture }
import ../required { RequiredWidth }
import ../srcset { plan, plan_uses, plan_uses_requiring }
import ../usage { Shape, Use }

type Side = Pixels where it <= 9
type Limit = u32 where it <= 4

// Generated lists are mostly short and alike, so a use's tally comes from a seed.
data TinyUse { rules: TinyLayout, shape: (Side, Side)?, is_lazy: Bool, seed: u64 }
type TinyUses = List<TinyUse> where it.size <= 4

fn use_of(tiny: TinyUse) -> Use {
  var rng = random.new(tiny.seed)
  screens = List.filled_by(rng.below(7), _ => Screen {
    width: Pixels(1 + rng.below(9)),
    density: Density.units(5000 * (1 + rng.below(3))),
    visits: u64(rng.below(5)),
  })

  shape = tiny.shape.map(((across, down)) => Shape { across, down })
  Use { layout: layout_of(tiny.rules), screens, shape, is_lazy: tiny.is_lazy }
}

data Model { original: Dimensions, uses: List<Use> }

fn Model.needed(self, use: Use, screen: Screen) -> Int { model_need(@original, use, screen) }

fn Model.height_at(self, width: Int) -> Int {
  exact = F64(width * @original.height) / F64(@original.width)
  max(exact.round().to_int() else panic("not finite"), 1)
}

fn Model.served(self, widths: [Int], use: Use, screen: Screen) -> Int {
  needed = @needed(use, screen)
  widths.filter(width => width >= needed).min() else @original.width
}

fn downloads(use: Use, screen: Screen) -> Int {
  if use.is_lazy and slot_width(use.layout, screen).top == 0 { 0 } else { Int(screen.visits) }
}

fn visits_of(use: Use) -> Int { use.screens.sum(screen => downloads(use, screen)) }

fn Model.share(self, widths: [Int], use: Use) -> Int {
  use.screens.sum(screen => {
    served = @served(widths, use, screen)
    needed = @needed(use, screen)
    downloads(use, screen) * (served * @height_at(served) - needed * @height_at(needed))
  })
}

fn Model.waste(self, widths: [Int]) -> Int { @uses.sum(use => @share(widths, use)) }

// Returns the widths that waste the least, of those that have each required width below the
// original's. In a tie the fewest win, and then the narrowest.
fn Model.best(self, limit: Int, required: [RequiredWidth]) -> List<Int> {
  var best = (Int.max_value(), 0, List<Int>())
  for bits in 0..1 << @original.width {
    var widths = List<Int>()
    for width in 1..=Int(@original.width) {
      if (bits >> (width - 1)) & 1 == 1 { widths.push(width) }
    }

    if widths.size > limit { continue }
    if required.any(width => width < @original.width and not widths.has(width)) { continue }

    outcome = (@waste(widths), widths.size, widths)
    if outcome < best { best = outcome }
  }

  best.2
}

fn Model.expect_share(self, widths: [Int], use: Use, made: Plan) {
  expect made.total_waste == @share(widths, use)
  expect made.expected_waste == @share(widths, use).ceil_div(max(visits_of(use), 1))

  files = made.versions + [made.original]
  expect files.map(file => Int(file.width)) == widths + [Int(@original.width)]
  for file in files {
    expect file.height == @height_at(file.width)

    var rows = List<Size>()
    for index, screen in use.screens {
      if @served(widths, use, screen) == file.width { rows.push(index) }
    }

    expect file.screens == rows
  }
}

fn Model.expect_best_plan(self, limit: u32) {
  @expect_plan(@best(limit, []), plan_uses(@original, @uses, limit))
}

fn Model.expect_plan(self, widths: [Int], made: SharedPlan) {
  expect made.versions.map(version => Int(version.width)) == widths
  expect made.versions.all(version => version.height == @height_at(version.width))
  expect made.total_waste == @waste(widths)
  expect made.expected_waste == @waste(widths).ceil_div(max(@uses.sum(visits_of), 1))
  expect made.uses.size == @uses.size
  for at, use in @uses { @expect_share(widths, use, made.uses[at].plan) }
}

test "a shared plan is the best of all sets of widths" (
  width: Side,
  height: Side,
  uses: TinyUses,
  limit: Limit,
) {
  Model { original: Dimensions { width, height }, uses: uses.map(use_of) }.expect_best_plan(limit)
}

// There's only a choice to make when the uses have more needs than the limit.
test "a shared plan is the best when three uses compete" (height: Side, uses: [TinyUse; 3]) {
  model = Model { original: Dimensions { width: 9, height }, uses: uses.map(use_of) }
  for limit in 1..4 { model.expect_best_plan(u32(limit)) }
}

test "a plan with required widths is the best of all the sets that have them" (
  height: Side,
  uses: [TinyUse; 3],
  seed: u64,
) {
  model = Model { original: Dimensions { width: 9, height }, uses: uses.map(use_of) }

  // Some are repeated, and some are as wide as the original or wider.
  var rng = random.new(seed)
  required = List.filled_by(1 + rng.below(4), _ => RequiredWidth(1 + rng.below(10)))
  for spare in 0..4 {
    limit = u32(Set.of(required).size + spare)
    made = plan_uses_requiring(model.original, model.uses, limit, required)
    model.expect_plan(model.best(limit, required), made)
  }
}

test "reordering the uses, or splitting one in two, changes neither the versions nor the waste" (
  height: Side,
  tiny: [TinyUse; 3],
  seed: u64,
  limit: Limit,
) {
  original = Dimensions { width: 9, height }
  var rng = random.new(seed), uses = tiny.map(use_of)
  before = plan_uses(original, uses, limit)

  // Each row's visits are divided at random between the use and its twin.
  var twin = copy uses[0]
  for at, edit screen in twin.screens {
    screen.visits = u64(rng.below(Int(screen.visits) + 1))
    uses[0].screens[at].visits -= screen.visits
  }

  uses.push(twin)
  rng.shuffle(edit uses)
  after = plan_uses(original, uses, limit)
  expect after.versions == before.versions
  expect after.total_waste == before.total_waste and after.expected_waste == before.expected_waste
}

test "one plain use gets the plan that its picture would" (
  picture: Picture,
  tiny: TinyUse,
  limit: Limit,
) {
  screens = use_of(tiny).screens
  original = Dimensions { width: picture.width, height: picture.height }
  made = plan_uses(original, [Use { layout: picture.layout, screens }], limit)
  expect made.uses[0].plan == plan(picture, screens, limit)
}

test "a lone row gets the width that the model needs, at any size" (
  original: Dimensions,
  use: Use,
  screen: Screen,
) {
  lone = Use { ..use, screens: [Screen { ..screen, visits: 1 }] }
  is_fetched = visits_of(lone) > 0
  file = plan_uses(original, [lone], 1).versions.first() else original
  expect file.width == if is_fetched { model_need(original, use, screen) } else { original.width }
}
