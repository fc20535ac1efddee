// Worked examples of one picture that's planned for several uses.

import ./samples { audiences, card, files, fixed, hero, photo, row, shares }
import ../delivery { SharedPlan }
import ../layout { Fluid, Pixels, Rule }
import ../picture { Dimensions }
import ../srcset { plan_uses }
import ../usage { Shape, Use }

test "two uses share their versions, and each has its own rows and share" {
  made = plan_uses(photo, [hero, card], 2)
  expect files(made) == ["1200x800", "1920x1280"]
  expect audiences(made, 0) == [[0], [1], []] and audiences(made, 1) == [[0, 1], [], []]
  expect made.total_waste == 109_020_000 and made.expected_waste == 99_110
  expect shares(made) == [23_700_000, 85_320_000]
  expect made.uses.map(use => use.plan.expected_waste) == [29_625, 284_400]
  expect made.uses.map(use => use.sizes) == ["100vw", "400px"]
}

test "a generous limit gives each need of each use its own version" {
  made = plan_uses(photo, [hero, card], 9)
  expect made.versions.map(version => version.width) == [400, 1170, 1200, 1920]
  expect made.total_waste == 0 and made.expected_waste == 0
}

test "a higher limit lowers the whole waste, though one use's share rises" {
  uses = [
    fixed(600, [row(1920, 1, 2)]),
    fixed(1500, [row(1920, 1, 1)]),
    fixed(2400, [row(1920, 1, 2)]),
  ]
  one = plan_uses(photo, uses, 1)
  expect files(one) == ["1500x1000"] and one.total_waste == 6_840_000
  expect shares(one) == [2_520_000, 0, 4_320_000]

  two = plan_uses(photo, uses, 2)
  expect files(two) == ["600x400", "2400x1600"] and two.total_waste == 2_340_000
  expect shares(two) == [0, 2_340_000, 0]
}

test "no uses need no versions" {
  expect plan_uses(photo, [], 3)
    == SharedPlan { versions: [], total_waste: 0, expected_waste: 0, uses: [] }
}

test "a use with an empty tally changes nothing else" {
  made = plan_uses(photo, [hero, card, fixed(50, [])], 2)
  expect SharedPlan { ..made, uses: made.uses[..2] } == plan_uses(photo, [hero, card], 2)
  expect audiences(made, 2) == [[], [], []]
  expect made.uses[2].plan.total_waste == 0 and made.uses[2].plan.expected_waste == 0
  expect made.uses[2].sizes == "50px"
}

test "a box that's taller than the picture widens it, and the need is rounded only once" {
  badge = fixed(101, [row(1536, 1.25, 10)])
  square = plan_uses(photo, [Use { ..badge, shape: Shape { across: 1, down: 1 } }], 5)
  expect files(square) == ["190x127"] and square.total_waste == 0

  for use in [badge, Use { ..badge, shape: Shape { across: 16, down: 9 } }] {
    made = plan_uses(photo, [use], 5)
    expect files(made) == ["127x85"] and made.total_waste == 0
  }
}

test "a shape that draws the picture wider than the original gets the original" {
  story = Use { layout: [], screens: [row(390, 3, 10)], shape: Shape { across: 9, down: 16 } }
  made = plan_uses(photo, [story], 5)
  expect made.versions == [] and audiences(made, 0) == [[0]] and made.total_waste == 0
}

test "the widest slot, the densest screen and the greatest widening don't overflow" {
  strip = Dimensions { width: 2_147_483_647, height: 1 }
  tower = Use {
    layout: [Rule { slot: :fluid(Fluid { percent: 10_000 }) }],
    screens: [row(2_147_483_647, 1000, 1)],
    shape: Shape { across: 1, down: 10_000 },
  }

  expect audiences(plan_uses(strip, [tower], 1), 0) == [[0]]
}

const sidebar = Use {
  layout: [Rule { slot: :fixed(0), max_screen: 767 }, Rule { slot: :fixed(1000) }],
  screens: [row(390, 3, 9000), row(1920, 1, 200)],
}

test "a hidden picture is downloaded if its use isn't lazy" {
  made = plan_uses(photo, [sidebar], 1)
  expect files(made) == ["1x1"] and audiences(made, 0) == [[0], [1]]
  expect made.total_waste == 1_066_600_000 and made.expected_waste == 115_935
}

test "a lazy use's hidden rows get a file, but count in neither the choice nor the averages" {
  lazy = Use { ..sidebar, is_lazy: true }
  one = plan_uses(photo, [lazy], 1)
  expect files(one) == ["1000x667"] and audiences(one, 0) == [[0, 1], []] and one.total_waste == 0

  bare = plan_uses(photo, [lazy], 0)
  expect bare.total_waste == 1_066_600_000 and bare.expected_waste == 5_333_000
  expect bare.uses[0].plan.expected_waste == 5_333_000
}

test "gaps that leave no room hide a lazy use, but any part of a pixel shows it" {
  layout = [Rule { slot: :fluid(Fluid { gaps: 400, columns: 1000 }) }]
  lazy_on = [399, 400, 401].map(width => {
    plan_uses(photo, [Use { layout, screens: [row(Pixels(width), 0.0001, 1)], is_lazy: true }], 1)
  })

  expect lazy_on.map(made => made.versions.size) == [0, 0, 1]
}

test "a shape that doesn't widen the picture leaves its sizes as the screen's width" {
  shape = each(Shape { across: 3, down: 2 }, Shape { across: 16, down: 9 })
  expect plan_uses(photo, [Use { ..hero, shape }], 1).uses[0].sizes == "100vw"
}

test "an upright picture is only widened by the box that's taller in shape than itself" {
  plain = fixed(300, [row(390, 3, 10), row(1920, 1, 20)])
  square = Use { ..plain, shape: Shape { across: 1, down: 1 } }
  story = Use { ..plain, shape: Shape { across: 9, down: 16 } }
  made = plan_uses(Dimensions { width: 2000, height: 3000 }, [square, story], 2)
  expect files(made) == ["356x534", "1067x1601"]
  expect shares(made) == [6_034_750, 0] and made.expected_waste == 100_580
  expect made.uses.map(use => use.sizes) == ["300px", "calc(300px * 32 / 27)"]
}

test "of two hidden uses, only the lazy one's visits are left out" {
  lazy = Use { ..fixed(0, [row(390, 3, 100)]), is_lazy: true }
  made = plan_uses(photo, [lazy, fixed(0, [row(390, 3, 1)]), fixed(400, [row(1920, 1, 1)])], 1)
  expect files(made) == ["400x267"]
  for at in 0..3 { expect audiences(made, at) == [[0], []] }
  expect shares(made) == [0, 106_799, 0] and made.expected_waste == 53_400
}
