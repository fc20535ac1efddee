// Worked examples of one picture that's planned for several uses.

import ../delivery { SharedPlan }
import ../layout { Density, Fluid, Pixels, Rule, Screen }
import ../picture { Dimensions }
import ../required { RequiredWidth }
import ../srcset { plan_uses, plan_uses_requiring }
import ../usage { Shape, Use }

const photo = Dimensions { width: 3000, height: 2000 }

fn row(width: Pixels, density: Density, visits: u64) -> Screen { Screen { width, density, visits } }

fn fixed(width: u32, screens: [Screen]) -> Use {
  Use { layout: [Rule { slot: :fixed(width) }], screens }
}

fn SharedPlan.files(self) -> List<Text> { @versions.map(each => "{each.width}x{each.height}") }

fn SharedPlan.shares(self) -> List<i128> { @uses.map(use => use.plan.total_waste) }

// Returns the rows of a use that each version serves, and then those that the original does.
fn SharedPlan.rows(self, at: Size) -> List<List<Size>> {
  (@uses[at].plan.versions + [@uses[at].plan.original]).map(file => file.screens)
}

const hero = Use { layout: [], screens: [row(390, 3, 500), row(1920, 1, 300)] }
const card = fixed(400, [row(390, 3, 200), row(1920, 1, 100)])

test "two uses share their versions, and each has its own rows and share" {
  made = plan_uses(photo, [hero, card], 2)
  expect made.files() == ["1200x800", "1920x1280"]
  expect made.rows(0) == [[0], [1], []] and made.rows(1) == [[0, 1], [], []]
  expect made.total_waste == 109_020_000 and made.expected_waste == 99_110
  expect made.shares() == [23_700_000, 85_320_000]
  expect made.uses.map(use => use.plan.expected_waste) == [29_625, 284_400]
  expect made.uses.map(use => use.sizes) == ["100vw", "400px"]
}

test "a generous limit gives each need of each use its own version" {
  made = plan_uses(photo, [hero, card], 9)
  expect made.versions.map(version => version.width) == [400, 1170, 1200, 1920]
  expect made.total_waste == 0 and made.expected_waste == 0
}

test "a higher limit lowers the whole waste, though one use's share rises" {
  uses = [
    fixed(600, [row(1920, 1, 2)]),
    fixed(1500, [row(1920, 1, 1)]),
    fixed(2400, [row(1920, 1, 2)]),
  ]
  one = plan_uses(photo, uses, 1)
  expect one.files() == ["1500x1000"] and one.total_waste == 6_840_000
  expect one.shares() == [2_520_000, 0, 4_320_000]

  two = plan_uses(photo, uses, 2)
  expect two.files() == ["600x400", "2400x1600"] and two.total_waste == 2_340_000
  expect two.shares() == [0, 2_340_000, 0]
}

test "no uses need no versions" {
  expect plan_uses(photo, [], 3)
    == SharedPlan { versions: [], total_waste: 0, expected_waste: 0, uses: [] }
}

test "a use with an empty tally changes nothing else" {
  made = plan_uses(photo, [hero, card, fixed(50, [])], 2)
  expect SharedPlan { ..made, uses: made.uses[..2] } == plan_uses(photo, [hero, card], 2)
  expect made.rows(2) == [[], [], []]
  expect made.uses[2].plan.total_waste == 0 and made.uses[2].plan.expected_waste == 0
  expect made.uses[2].sizes == "50px"
}

test "a box that's taller than the picture widens it, and the need is rounded only once" {
  badge = fixed(101, [row(1536, 1.25, 10)])
  square = plan_uses(photo, [Use { ..badge, shape: Shape { across: 1, down: 1 } }], 5)
  expect square.files() == ["190x127"] and square.total_waste == 0

  for use in [badge, Use { ..badge, shape: Shape { across: 16, down: 9 } }] {
    made = plan_uses(photo, [use], 5)
    expect made.files() == ["127x85"] and made.total_waste == 0
  }
}

test "a shape that draws the picture wider than the original gets the original" {
  story = Use { layout: [], screens: [row(390, 3, 10)], shape: Shape { across: 9, down: 16 } }
  made = plan_uses(photo, [story], 5)
  expect made.versions == [] and made.rows(0) == [[0]] and made.total_waste == 0
}

test "the widest slot, the densest screen and the greatest widening don't overflow" {
  strip = Dimensions { width: 2_147_483_647, height: 1 }
  tower = Use {
    layout: [Rule { slot: :fluid(Fluid { percent: 10_000 }) }],
    screens: [row(2_147_483_647, 1000, 1)],
    shape: Shape { across: 1, down: 10_000 },
  }

  expect plan_uses(strip, [tower], 1).rows(0) == [[0]]
}

const sidebar = Use {
  layout: [Rule { slot: :fixed(0), max_screen: 767 }, Rule { slot: :fixed(1000) }],
  screens: [row(390, 3, 9000), row(1920, 1, 200)],
}

test "a hidden picture is downloaded if its use isn't lazy" {
  made = plan_uses(photo, [sidebar], 1)
  expect made.files() == ["1x1"] and made.rows(0) == [[0], [1]]
  expect made.total_waste == 1_066_600_000 and made.expected_waste == 115_935
}

test "a lazy use's hidden rows get a file, but count in neither the choice nor the averages" {
  lazy = Use { ..sidebar, is_lazy: true }
  one = plan_uses(photo, [lazy], 1)
  expect one.files() == ["1000x667"] and one.rows(0) == [[0, 1], []] and one.total_waste == 0

  bare = plan_uses(photo, [lazy], 0)
  expect bare.total_waste == 1_066_600_000 and bare.expected_waste == 5_333_000
  expect bare.uses[0].plan.expected_waste == 5_333_000
}

test "gaps that leave no room hide a lazy use, but any part of a pixel shows it" {
  layout = [Rule { slot: :fluid(Fluid { gaps: 400, columns: 1000 }) }]
  lazy_on = [399, 400, 401].map(width => {
    plan_uses(photo, [Use { layout, screens: [row(Pixels(width), 0.0001, 1)], is_lazy: true }], 1)
  })

  expect lazy_on.map(made => made.versions.size) == [0, 0, 1]
}

test "a shape that doesn't widen the picture leaves its sizes as the screen's width" {
  shape = each(Shape { across: 3, down: 2 }, Shape { across: 16, down: 9 })
  expect plan_uses(photo, [Use { ..hero, shape }], 1).uses[0].sizes == "100vw"
}

test "an empty list of required widths changes nothing" {
  made = plan_uses_requiring(photo, [hero], 2, [])
  expect made.files() == ["1170x780", "1920x1280"] and made.total_waste == 0
  expect made == plan_uses(photo, [hero], 2)
}

test "a required width serves screens in place of one that's a little narrower" {
  made = plan_uses_requiring(photo, [hero], 2, [1200])
  expect made.files() == ["1200x800", "1920x1280"] and made.rows(0) == [[0], [1], []]
  expect made.total_waste == 23_700_000 and made.expected_waste == 29_625
}

test "a density counts exactly as it's given, so five thirds has to be rounded down" {
  rounded_down = Use { layout: [], screens: [row(1152, 1.6666, 100)] }
  down = plan_uses_requiring(photo, [rounded_down], each(1, 2), [1920])
  expect down.files() == ["1920x1280"] and down.rows(0) == [[0], []] and down.total_waste == 0

  rounded_up = Use { layout: [], screens: [row(1152, 1.6667, 100)] }
  expect plan_uses_requiring(photo, [rounded_up], 2, [1920]).files() == ["1920x1280", "1921x1281"]
}

test "a required width counts toward the limit" {
  made = plan_uses_requiring(photo, [hero], 1, [1200])
  expect made.files() == ["1200x800"] and made.rows(0) == [[0], [1]]
  expect made.total_waste == 1_086_420_000 and made.expected_waste == 1_358_025
}

test "a required width is generated even if it serves no screen" {
  made = plan_uses_requiring(photo, [hero], each(3, 9), [1200])
  expect made.files() == ["1170x780", "1200x800", "1920x1280"]
  expect made.rows(0) == [[0], [], [1], []] and made.total_waste == 0
}

test "the other versions are chosen around a required width, for all the uses together" {
  two = plan_uses_requiring(photo, [hero, card], 2, [2000])
  expect two.files() == ["1200x800", "2000x1333"]
  expect two.total_waste == 171_540_000 and two.expected_waste == 155_946
  expect two.shares() == [86_220_000, 85_320_000]
  expect two.uses.map(use => use.sizes) == ["100vw", "400px"]

  three = plan_uses_requiring(photo, [hero, card], 3, [2000])
  expect three.files() == ["400x267", "1200x800", "2000x1333"]
  expect three.total_waste == 86_220_000 and three.shares() == [86_220_000, 0]
}

test "required widths may come in any order, and a repeated one counts once" {
  two = plan_uses_requiring(photo, [hero, card], 2, [1920, 600, 1920])
  expect two.files() == ["600x400", "1920x1280"] and two.total_waste == 1_085_340_000

  three = plan_uses_requiring(photo, [hero, card], 3, [1920, 600, 1920])
  expect three.files() == ["600x400", "1200x800", "1920x1280"]
  expect three.total_waste == 37_020_000 and three.expected_waste == 33_655
}

test "a required width is that of the file, whatever a use's shape needs" {
  thumbnail = Use {
    layout: [Rule { slot: :fixed(0), max_screen: 767 }, Rule { slot: :fixed(400) }],
    screens: [row(390, 3, 9000), row(1920, 1, 200)],
    shape: Shape { across: 1, down: 1 },
    is_lazy: true,
  }

  one = plan_uses_requiring(photo, [thumbnail], 1, [400])
  expect one.files() == ["400x267"] and one.rows(0) == [[0], [1]]
  expect one.total_waste == 1_152_000_000 and one.expected_waste == 5_760_000

  two = plan_uses_requiring(photo, [thumbnail], 2, [400])
  expect two.files() == ["400x267", "600x400"] and two.rows(0) == [[0], [1], []]
  expect two.total_waste == 0
}

test "a picture with no uses still gets the required widths" {
  made = plan_uses_requiring(photo, [], 3, [1200, 1])
  expect made.files() == ["1x1", "1200x800"]
  expect made.total_waste == 0 and made.expected_waste == 0
}

test "a required width at or above the original's gets no version, and uses none of the limit" {
  made = plan_uses_requiring(photo, [hero], 2, [each(3000, 3001, u32.max_value()), 1200])
  expect made.files() == ["1200x800", "1920x1280"] and made.total_waste == 23_700_000
  expect plan_uses_requiring(photo, [hero], 2, [2999, 1200]).files() == ["1200x800", "2999x1999"]
}

test "of two widths that save the same on each side of a required one, the narrower is chosen" {
  square = Dimensions { width: 100, height: 100 }
  tied = Use { layout: [], screens: [row(80, 1, 4), row(30, 1, 9)] }
  expect plan_uses_requiring(square, [tied], 2, [50]).files() == ["30x30", "50x50"]
}

test "a required width is kept even at the greatest waste that there can be" {
  side = 2_147_483_647
  giant = Dimensions { width: Pixels(side), height: Pixels(side) }
  dots = Use { layout: [], screens: [row(1, 1, u64(Int.max_value() - 1)), row(2, 1, 1)] }
  required = [RequiredWidth(side - 1)]
  area = i128(side - 1) * (side - 1)
  expect plan_uses_requiring(giant, [dots], 1, required).total_waste
    == (area - 1) * (Int.max_value() - 1) + area - 4
  expect plan_uses_requiring(giant, [dots], 2, required).total_waste == area - 4
}
