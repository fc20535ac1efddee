import ./delivery { Version }
import ./layout { Fluid, Pixels, Rule }
import ./tests/samples { row }

// It's square and fills the screen, so a screen of width w needs w * w pixels.
const square = Picture { width: 100, height: 100, layout: [] }

fn Plan.chosen(self) -> List<Pixels> { @versions.map(version => version.width) }

test "a single version goes where it saves the most" {
  expect plan(square, [row(20, 1, 10), row(60)], 1).chosen() == [20]
  expect plan(square, [row(20), row(60, 1, 10)], 1).chosen() == [60]
}

test "the best pair needn't include the best single width" {
  screens = [row(10, 1, 3), row(50, 1, 2), row(70, 1, 2)]
  expect plan(square, screens, 1).chosen() == [50]
  expect plan(square, screens, 2).chosen() == [10, 70]
}

test "with no versions allowed, every screen gets the original" {
  result = plan(square, [row(20), row(60)], 0)
  expect result.versions == [] and result.original.screens == [0, 1]
  expect result.total_waste == 9600 + 6400 and result.expected_waste == 8000
}

test "a generous limit gives each need its own version, and no more" {
  result = plan(square, [row(60), row(20), row(20), row(30, 1, 0), row(400)], u32.max_value())
  expect result.chosen() == [20, 60] and result.total_waste == 0
}

test "a tally with no visits needs no versions" {
  expect plan(square, [], 3).chosen() == []
  expect plan(square, [row(20, 1, 0)], 3).original.screens == [0]
}

test "of two widths that waste the same, the narrower is chosen" {
  expect plan(square, [row(60, 1, 9), row(80, 1, 7)], 1).chosen() == [60]
  expect plan(square, [row(80, 1, 7), row(60, 1, 9)], 1).chosen() == [60]
}

test "a picture in a grid is planned by the width of its column" {
  layout = [
    Rule { slot: :fluid(Fluid { gaps: 32 }), max_screen: 767 },
    Rule { slot: :fluid(Fluid { max_width: 1200, gaps: 60, columns: 3 }) },
  ]
  screens = [
    row(390, 3, 50),   // It needs 1074 pixels.
    row(1440, 2, 1),   // 760
    row(1920, 1, 30),  // 380
  ]
  result = plan(Picture { width: 3000, height: 2000, layout }, screens, 2)
  expect result.versions.map(each => (each.width, each.height)) == [(380, 253), (1074, 716)]
  expect result.versions.map(each => each.screens) == [[2], [0, 1]]
  expect result.total_waste == 1074 * 716 - 760 * 507
}

test "a phone that no rule covers can need the original, while the others share a version" {
  layout = [Rule { slot: :fluid(Fluid { percent: 33.33 }), min_screen: 768 }]
  picture = Picture { width: 1000, height: 500, layout }
  screens = [row(1920, 1, 3), row(320, 2, 1), row(390, 3, 5), row(1024, 1, 2)]

  one = plan(picture, screens, 1)
  expect one.versions == [Version { width: 640, height: 320, screens: [0, 1, 3] }]
  expect one.original.screens == [2]
  expect one.total_waste == 292_636 and one.expected_waste == 26_604

  two = plan(picture, screens, 2)
  expect two.versions == [
    Version { width: 342, height: 171, screens: [3] },
    Version { width: 640, height: 320, screens: [0, 1] },
  ]
  expect two.original.screens == [2] and two.total_waste == 0
}

test "the largest picture and the most visits don't overflow" {
  side = 2_147_483_647
  giant = Picture { width: Pixels(side), height: Pixels(side), layout: [] }
  screens = [row(1, 1, u64(Int.max_value() - 2)), row(2), row(3)]
  expect plan(giant, screens, 0).total_waste
    == i128(Int.max_value()) * side * side - (i128(Int.max_value()) - 2 + 4 + 9)
  expect plan(giant, screens, 2).chosen() == [1, 3]
}
