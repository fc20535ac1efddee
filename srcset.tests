import ./layout { Fluid, Pixels, Rule }

// It's square and fills the screen, so a screen of width w needs w * w pixels.
const square = Picture { width: 100, height: 100, layout: [] }

fn seen(width: Pixels, visits: u64 = 1) -> Screen { Screen { width, density: 1, visits } }

fn Plan.chosen(self) -> List<Pixels> { @versions.map(version => version.width) }

test "a single version goes where it saves the most" {
  expect plan(square, [seen(20, 10), seen(60)], 1).chosen() == [20]
  expect plan(square, [seen(20), seen(60, 10)], 1).chosen() == [60]
}

test "the best pair needn't include the best single width" {
  screens = [seen(10, 3), seen(50, 2), seen(70, 2)]
  expect plan(square, screens, 1).chosen() == [50]
  expect plan(square, screens, 2).chosen() == [10, 70]
}

test "with no versions allowed, every screen gets the original" {
  result = plan(square, [seen(20), seen(60)], 0)
  expect result.versions == [] and result.original.screens == [0, 1]
  expect result.total_waste == 9600 + 6400 and result.expected_waste == 8000
}

test "a generous limit gives each need its own version, and no more" {
  result = plan(square, [seen(60), seen(20), seen(20), seen(30, 0), seen(400)], u32.max_value())
  expect result.chosen() == [20, 60] and result.total_waste == 0
}

test "a tally with no visits needs no versions" {
  expect plan(square, [], 3).chosen() == []
  expect plan(square, [seen(20, 0)], 3).original.screens == [0]
}

test "of two widths that waste the same, the narrower is chosen" {
  expect plan(square, [seen(60, 9), seen(80, 7)], 1).chosen() == [60]
  expect plan(square, [seen(80, 7), seen(60, 9)], 1).chosen() == [60]
}

test "a picture in a grid is planned by the width of its column" {
  layout = [
    Rule { slot: :fluid(Fluid { gaps: 32 }), max_screen: 767 },
    Rule { slot: :fluid(Fluid { max_width: 1200, gaps: 60, columns: 3 }) },
  ]
  screens = [
    Screen { width: 390, density: 3, visits: 50 },   // It needs 1074 pixels.
    Screen { width: 1440, density: 2, visits: 1 },   // 760
    Screen { width: 1920, density: 1, visits: 30 },  // 380
  ]
  result = plan(Picture { width: 3000, height: 2000, layout }, screens, 2)
  expect result.versions.map(each => (each.width, each.height)) == [(380, 253), (1074, 716)]
  expect result.versions.map(each => each.screens) == [[2], [0, 1]]
  expect result.total_waste == 1074 * 716 - 760 * 507
}

test "the largest picture and the most visits don't overflow" {
  side = 2_147_483_647
  giant = Picture { width: Pixels(side), height: Pixels(side), layout: [] }
  screens = [seen(1, u64(Int.max_value() - 2)), seen(2), seen(3)]
  expect plan(giant, screens, 0).total_waste
    == i128(Int.max_value()) * side * side - (i128(Int.max_value()) - 2 + 4 + 9)
  expect plan(giant, screens, 2).chosen() == [1, 3]
}
