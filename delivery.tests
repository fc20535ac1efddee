// It's square and fills the screen, so a screen of width w needs w * w pixels.
const square = Picture { width: 100, height: 100, layout: [] }

fn seen(width: Pixels, visits: u64 = 1) -> Screen { Screen { width, density: 1, visits } }

test "each screen gets the smallest version that's wide enough, or else the original" {
  plan = deliver(square, [seen(51), seen(20), seen(21), seen(500), seen(50), seen(1)], [20, 50])
  expect plan.versions == [
    Version { width: 20, height: 20, screens: [1, 5] },
    Version { width: 50, height: 50, screens: [2, 4] },
  ]
  expect plan.original == Version { width: 100, height: 100, screens: [0, 3] }
}

test "waste is the area beyond what's needed, for each visit" {
  plan = deliver(square, [seen(10, 3), seen(20, 5), seen(90, 2)], [20])
  expect plan.total_waste == 3 * (400 - 100) + 2 * (10_000 - 8100)
  expect plan.expected_waste == 470
}

test "a screen that's wider than the original wastes nothing" {
  expect deliver(square, [seen(500)], []).total_waste == 0
}

test "a little waste isn't reported as none" {
  plan = deliver(square, [seen(1), seen(2, 1000)], [2])
  expect plan.total_waste == 3 and plan.expected_waste == 1
}

test "a screen with no visits gets a file and wastes nothing" {
  plan = deliver(square, [seen(10, 0)], [20])
  expect plan.versions[0].screens == [0]
  expect plan.total_waste == 0 and plan.expected_waste == 0
}
