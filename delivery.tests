import ./layout { Screen }
import ./picture { Picture }
import ./tests/samples { row }

// It's square and fills the screen, so a screen of width w needs w * w pixels.
const square = Picture { width: 100, height: 100, layout: [] }

fn deliver_square(screens: [Screen], widths: [Pixels]) -> Plan {
  deliver(square.dimensions(), square.needs(screens), widths)
}

test "each screen gets the smallest version that's wide enough, or else the original" {
  plan = deliver_square([row(51), row(20), row(21), row(500), row(50), row(1)], [20, 50])
  expect plan.versions == [
    Version { width: 20, height: 20, screens: [1, 5] },
    Version { width: 50, height: 50, screens: [2, 4] },
  ]
  expect plan.original == Version { width: 100, height: 100, screens: [0, 3] }
}

test "waste is the area beyond what's needed, for each visit" {
  plan = deliver_square([row(10, 1, 3), row(20, 1, 5), row(90, 1, 2)], [20])
  expect plan.total_waste == 3 * (400 - 100) + 2 * (10_000 - 8100)
  expect plan.expected_waste == 470
}

test "a screen that's wider than the original wastes nothing" {
  expect deliver_square([row(500)], []).total_waste == 0
}

test "a little waste isn't reported as none" {
  plan = deliver_square([row(1), row(2, 1, 1000)], [2])
  expect plan.total_waste == 3 and plan.expected_waste == 1
}

test "a screen with no visits gets a file and wastes nothing" {
  plan = deliver_square([row(10, 1, 0)], [20])
  expect plan.versions[0].screens == [0]
  expect plan.total_waste == 0 and plan.expected_waste == 0
}
