// Worked examples of what rounding a density does to a plan.

import ./samples { audiences, files, photo, row }
import ../srcset { plan_uses, plan_uses_requiring }
import ../usage { Use }

test "a density counts exactly as it's given, so five thirds has to be rounded down" {
  rounded_down = Use { layout: [], screens: [row(1152, 1.6666, 100)] }
  down = plan_uses_requiring(photo, [rounded_down], each(1, 2), [1920])
  expect files(down) == ["1920x1280"] and audiences(down, 0) == [[0], []] and down.total_waste == 0

  rounded_up = Use { layout: [], screens: [row(1152, 1.6667, 100)] }
  expect files(plan_uses_requiring(photo, [rounded_up], 2, [1920])) == ["1920x1280", "1921x1281"]
}

// A display 1920 wide reports 1.126099705696106 for this window, and README.md's rule gives 1.1261.
test "a density that's a hair under four places is rounded up, and leaves a need a pixel over" {
  zoomed = Use { layout: [], screens: [row(1705, 1.1261)] }
  expect files(plan_uses(photo, [zoomed], 1)) == ["1921x1281"]
}
