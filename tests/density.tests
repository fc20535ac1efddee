// Worked examples of what rounding a density does to a plan.

import ./samples { audiences, files, photo, row }
import ../srcset { plan_uses_requiring }
import ../usage { Use }

test "a density counts exactly as it's given, so five thirds has to be rounded down" {
  rounded_down = Use { layout: [], screens: [row(1152, 1.6666, 100)] }
  down = plan_uses_requiring(photo, [rounded_down], each(1, 2), [1920])
  expect files(down) == ["1920x1280"] and audiences(down, 0) == [[0], []] and down.total_waste == 0

  rounded_up = Use { layout: [], screens: [row(1152, 1.6667, 100)] }
  expect files(plan_uses_requiring(photo, [rounded_up], 2, [1920])) == ["1920x1280", "1921x1281"]
}
