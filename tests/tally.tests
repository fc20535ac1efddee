// Checks, at real sizes, what shouldn't change a plan, and that each of its versions is needed.

import random
import ./layout_model { model_width }
import ../layout { Density, Fluid, Pixels, Rule, Screen }
import ../picture { Picture }
import ../srcset { plan }

data Site { picture: Picture, screens: List<Screen> }

const grid: List<Rule> = [
  Rule { slot: :fixed(0), max_screen: 399 },
  Rule { slot: :fixed(300), min_screen: 1000, max_screen: 1200 },
  Rule { slot: :fluid(Fluid { max_width: 2000, gaps: 60, columns: 3 }), min_screen: 800 },
]

// Generated lists are mostly short and alike, so the 30 rows come from a seed.
fn photo(edit rng: random.Rng) -> Site {
  screens = List.filled_by(30, _ => Screen {
    width: Pixels(320 + 80 * rng.below(30)),
    density: Density.units(10_000 + 3750 * rng.below(5)),
    visits: u64(rng.below(4) * rng.below(1000)),
  })

  width = Pixels(1000 + rng.below(5000))
  Site { picture: Picture { width, height: Pixels(1 + rng.below(4000)), layout: grid }, screens }
}

// A strip's pixels are its width. With evenly spaced needs and few visits, many plans tie.
fn strip(edit rng: random.Rng) -> Site {
  screens = List.filled_by(30, _ => Screen {
    width: Pixels(200 * (1 + rng.below(16))),
    density: 1,
    visits: u64(rng.below(2)),
  })

  Site { picture: Picture { width: 3000, height: 1, layout: [] }, screens }
}

fn any_site(edit rng: random.Rng) -> Site {
  if rng.below(2) == 0 { photo(edit rng) } else { strip(edit rng) }
}

fn widths_and_waste(picture: Picture, screens: [Screen], limit: u32) -> (List<Pixels>, i128, Int) {
  result = plan(picture, screens, limit)
  (result.versions.map(version => version.width), result.total_waste, result.expected_waste)
}

// The last is above the number of different needs.
const limits: List<u32> = [1, 2, 3, 5, 8, 13, 40]

fn Site.expect_same_plans(self, screens: [Screen]) {
  for limit in limits {
    expect widths_and_waste(@picture, screens, limit) == widths_and_waste(@picture, @screens, limit)
  }
}

test "shuffling the tally changes neither the widths nor the waste" (seed: u64) {
  var rng = random.new(seed)
  site = any_site(edit rng)
  var screens = copy site.screens
  rng.shuffle(edit screens)
  site.expect_same_plans(screens)
}

test "splitting a row in two changes neither" (seed: u64) {
  var rng = random.new(seed)
  site = any_site(edit rng)
  var screens = copy site.screens
  at = rng.below(screens.size)
  moved = u64(rng.below(Int(screens[at].visits) + 1))
  screens[at].visits -= moved
  screens.insert(rng.below(screens.size + 1), Screen { ..site.screens[at], visits: moved })
  site.expect_same_plans(screens)
}

test "adding a row with no visits changes neither" (seed: u64) {
  var rng = random.new(seed)
  site = any_site(edit rng)
  var screens = copy site.screens
  unseen = Screen { width: Pixels(1 + rng.below(3000)), density: 1, visits: 0 }
  screens.insert(rng.below(screens.size + 1), unseen)
  site.expect_same_plans(screens)
}

// If one visit needs just that width, then without the version it would download more.
test "each version is exactly what some visit needs" (seed: u64) {
  var rng = random.new(seed)
  site = any_site(edit rng)
  seen = site.screens.filter(screen => screen.visits > 0)
  needs = seen.map(screen => max(model_width(site.picture.layout, screen), 1))
  for limit in limits {
    expect plan(site.picture, site.screens, limit).versions.all(version => needs.has(version.width))
  }
}

// Here 12 needs are evenly spaced below the original. Four versions split the 13 steps into five
// runs, and any order of runs of 2, 2, 3, 3 and 3 wastes the same.
test "of ten plans that tie, the one that's narrowest from the bottom up is chosen" {
  screens = List.filled_by(13, i => Screen { width: Pixels(200 * (i + 1)), density: 1, visits: 1 })
  picture = Picture { width: 2600, height: 1, layout: [] }
  expect widths_and_waste(picture, screens, 4) == ([400, 800, 1400, 2000], 2200, 170)
}
