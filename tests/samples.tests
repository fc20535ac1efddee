// What the tests build their inputs from, and how they read a shared plan.

import ../delivery { SharedPlan }
import ../layout { Density, Pixels, Rule, Screen }
import ../picture { Dimensions }
import ../usage { Use }

pub const photo = Dimensions { width: 3000, height: 2000 }

// Returns one row of a tally.
pub fn row(width: Pixels, density: Density = 1, visits: u64 = 1) -> Screen {
  Screen { width, density, visits }
}

pub fn fixed(width: u32, screens: [Screen]) -> Use {
  Use { layout: [Rule { slot: :fixed(width) }], screens }
}

pub const hero = Use { layout: [], screens: [row(390, 3, 500), row(1920, 1, 300)] }
pub const card = fixed(400, [row(390, 3, 200), row(1920, 1, 100)])

pub fn files(made: SharedPlan) -> List<Text> {
  made.versions.map(each => "{each.width}x{each.height}")
}

pub fn shares(made: SharedPlan) -> List<i128> { made.uses.map(use => use.plan.total_waste) }

// Returns the rows of a use that each version serves, and then those that the original does.
pub fn audiences(made: SharedPlan, at: Size) -> List<List<Size>> {
  (made.uses[at].plan.versions + [made.uses[at].plan.original]).map(file => file.screens)
}
