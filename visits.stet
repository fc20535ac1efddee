// Counts a call's visits, so that it can be refused if there are too many.

import ./layout { Screen }
import ./terms/needs { all_visits, given_visits }
import ./usage { Use }

pub fn total_visits(screens: [Screen]) -> i128 {
  claim result == all_visits(screens)

  var total: i128 = 0
  for screen in screens { total += screen.visits }
  total
}

// Whether the visits of all the uses add up to less than 2^63.
pub fn visits_fit(uses: [Use]) -> Bool {
  claim result == (given_visits(uses) <= Int.max_value())

  var total: i128 = 0
  for at, use in uses {
    invariant total == given_visits(uses[..at]) and 0 <= total <= Int.max_value()

    total += total_visits(use.screens)
    if total > Int.max_value() { return false }
  }

  true
}
