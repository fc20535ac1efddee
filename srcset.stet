// Chooses which widths of each picture to generate, so that visitors waste the fewest pixels.

import ./candidates { Candidate, find_candidates }
import ./delivery { Plan, deliver }
import ./layout { Screen }
import ./picture { Picture }
import ./search { best_widths }

// Chooses up to `max_versions` widths of a picture, with which the visits in the tally waste the
// fewest pixels. The original is always published too, and doesn't count as a version.
export fn plan(picture: Picture, screens: [Screen], max_versions: u32) -> Plan {
  require total_visits(screens) <= Int.max_value(), "the visits have to add up to less than 2^63"

  original = Candidate {
    width: picture.width,
    area: picture.area_at(picture.width),
    visits: Int(total_visits(screens)),
  }

  widths = best_widths(find_candidates(picture, screens), original, max_versions)
  deliver(picture, screens, widths)
}

fn total_visits(screens: [Screen]) -> i128 {
  var total: i128 = 0
  for screen in screens { total += screen.visits }
  total
}
