// Works out which file each screen gets from a given set of widths, and what that wastes.

import ./layout { Pixels }
import ./picture { Dimensions, Need, max_area }
import ./sizes { sizes_text }
import ./terms/needs { can_meet, needs_in, needs_keep_the_visits, visits_of }
import ./terms/plans { area, area_grows, audience, average, is_plan_of, waste }
import ./terms/widths { rise_below, served }
import ./usage { Use }

// One file of a picture.
pub data Version {
  width: Pixels,
  height: Pixels,
  screens: List<Size>,  // The positions in the tally of the screens that get it, in order.
}

// What to publish of one picture.
pub data Plan {
  // The files to generate, narrowest first. Each is narrower than the original.
  versions: List<Version>,

  // The original, which goes to the screens that no version is wide enough for.
  original: Version,

  // The pixels that are downloaded beyond what's needed, over all the visits in the tally.
  total_waste: i128,

  // The same for an average visit, rounded up to a whole pixel.
  expected_waste: Int,
}

// What to publish of a picture that appears in several places.
pub data SharedPlan {
  versions: List<Dimensions>,  // The files to generate, narrowest first.
  total_waste: i128,           // Over all the visits of all the uses.
  expected_waste: Int,         // The same for an average visit, rounded up to a whole pixel.
  uses: List<UsePlan>,         // One for each use, in the order given.
}

// What the shared versions mean for one use.
pub data UsePlan {
  // Every shared version and the original, with the rows of this use's tally that each serves. Its
  // waste is this use's share of the total, and that share's average over this use's own visits.
  plan: Plan,

  // The text for its `sizes` attribute.
  sizes: Text,
}

pub spec fn Plan.widths(self) -> [Pixels] { @versions.map(version => version.width) }

pub spec fn SharedPlan.widths(self) -> [Pixels] { @versions.map(version => version.width) }

// Gives each row its file.
pub fn deliver(original: Dimensions, needs: [Need], widths: [Pixels]) -> Plan {
  proved require rise_below(widths, original.width) and visits_of(needs) <= Int.max_value()
  proved require can_meet(original, needs)

  claim result.widths() == widths
  claim every version in result.versions { version.height == original.height_at(version.width) }
  claim result.original.width == original.width and result.original.height == original.height
  claim every version in result.versions {
    version.screens == audience(original, needs, widths, version.width)
  }

  claim result.original.screens == audience(original, needs, widths, result.original.width)
  claim result.total_waste == waste(original, needs, widths) and result.total_waste >= 0
  claim result.expected_waste == average(result.total_waste, visits_of(needs))

  var versions = widths.map(width => version_of(original, width))
  var full_size = version_of(original, original.width)
  var total_waste: i128 = 0, visits: i128 = 0
  for index, need in needs {
    invariant total_waste == waste(original, needs[..index], widths) and total_waste >= 0
    invariant visits == visits_of(needs[..index])
    invariant total_waste <= visits * max_area
    invariant versions.size == widths.size
    invariant full_size.width == original.width and full_size.height == original.height
    invariant full_size.screens == audience(original, needs[..index], widths, original.width)
    invariant every i, version in versions {
      version.width == widths[i] and version.height == original.height_at(version.width)
    }

    invariant every version in versions {
      version.screens == audience(original, needs[..index], widths, version.width)
    }

    at = widths.partition_point(width => width < need.width)
    edit file = if at < widths.size { versions[at] } else { full_size }
    prove file.width == served(widths, original.width, need.width)
    proof area_grows(original, need.width, file.width)
    proof area_grows(original, file.width, original.width)
    prove area(original, original.width) <= max_area
    prove visits_of(needs[..index + 1]) <= visits_of(needs)
    file.screens.push(index)
    total_waste += i128(need.visits) * (original.area_at(file.width) - original.area_at(need.width))
    visits += need.visits
  }

  Plan {
    versions,
    original: full_size,
    total_waste,
    expected_waste: per_visit(total_waste, visits),
  }
}

// Works out what the shared widths mean for one use.
pub fn deliver_to(original: Dimensions, use: Use, needs: [Need], widths: [Pixels]) -> UsePlan {
  proved require needs == needs_in(original, use) and visits_of(needs) <= Int.max_value()
  proved require rise_below(widths, original.width)

  claim is_plan_of(result.plan, original, use, widths)

  proof needs_keep_the_visits(original, use)
  UsePlan {
    plan: deliver(original, needs, widths),
    sizes: sizes_text(use.layout, use.widening(original)),
  }
}

fn version_of(original: Dimensions, width: Pixels) -> Version {
  require width <= original.width

  Version { width, height: original.height_at(width), screens: [] }
}

// It rounds up, so that only a plan that wastes nothing reports 0.
fn per_visit(total: i128, visits: i128) -> Int {
  proved require 0 <= visits <= Int.max_value() and 0 <= total <= visits * max_area

  if visits == 0 { 0 } else { Int((total + visits - 1) / visits) }
}
