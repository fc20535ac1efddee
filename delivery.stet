// Works out which file each screen gets from a given set of widths, and what that wastes.

import ./layout { Pixels, Screen }
import ./picture { Dimensions, Picture }
import ./rules { all_visits, audience, rise_below, served, waste }

// No picture has more pixels than this, so the waste of 2^63 visits fits in an i128.
const max_area = 1 << 62

// One file of a picture.
pub data Version {
  width: Pixels,
  height: Pixels,
  screens: List<Size>,  // The positions in the tally of the screens that get it, in order.
}

// What to publish of one picture.
pub data Plan {
  // The files to generate, narrowest first. Each is narrower than the original.
  versions: List<Version>,

  // The original, which goes to the screens that no version is wide enough for.
  original: Version,

  // The pixels that are downloaded beyond what's needed, over all the visits in the tally.
  total_waste: i128,

  // The same for an average visit, rounded up to a whole pixel.
  expected_waste: Int,
}

// What to publish of a picture that appears in several places.
pub data SharedPlan {
  versions: List<Dimensions>,  // The files to generate, narrowest first.
  total_waste: i128,           // Over all the visits of all the uses.
  expected_waste: Int,         // The same for an average visit, rounded up to a whole pixel.
  uses: List<UsePlan>,         // One for each use, in the order given.
}

// What the shared versions mean for one use.
pub data UsePlan {
  // Every shared version and the original, with the rows of this use's tally that each serves. Its
  // waste is this use's share of the total, and that share's average over this use's own visits.
  plan: Plan,

  // The text for its `sizes` attribute.
  sizes: Text,
}

pub spec fn Plan.widths(self) -> [Pixels] { @versions.map(version => version.width) }

pub spec fn SharedPlan.widths(self) -> [Pixels] { @versions.map(version => version.width) }

// Gives each screen its file.
pub fn deliver(picture: Picture, screens: [Screen], widths: [Pixels]) -> Plan {
  proved require rise_below(widths, picture.width) and all_visits(screens) <= Int.max_value()

  claim result.widths() == widths
  claim every version in result.versions { version.height == picture.height_at(version.width) }
  claim result.original.width == picture.width and result.original.height == picture.height
  claim every version in result.versions {
    version.screens == audience(picture, screens, widths, version.width)
  }

  claim result.original.screens == audience(picture, screens, widths, result.original.width)
  claim result.total_waste == waste(picture, screens, widths) and result.total_waste >= 0
  claim result.expected_waste == rules.expected_waste(picture, screens, widths)

  var versions = widths.map(width => version_of(picture, width))
  var original = version_of(picture, picture.width)
  var total_waste: i128 = 0, visits: i128 = 0
  for index, screen in screens {
    invariant total_waste == waste(picture, screens[..index], widths) and total_waste >= 0
    invariant visits == all_visits(screens[..index])
    invariant total_waste <= visits * max_area
    invariant versions.size == widths.size
    invariant original.width == picture.width and original.height == picture.height
    invariant original.screens == audience(picture, screens[..index], widths, original.width)
    invariant every i, version in versions {
      version.width == widths[i] and version.height == picture.height_at(version.width)
    }

    invariant every version in versions {
      version.screens == audience(picture, screens[..index], widths, version.width)
    }

    needed = picture.needed_width(screen)
    at = widths.partition_point(width => width < needed)
    edit file = if at < widths.size { versions[at] } else { original }
    prove file.width == served(widths, picture.width, needed)
    proof rules.area_grows(picture, needed, file.width)
    proof rules.area_grows(picture, file.width, picture.width)
    prove rules.area(picture, picture.width) <= max_area
    prove all_visits(screens[..index + 1]) <= all_visits(screens)
    file.screens.push(index)
    total_waste += i128(screen.visits) * (picture.area_at(file.width) - picture.area_at(needed))
    visits += screen.visits
  }

  Plan { versions, original, total_waste, expected_waste: per_visit(total_waste, visits) }
}

fn version_of(picture: Picture, width: Pixels) -> Version {
  require width <= picture.width

  Version { width, height: picture.height_at(width), screens: [] }
}

// It rounds up, so that only a plan that wastes nothing reports 0.
fn per_visit(total: i128, visits: i128) -> Int {
  proved require 0 <= visits <= Int.max_value() and 0 <= total <= visits * max_area

  if visits == 0 { 0 } else { Int((total + visits - 1) / visits) }
}
