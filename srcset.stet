// Chooses which widths of each picture to generate, so that visitors waste the fewest pixels.

part proofs/joining

import ./choice { choose_widths }
import ./delivery { Plan, SharedPlan, deliver, deliver_to }
import ./layout { Pixels, Screen }
import ./picture { Dimensions, Need, Picture }
import ./required { RequiredWidth, different_widths, required_versions }
import ./terms/needs {
  all_fetches, all_visits, can_meet, given_visits, needs_in, needs_keep_the_visits, needs_of,
  use_fetches, visits_of,
}
import ./terms/plans { audience, average, is_plan_of, waste, whole_waste }
import ./terms/widths { include_below, rise_below, wins_a_tie }
import ./usage { Use }
import ./visits { total_visits, visits_fit }

// Chooses up to `max_versions` widths of a picture, with which the visits in the tally waste the
// fewest pixels. The original is always published too, and doesn't count as a version.
export fn plan(picture: Picture, screens: [Screen], max_versions: u32) -> Plan {
  require total_visits(screens) <= Int.max_value(), "the visits have to add up to less than 2^63"

  spec chosen = result.widths()
  spec original = picture.dimensions()
  spec needs = needs_of(picture, screens)

  claim never panics except ["deep recursion"]
  claim terminates

  // The limit is kept, and nothing is enlarged.
  claim result.versions.size <= max_versions and rise_below(chosen, picture.width)
  claim every version in result.versions {
    version.height == original.height_at(version.width) and version.height <= picture.height
  }

  claim result.original.width == picture.width and result.original.height == picture.height

  // Each screen gets the smallest version that's wide enough, or else the original.
  claim every version in result.versions {
    version.screens == audience(original, needs, chosen, version.width)
  }

  claim result.original.screens == audience(original, needs, chosen, picture.width)

  // The waste that's reported is that of these versions.
  claim result.total_waste == waste(original, needs, chosen) and result.total_waste >= 0
  claim result.expected_waste == average(result.total_waste, all_visits(screens))

  // No other widths within the limit waste less.
  claim every other: [Pixels] {
    if other.size <= max_versions and rise_below(other, picture.width) {
      result.total_waste <= waste(original, needs, other)
    }
  }

  // No version is needless, and in a tie, the narrowest widths win.
  claim every other: [Pixels] {
    if rise_below(other, picture.width) and wins_a_tie(other, chosen) {
      result.total_waste < waste(original, needs, other)
    }
  }

  row_needs = picture.needs(screens)
  widths = choose_widths(picture.dimensions(), row_needs, max_versions, [])
  deliver(picture.dimensions(), row_needs, widths)
}

// Chooses up to `max_versions` widths of a picture for all the places where it appears, with which
// their visits together waste the fewest pixels. A higher limit never raises the whole picture's
// waste, though one use's share of it may rise.
export fn plan_uses(original: Dimensions, uses: [Use], max_versions: u32) -> SharedPlan {
  require visits_fit(uses), "the visits have to add up to less than 2^63"

  spec chosen = result.widths()

  claim never panics except ["deep recursion"]
  claim terminates

  // The limit is kept, and nothing is enlarged.
  claim result.versions.size <= max_versions and rise_below(chosen, original.width)
  claim every version in result.versions {
    version.height == original.height_at(version.width) and version.height <= original.height
  }

  // In each use, a screen gets the smallest version that's wide enough, or else the original.
  claim result.uses.size == uses.size
  claim every at, use in uses { is_plan_of(result.uses[at].plan, original, use, chosen) }

  // The waste that's reported is that of these versions.
  claim result.total_waste == whole_waste(original, uses, chosen) and result.total_waste >= 0
  claim result.expected_waste == average(result.total_waste, all_fetches(uses))

  // No other widths within the limit waste less, over all the uses together.
  claim every other: [Pixels] {
    if other.size <= max_versions and rise_below(other, original.width) {
      result.total_waste <= whole_waste(original, uses, other)
    }
  }

  // No version is needless, and in a tie, the narrowest widths win.
  claim every other: [Pixels] {
    if rise_below(other, original.width) and wins_a_tie(other, chosen) {
      result.total_waste < whole_waste(original, uses, other)
    }
  }

  plan_uses_requiring(original, uses, max_versions, [])
}

// The same as `plan_uses`, but each required width is one of the versions, and the others are
// chosen around them. The list may be in any order, and may have repeats. A width at or above the
// original's gets no version and uses none of the limit, since the original stands in for it.
export fn plan_uses_requiring(
  original: Dimensions,
  uses: [Use],
  max_versions: u32,
  required: [RequiredWidth],
) -> SharedPlan {
  require visits_fit(uses), "the visits have to add up to less than 2^63"
  require different_widths(required).size <= max_versions,
    "there are more different required widths than the limit on versions"

  spec chosen = result.widths()

  claim never panics except ["deep recursion"]
  claim terminates

  // The limit is kept, and nothing is enlarged.
  claim result.versions.size <= max_versions and rise_below(chosen, original.width)
  claim every version in result.versions {
    version.height == original.height_at(version.width) and version.height <= original.height
  }

  // Each required width below the original's is a version.
  claim include_below(chosen, required, original.width)

  // In each use, a screen gets the smallest version that's wide enough, or else the original.
  claim result.uses.size == uses.size
  claim every at, use in uses { is_plan_of(result.uses[at].plan, original, use, chosen) }

  // The waste that's reported is that of these versions.
  claim result.total_waste == whole_waste(original, uses, chosen) and result.total_waste >= 0
  claim result.expected_waste == average(result.total_waste, all_fetches(uses))

  // No other widths that have those, and are within the limit, waste less over all the uses.
  claim every other: [Pixels] {
    if other.size <= max_versions
        and rise_below(other, original.width)
        and include_below(other, required, original.width) {
      result.total_waste <= whole_waste(original, uses, other)
    }
  }

  // No other version is needless, and in a tie, the narrowest widths win.
  claim every other: [Pixels] {
    if rise_below(other, original.width)
        and include_below(other, required, original.width)
        and wins_a_tie(other, chosen) {
      result.total_waste < whole_waste(original, uses, other)
    }
  }

  by_use = uses.map(use => use.needs(original))
  joined = by_use.flat_map(each => each)
  proof joining_keeps_the_visits(original, uses, by_use)
  prove every other: [Pixels] {
    waste(original, joined, other) == whole_waste(original, uses, other)
  } by {
    joining_keeps_the_waste(original, uses, by_use, other)
  }

  widths =
    choose_widths(original, joined, max_versions, required_versions(required, original.width))
  whole = deliver(original, joined, widths)
  versions = whole.versions.map(each => Dimensions { width: each.width, height: each.height })
  prove versions.map(version => version.width) == widths

  SharedPlan {
    versions,
    total_waste: whole.total_waste,
    expected_waste: whole.expected_waste,
    uses: List.filled_by(uses.size, at => deliver_to(original, uses[at], by_use[at], widths)),
  }
}
