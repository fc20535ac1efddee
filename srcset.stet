// Chooses which widths of each picture to generate, so that visitors waste the fewest pixels.

part proofs/joining, proofs/requiring, proofs/waste

import ./candidates { Candidate }
import ./delivery { Plan, SharedPlan, UsePlan, deliver }
import ./layout { Pixels, Screen }
import ./picture { Dimensions, Need, Picture, max_area }
import ./required { RequiredWidth, different_widths, required_versions }
import ./search { best_widths }
import ./shortlist { find_candidates, widest_below }
import ./sizes { sizes_text }
import ./terms/downloads {
  always_grow, are_allowed, are_candidates, are_in_order, between, download_with, download_within,
  is_widest_below, lead_up_to, never_shrink, point_to, reached, skip_none_within, sum_up, widest,
}
import ./terms/needs {
  all_fetches, all_visits, can_meet, given_visits, needs_in, needs_of, use_fetches, visits_of,
  visits_within,
}
import ./terms/plans { area, area_grows, audience, average, is_plan_of, waste, whole_waste }
import ./terms/widths { include, include_below, is_narrower, rise_below, served }
import ./usage { Use }

// Chooses up to `max_versions` widths of a picture, with which the visits in the tally waste the
// fewest pixels. The original is always published too, and doesn't count as a version.
export fn plan(picture: Picture, screens: [Screen], max_versions: u32) -> Plan {
  require total_visits(screens) <= Int.max_value(), "the visits have to add up to less than 2^63"

  spec widths = result.widths()
  spec size = picture.dimensions()
  spec rows = needs_of(picture, screens)

  claim never panics except ["deep recursion"]
  claim terminates

  // The limit is kept, and nothing is enlarged.
  claim result.versions.size <= max_versions and rise_below(widths, picture.width)
  claim every version in result.versions {
    version.height == size.height_at(version.width) and version.height <= picture.height
  }

  claim result.original.width == picture.width and result.original.height == picture.height

  // Each screen gets the smallest version that's wide enough, or else the original.
  claim every version in result.versions {
    version.screens == audience(size, rows, widths, version.width)
  }

  claim result.original.screens == audience(size, rows, widths, picture.width)

  // The waste that's reported is that of these versions.
  claim result.total_waste == waste(size, rows, widths) and result.total_waste >= 0
  claim result.expected_waste == average(result.total_waste, all_visits(screens))

  // No other widths within the limit waste less.
  claim every other: [Pixels] {
    if other.size <= max_versions and rise_below(other, picture.width) {
      result.total_waste <= waste(size, rows, other)
    }
  }

  // No version is needless, since any fewer widths waste more.
  claim every other: [Pixels] {
    if other.size < widths.size and rise_below(other, picture.width) {
      result.total_waste < waste(size, rows, other)
    }
  }

  // In a tie, the narrowest widths win.
  claim every other: [Pixels] {
    if other.size == widths.size
        and rise_below(other, picture.width)
        and is_narrower(other, widths) {
      result.total_waste < waste(size, rows, other)
    }
  }

  original = picture.dimensions()
  needs = picture.needs(screens)
  deliver(original, needs, choose_widths(original, needs, max_versions, []))
}

// Returns the widths that waste the least, of those that have the required ones.
fn choose_widths(
  original: Dimensions,
  needs: [Need],
  limit: u32,
  required: [Pixels],
) -> List<Pixels> {
  proved require visits_of(needs) <= Int.max_value() and can_meet(original, needs)
  proved require required.size <= limit and rise_below(required, original.width)

  claim result.size <= limit and rise_below(result, original.width) and include(result, required)
  claim every other: [Pixels] {
    if other.size <= limit and rise_below(other, original.width) and include(other, required) {
      waste(original, needs, result) <= waste(original, needs, other)
    }
  }

  claim every other: [Pixels] {
    if rise_below(other, original.width)
        and include(other, required)
        and (other.size < result.size
          or (other.size == result.size and is_narrower(other, result))) {
      waste(original, needs, result) < waste(original, needs, other)
    }
  }

  full_size = Candidate {
    width: original.width,
    area: original.area_at(original.width),
    visits: Int(needs.sum(need => need.visits)),
    required_below: widest_below(required, original.width),
  }

  candidates = find_candidates(original, needs, required)
  prove every candidate in candidates { candidate.area < full_size.area } by {
    area_grows(original, candidate.width, original.width)
  }

  proof marks_lead_up(candidates, full_size, required)
  proof including_is_allowed(candidates, full_size, required, required)
  prove every other: [Pixels] {
    if rise_below(other, original.width) and include(other, required) {
      are_allowed(candidates, full_size, other)
    }
  } by {
    including_is_allowed(candidates, full_size, required, other)
  }

  chosen = best_widths(candidates, full_size, limit)
  proof skipping_none_includes(candidates, full_size, required, chosen)
  prove every other: [Pixels] {
    if rise_below(other, original.width) {
      download_with(candidates, full_size, other) - download_with(candidates, full_size, chosen)
        <= waste(original, needs, other) - waste(original, needs, chosen)
    }
  } by {
    download_gives_waste(original, needs, candidates, full_size, chosen)
    if rise_below(other, original.width) {
      download_gives_waste(original, needs, candidates, full_size, other)
    }
  }

  chosen
}

// Chooses up to `max_versions` widths of a picture for all the places where it appears, with which
// their visits together waste the fewest pixels. A higher limit never raises the whole picture's
// waste, though one use's share of it may rise.
export fn plan_uses(original: Dimensions, uses: [Use], max_versions: u32) -> SharedPlan {
  require visits_fit(uses), "the visits have to add up to less than 2^63"

  spec chosen = result.widths()

  claim never panics except ["deep recursion"]
  claim terminates

  // The limit is kept, and nothing is enlarged.
  claim result.versions.size <= max_versions and rise_below(chosen, original.width)
  claim every version in result.versions {
    version.height == original.height_at(version.width) and version.height <= original.height
  }

  // In each use, a screen gets the smallest version that's wide enough, or else the original.
  claim result.uses.size == uses.size
  claim every at, use in uses { is_plan_of(result.uses[at].plan, original, use, chosen) }

  // The waste that's reported is that of these versions.
  claim result.total_waste == whole_waste(original, uses, chosen) and result.total_waste >= 0
  claim result.expected_waste == average(result.total_waste, all_fetches(uses))

  // No other widths within the limit waste less, over all the uses together.
  claim every other: [Pixels] {
    if other.size <= max_versions and rise_below(other, original.width) {
      result.total_waste <= whole_waste(original, uses, other)
    }
  }

  // No version is needless, and in a tie, the narrowest widths win.
  claim every other: [Pixels] {
    if rise_below(other, original.width)
        and (other.size < chosen.size
          or (other.size == chosen.size and is_narrower(other, chosen))) {
      result.total_waste < whole_waste(original, uses, other)
    }
  }

  plan_uses_requiring(original, uses, max_versions, [])
}

// The same as `plan_uses`, but each required width is one of the versions, and the others are
// chosen around them. The list may be in any order, and may have repeats. A width at or above the
// original's gets no version and uses none of the limit, since the original stands in for it.
export fn plan_uses_requiring(
  original: Dimensions,
  uses: [Use],
  max_versions: u32,
  required: [RequiredWidth],
) -> SharedPlan {
  require visits_fit(uses), "the visits have to add up to less than 2^63"
  require different_widths(required).size <= max_versions,
    "there are more different required widths than the limit on versions"

  spec chosen = result.widths()

  claim never panics except ["deep recursion"]
  claim terminates

  // The limit is kept, and nothing is enlarged.
  claim result.versions.size <= max_versions and rise_below(chosen, original.width)
  claim every version in result.versions {
    version.height == original.height_at(version.width) and version.height <= original.height
  }

  // Each required width below the original's is a version.
  claim include_below(chosen, required, original.width)

  // In each use, a screen gets the smallest version that's wide enough, or else the original.
  claim result.uses.size == uses.size
  claim every at, use in uses { is_plan_of(result.uses[at].plan, original, use, chosen) }

  // The waste that's reported is that of these versions.
  claim result.total_waste == whole_waste(original, uses, chosen) and result.total_waste >= 0
  claim result.expected_waste == average(result.total_waste, all_fetches(uses))

  // No other widths that have those, and are within the limit, waste less over all the uses.
  claim every other: [Pixels] {
    if other.size <= max_versions
        and rise_below(other, original.width)
        and include_below(other, required, original.width) {
      result.total_waste <= whole_waste(original, uses, other)
    }
  }

  // No other version is needless, and in a tie, the narrowest widths win.
  claim every other: [Pixels] {
    if rise_below(other, original.width)
        and include_below(other, required, original.width)
        and (other.size < chosen.size
          or (other.size == chosen.size and is_narrower(other, chosen))) {
      result.total_waste < whole_waste(original, uses, other)
    }
  }

  tallies = uses.map(use => use.needs(original))
  joined = tallies.flat_map(tally => tally)
  proof joining_keeps_the_visits(original, uses, tallies)
  prove every other: [Pixels] {
    waste(original, joined, other) == whole_waste(original, uses, other)
  } by {
    joining_keeps_the_waste(original, uses, tallies, other)
  }

  widths =
    choose_widths(original, joined, max_versions, required_versions(required, original.width))
  whole = deliver(original, joined, widths)
  versions = whole.versions.map(each => Dimensions { width: each.width, height: each.height })
  prove versions.map(version => version.width) == widths

  SharedPlan {
    versions,
    total_waste: whole.total_waste,
    expected_waste: whole.expected_waste,
    uses: List.filled_by(uses.size, at => deliver_to(original, uses[at], tallies[at], widths)),
  }
}

// Works out what the shared widths mean for one use.
fn deliver_to(original: Dimensions, use: Use, needs: [Need], widths: [Pixels]) -> UsePlan {
  proved require needs == needs_in(original, use) and visits_of(needs) <= Int.max_value()
  proved require rise_below(widths, original.width)

  claim is_plan_of(result.plan, original, use, widths)

  proof needs_keep_the_visits(original, use)
  UsePlan {
    plan: deliver(original, needs, widths),
    sizes: sizes_text(use.layout, use.widening(original)),
  }
}

pub fn visits_fit(uses: [Use]) -> Bool {
  claim result == (given_visits(uses) <= Int.max_value())

  var total: i128 = 0
  for at, use in uses {
    invariant total == given_visits(uses[..at]) and 0 <= total <= Int.max_value()

    total += total_visits(use.screens)
    if total > Int.max_value() { return false }
  }

  true
}

fn total_visits(screens: [Screen]) -> i128 {
  claim result == all_visits(screens)

  var total: i128 = 0
  for screen in screens { total += screen.visits }
  total
}
