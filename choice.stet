// Chooses the widths that waste the least, by finding the candidates and then searching them. The
// proof steps show that the search's smallest download is the needs' least waste.

part proofs/requiring, proofs/waste

import ./candidates { Candidate }
import ./layout { Pixels }
import ./picture { Dimensions, Need, max_area }
import ./search { best_widths }
import ./shortlist { find_candidates, widest_below }
import ./terms/downloads {
  always_grow, are_allowed, are_candidates, are_in_order, between, download_with, download_within,
  is_widest_below, lead_up_to, never_shrink, point_to, reached, skip_none_within, sum_up, widest,
}
import ./terms/needs { can_meet, visits_of, visits_within }
import ./terms/plans { area, area_grows, waste }
import ./terms/widths { include, rise_below, served, wins_a_tie }

// Returns the widths that waste the least, of those that have the required ones.
pub fn choose_widths(
  original: Dimensions,
  needs: [Need],
  limit: u32,
  required: [Pixels],
) -> List<Pixels> {
  proved require visits_of(needs) <= Int.max_value() and can_meet(original, needs)
  proved require required.size <= limit and rise_below(required, original.width)

  claim result.size <= limit and rise_below(result, original.width) and include(result, required)
  claim every other: [Pixels] {
    if other.size <= limit and rise_below(other, original.width) and include(other, required) {
      waste(original, needs, result) <= waste(original, needs, other)
    }
  }

  claim every other: [Pixels] {
    if rise_below(other, original.width)
        and include(other, required)
        and wins_a_tie(other, result) {
      waste(original, needs, result) < waste(original, needs, other)
    }
  }

  full_size = Candidate {
    width: original.width,
    area: original.area_at(original.width),
    visits: Int(needs.sum(need => need.visits)),
    required_below: widest_below(required, original.width),
  }

  candidates = find_candidates(original, needs, required)
  prove every candidate in candidates { candidate.area < full_size.area } by {
    area_grows(original, candidate.width, original.width)
  }

  proof marks_lead_up(candidates, full_size, required)
  proof including_is_allowed(candidates, full_size, required, required)
  prove every other: [Pixels] {
    if rise_below(other, original.width) and include(other, required) {
      are_allowed(candidates, full_size, other)
    }
  } by {
    including_is_allowed(candidates, full_size, required, other)
  }

  chosen = best_widths(candidates, full_size, limit)
  proof skipping_none_includes(candidates, full_size, required, chosen)
  prove every other: [Pixels] {
    if rise_below(other, original.width) {
      download_with(candidates, full_size, other) - download_with(candidates, full_size, chosen)
        <= waste(original, needs, other) - waste(original, needs, chosen)
    }
  } by {
    download_gives_waste(original, needs, candidates, full_size, chosen)
    if rise_below(other, original.width) {
      download_gives_waste(original, needs, candidates, full_size, other)
    }
  }

  chosen
}
