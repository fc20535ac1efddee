// Boils the needs down to the widths that are worth generating.
//
// A version only has to be as wide as the widest need that it serves, so the best widths are always
// among those that some visitor needs exactly, and those that the site requires.

import ./candidates { Candidate }
import ./layout { Pixels }
import ./picture { Dimensions, Need }
import ./terms/downloads {
  always_grow, are_candidates, are_in_order, is_widest_below, last_within, never_shrink, point_to,
  sum_up,
}
import ./terms/needs { can_meet, visits_of, visits_within }
import ./terms/plans { area, area_grows }
import ./terms/widths { rise, rise_below }

// Returns each width below the original's that's required or that some visit needs, in ascending
// order. Before them comes an entry of width 0, which stands for having chosen nothing yet.
pub fn find_candidates(original: Dimensions, needs: [Need], required: [Pixels]) -> List<Candidate> {
  proved require visits_of(needs) <= Int.max_value() and rise_below(required, original.width)
  proved require can_meet(original, needs)

  spec widest_required = widest_below(required, original.width)
  claim sum_up(result, original, needs) and always_grow(result, widest_required)
  claim point_to(result, required) and are_candidates(result, required)
  claim every candidate in result { candidate.visits <= visits_of(needs) }

  var sorted = needs + required.map(width => Need { width, visits: 0 })
  prove visits_of(sorted) == visits_of(needs)

  prove every i, width in required { sorted[needs.size + i].width == width }
  sorted.sort_by_int(need => need.width)
  prove every width in required {
    any need in sorted { need.width == width }
  }

  prove every width in 0..Int(original.width) {
    visits_within(sorted, width) == visits_within(needs, width)
  }

  var candidates: List<Candidate> = [Candidate { width: 0, area: 0, visits: 0 }]
  for at, need in sorted {
    invariant are_in_order(candidates, original.width) and never_shrink(candidates)
    invariant every candidate in candidates { candidate.area == area(original, candidate.width) }
    invariant candidates[candidates.size - 1].visits <= visits_of(sorted[..at])
    invariant every width in 0..Int(original.width) {
      candidates[last_within(candidates, width)].visits == visits_within(sorted[..at], width)
    }

    invariant every i in at..sorted.size {
      candidates[candidates.size - 1].width <= sorted[i].width
    }

    invariant always_grow(candidates, widest_required) and point_to(candidates, required)
    invariant candidates.size == 1
      or candidates[candidates.size - 2].visits < candidates[candidates.size - 1].visits
      or any width in required { width == candidates[candidates.size - 1].width }
    invariant every i in 0..at {
      if required.has(sorted[i].width) {
        any candidate in candidates { candidate.width == sorted[i].width }
      }
    }

    if need.width == original.width { continue }
    if need.visits == 0 and not is_among(required, need.width) { continue }

    last = candidates[candidates.size - 1]
    proof area_grows(original, last.width, need.width)
    if last.width == need.width {
      candidates[candidates.size - 1].visits += Int(need.visits)
      continue
    }

    candidates.push(Candidate {
      width: need.width,
      area: original.area_at(need.width),
      visits: last.visits + Int(need.visits),
      required_below: widest_below(required, need.width),
    })
  }

  candidates
}

// Returns the last of some ascending widths that's below `top`, or 0 if none is.
pub fn widest_below(widths: [Pixels], top: Pixels) -> u32 {
  proved require rise(widths)

  claim is_widest_below(result, widths, top)

  count = widths.partition_point(width => width < top)
  if count == 0 { 0 } else { widths[count - 1] }
}

// Whether some ascending widths have this one.
fn is_among(widths: [Pixels], wanted: Pixels) -> Bool {
  proved require rise(widths)

  claim result == widths.has(wanted)

  widths.get(widths.partition_point(width => width < wanted)) == wanted
}
