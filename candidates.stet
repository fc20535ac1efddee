// Boils the needs down to the widths that are worth generating.
//
// A version only has to be as wide as the widest need that it serves, so the best widths are always
// among those that some visitor needs exactly, and those that the site requires.

import ./downloads { are_candidates, last_within }
import ./layout { Pixels }
import ./picture { Dimensions, Need }
import ./terms/needs { can_meet, visits_of, visits_within }
import ./terms/plans { area, area_grows }
import ./terms/widths { rise_below }

pub type Count = Int where it >= 0

// A width that a file might have.
pub data Candidate {
  width: u32,
  area: Count,
  visits: Count,            // All the visits that it's wide enough for.
  required_below: u32 = 0,  // The widest required width that's narrower than it, or 0 if none is.
}

// Whether `narrower` can be the file just below `wider`, with no required width left out between.
pub fn may_adjoin(narrower: Candidate, wider: Candidate) -> Bool {
  narrower.width >= wider.required_below
}

// Whether the candidates begin with width 0, and then rise without reaching `top`.
pub spec fn are_in_order(candidates: [Candidate], top: Int) -> Bool {
  candidates.size >= 1 and candidates[0].width == 0 and every j in 0..candidates.size {
    candidates[j].width < top and every i in 0..j { candidates[i].width < candidates[j].width }
  }
}

// Whether each candidate has at least the pixels and the visits of those before it.
pub spec fn never_shrink(candidates: [Candidate]) -> Bool {
  every j in 0..candidates.size {
    every i in 0..j {
      candidates[i].area <= candidates[j].area and candidates[i].visits <= candidates[j].visits
    }
  }
}

// Whether two candidates that may adjoin still may when either is moved toward the other.
pub spec fn nearer_may_adjoin(candidates: [Candidate]) -> Bool {
  every j in 0..candidates.size {
    may_adjoin(candidates[j], candidates[j]) and every i in 0..j {
      candidates[i].width <= candidates[j].width
        and candidates[i].required_below <= candidates[j].required_below
    }
  }
}

// Whether each candidate has more pixels than the one before it, and more visits too unless it's
// required.
pub spec fn always_grow(candidates: [Candidate], required: [Pixels]) -> Bool {
  every i in 1..candidates.size {
    candidates[i - 1].area < candidates[i].area
      and (candidates[i - 1].visits < candidates[i].visits
        or any width in required { width == candidates[i].width })
  }
}

// Whether `found` is the widest of the widths that are below `top`, or 0 if none is.
pub spec fn is_widest_below(found: Int, widths: [Pixels], top: Int) -> Bool {
  (found == 0 or (found < top and any width in widths { width == found }))
    and every width in widths { width <= found or width >= top }
}

// Whether each candidate names the required width that's just below it.
pub spec fn point_to(candidates: [Candidate], required: [Pixels]) -> Bool {
  every each in candidates { is_widest_below(each.required_below, required, each.width) }
}

// Whether the candidates say how many visits each width below the original's is wide enough for.
pub spec fn sum_up(candidates: [Candidate], original: Dimensions, needs: [Need]) -> Bool {
  are_in_order(candidates, original.width)
    and never_shrink(candidates)
    and (every candidate in candidates { candidate.area == area(original, candidate.width) })
    and every width in 0..Int(original.width) {
      candidates[last_within(candidates, width)].visits == visits_within(needs, width)
    }
}

// Returns each width below the original's that's required or that some visit needs, in ascending
// order. Before them comes an entry of width 0, which stands for having chosen nothing yet.
pub fn find_candidates(original: Dimensions, needs: [Need], required: [Pixels]) -> List<Candidate> {
  proved require visits_of(needs) <= Int.max_value() and rise_below(required, original.width)
  proved require can_meet(original, needs)

  claim sum_up(result, original, needs) and always_grow(result, required)
  claim point_to(result, required) and are_candidates(result, required)
  claim every candidate in result { candidate.visits <= visits_of(needs) }

  var sorted = needs + required.map(width => Need { width, visits: 0 })
  prove visits_of(sorted) == visits_of(needs)

  prove every i, width in required { sorted[needs.size + i].width == width }
  sorted.sort_by_int(need => need.width)
  prove every width in required {
    any need in sorted { need.width == width }
  }

  prove every width in 0..Int(original.width) {
    visits_within(sorted, width) == visits_within(needs, width)
  }

  var candidates: List<Candidate> = [Candidate { width: 0, area: 0, visits: 0 }]
  for at, need in sorted {
    invariant are_in_order(candidates, original.width) and never_shrink(candidates)
    invariant every candidate in candidates { candidate.area == area(original, candidate.width) }
    invariant candidates[candidates.size - 1].visits <= visits_of(sorted[..at])
    invariant every width in 0..Int(original.width) {
      candidates[last_within(candidates, width)].visits == visits_within(sorted[..at], width)
    }

    invariant every i in at..sorted.size {
      candidates[candidates.size - 1].width <= sorted[i].width
    }

    invariant always_grow(candidates, required) and point_to(candidates, required)
    invariant every i in 0..at {
      if required.has(sorted[i].width) {
        any candidate in candidates { candidate.width == sorted[i].width }
      }
    }

    if need.width == original.width { continue }
    if need.visits == 0 and not is_among(required, need.width) { continue }

    last = candidates[candidates.size - 1]
    proof area_grows(original, last.width, need.width)
    if last.width == need.width {
      candidates[candidates.size - 1].visits += Int(need.visits)
      continue
    }

    candidates.push(Candidate {
      width: need.width,
      area: original.area_at(need.width),
      visits: last.visits + Int(need.visits),
      required_below: widest_below(required, need.width),
    })
  }

  candidates
}

// Returns the last of some ascending widths that's below `top`, or 0 if none is.
pub fn widest_below(widths: [Pixels], top: Pixels) -> u32 {
  proved require rise_below(widths, 1 << 31)

  claim is_widest_below(result, widths, top)

  count = widths.partition_point(width => width < top)
  if count == 0 { 0 } else { widths[count - 1] }
}

// Whether some ascending widths have this one.
fn is_among(widths: [Pixels], wanted: Pixels) -> Bool {
  proved require rise_below(widths, 1 << 31)

  claim result == widths.has(wanted)

  widths.get(widths.partition_point(width => width < wanted)) == wanted
}
