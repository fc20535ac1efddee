// Boils a tally down to the widths that are worth generating.
//
// A version only has to be as wide as the widest need that it serves, so the best widths are always
// among those that some visitor needs exactly, and those that the site requires.

import ./downloads { are_candidates, last_within }
import ./layout { Pixels, Screen }
import ./picture { Picture }
import ./rules { all_visits, area, rise_below, visits_within }

pub type Count = Int where it >= 0

// A width that a file might have.
pub data Candidate {
  width: u32,
  area: Count,
  visits: Count,            // All the visits that it's wide enough for.
  required_below: u32 = 0,  // The widest required width that's narrower than it, or 0 if none is.
}

// Whether `narrower` can be the file just below `wider`, with no required width left out between.
pub fn may_adjoin(narrower: Candidate, wider: Candidate) -> Bool {
  narrower.width >= wider.required_below
}

// So many visits need exactly this width.
data Need { width: Pixels, visits: u64 }

// Whether the candidates begin with width 0, and then rise without reaching `top`.
pub spec fn are_in_order(candidates: [Candidate], top: Int) -> Bool {
  candidates.size >= 1 and candidates[0].width == 0 and every j in 0..candidates.size {
    candidates[j].width < top and every i in 0..j { candidates[i].width < candidates[j].width }
  }
}

// Whether each candidate has at least the pixels and the visits of those before it.
pub spec fn never_shrink(candidates: [Candidate]) -> Bool {
  every j in 0..candidates.size {
    every i in 0..j {
      candidates[i].area <= candidates[j].area and candidates[i].visits <= candidates[j].visits
    }
  }
}

// Whether two candidates that may adjoin still may when either is moved toward the other.
pub spec fn nearer_may_adjoin(candidates: [Candidate]) -> Bool {
  every j in 0..candidates.size {
    may_adjoin(candidates[j], candidates[j]) and every i in 0..j {
      candidates[i].width <= candidates[j].width
        and candidates[i].required_below <= candidates[j].required_below
    }
  }
}

// Whether each candidate has more pixels than the one before it, and more visits too unless it's
// required.
pub spec fn always_grow(candidates: [Candidate], required: [Pixels]) -> Bool {
  every i in 1..candidates.size {
    candidates[i - 1].area < candidates[i].area
      and (candidates[i - 1].visits < candidates[i].visits
        or any width in required { width == candidates[i].width })
  }
}

// Whether `found` is the widest of the widths that are below `top`, or 0 if none is.
pub spec fn is_widest_below(found: Int, widths: [Pixels], top: Int) -> Bool {
  (found == 0 or (found < top and any width in widths { width == found }))
    and every width in widths { width <= found or width >= top }
}

// Whether each candidate names the required width that's just below it.
pub spec fn point_to(candidates: [Candidate], required: [Pixels]) -> Bool {
  every each in candidates { is_widest_below(each.required_below, required, each.width) }
}

// Whether the candidates say how many visits each width below the original's is wide enough for.
pub spec fn sum_up(candidates: [Candidate], picture: Picture, screens: [Screen]) -> Bool {
  are_in_order(candidates, picture.width)
    and never_shrink(candidates)
    and (every candidate in candidates { candidate.area == area(picture, candidate.width) })
    and every width in 0..Int(picture.width) {
      candidates[last_within(candidates, width)].visits == visits_within(picture, screens, width)
    }
}

spec fn needs_within(needs: [Need], width: Int) -> Int {
  needs.sum(need => if need.width <= width { Int(need.visits) } else { 0 })
}

// Returns each width below the original's that's required or that some visit needs, in ascending
// order. Before them comes an entry of width 0, which stands for having chosen nothing yet.
pub fn find_candidates(picture: Picture, screens: [Screen], required: [Pixels]) -> List<Candidate> {
  proved require all_visits(screens) <= Int.max_value() and rise_below(required, picture.width)

  claim sum_up(result, picture, screens) and always_grow(result, required)
  claim point_to(result, required) and are_candidates(result, required)
  claim every candidate in result { candidate.visits <= all_visits(screens) }

  var needs =
    screens.map(screen => Need { width: picture.needed_width(screen), visits: screen.visits })
  needs.append(required.map(width => Need { width, visits: 0 }))
  prove needs.sum(need => need.visits) == all_visits(screens)

  prove every i, width in required { needs[screens.size + i].width == width }
  needs.sort_by_int(need => need.width)
  prove every width in required {
    any need in needs { need.width == width }
  }

  prove every width in 0..Int(picture.width) {
    needs_within(needs, width) == visits_within(picture, screens, width)
  }

  var candidates: List<Candidate> = [Candidate { width: 0, area: 0, visits: 0 }]
  for at, need in needs {
    invariant are_in_order(candidates, picture.width) and never_shrink(candidates)
    invariant every candidate in candidates { candidate.area == area(picture, candidate.width) }
    invariant candidates[candidates.size - 1].visits <= needs[..at].sum(each => each.visits)
    invariant every width in 0..Int(picture.width) {
      candidates[last_within(candidates, width)].visits == needs_within(needs[..at], width)
    }

    invariant every i in at..needs.size { candidates[candidates.size - 1].width <= needs[i].width }
    invariant always_grow(candidates, required) and point_to(candidates, required)
    invariant every i in 0..at {
      if required.has(needs[i].width) {
        any candidate in candidates { candidate.width == needs[i].width }
      }
    }

    if need.width == picture.width { continue }
    if need.visits == 0 and not is_among(required, need.width) { continue }

    last = candidates[candidates.size - 1]
    proof rules.area_grows(picture, last.width, need.width)
    if last.width == need.width {
      candidates[candidates.size - 1].visits += Int(need.visits)
      continue
    }

    candidates.push(Candidate {
      width: need.width,
      area: picture.area_at(need.width),
      visits: last.visits + Int(need.visits),
      required_below: widest_below(required, need.width),
    })
  }

  candidates
}

// Returns the last of some ascending widths that's below `top`, or 0 if none is.
pub fn widest_below(widths: [Pixels], top: Pixels) -> u32 {
  proved require rise_below(widths, 1 << 31)

  claim is_widest_below(result, widths, top)

  count = widths.partition_point(width => width < top)
  if count == 0 { 0 } else { widths[count - 1] }
}

// Whether some ascending widths have this one.
fn is_among(widths: [Pixels], wanted: Pixels) -> Bool {
  proved require rise_below(widths, 1 << 31)

  claim result == widths.has(wanted)

  widths.get(widths.partition_point(width => width < wanted)) == wanted
}
