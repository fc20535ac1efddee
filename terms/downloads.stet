// The search's terms: what a list of candidates has to be like, and then what some widths make
// visitors download, going only by the candidates.

import ./needs { visits_within }
import ./plans { area }
import ./widths { rise_below }
import ../candidates { Candidate, may_adjoin }
import ../layout { Pixels }
import ../picture { Dimensions, Need, max_area }

// Whether the candidates begin with width 0, and then rise without reaching `top`.
pub spec fn are_in_order(candidates: [Candidate], top: Int) -> Bool {
  candidates.size >= 1 and candidates[0].width == 0 and every j in 0..candidates.size {
    candidates[j].width < top and every i in 0..j { candidates[i].width < candidates[j].width }
  }
}

// Whether each candidate has at least the pixels and the visits of those before it.
pub spec fn never_shrink(candidates: [Candidate]) -> Bool {
  every j in 0..candidates.size {
    every i in 0..j {
      candidates[i].area <= candidates[j].area and candidates[i].visits <= candidates[j].visits
    }
  }
}

// Whether each candidate has more pixels than the one before it, and more visits too unless it's
// required. It's required if the next one names it, or for the last, if `widest_required` does.
pub spec fn always_grow(candidates: [Candidate], widest_required: u32) -> Bool {
  every i in 1..candidates.size {
    named = candidates.get(i + 1)?.required_below else widest_required
    candidates[i - 1].area < candidates[i].area
      and (candidates[i - 1].visits < candidates[i].visits or candidates[i - 1].width < named)
  }
}

// Whether two candidates that may adjoin still may when either is moved toward the other.
pub spec fn nearer_may_adjoin(candidates: [Candidate]) -> Bool {
  every j in 0..candidates.size {
    may_adjoin(candidates[j], candidates[j]) and every i in 0..j {
      candidates[i].width <= candidates[j].width
        and candidates[i].required_below <= candidates[j].required_below
    }
  }
}

// Whether `found` is the widest of the widths that are below `top`, or 0 if none is.
pub spec fn is_widest_below(found: Int, widths: [Pixels], top: Int) -> Bool {
  (found == 0 or (found < top and any width in widths { width == found }))
    and every width in widths { width <= found or width >= top }
}

// Whether each candidate names the required width that's just below it.
pub spec fn point_to(candidates: [Candidate], required: [Pixels]) -> Bool {
  every each in candidates { is_widest_below(each.required_below, required, each.width) }
}

// Whether the candidates say how many visits each width below the original's is wide enough for.
pub spec fn sum_up(candidates: [Candidate], original: Dimensions, needs: [Need]) -> Bool {
  are_in_order(candidates, original.width)
    and never_shrink(candidates)
    and (every candidate in candidates { candidate.area == area(original, candidate.width) })
    and every width in 0..Int(original.width) {
      candidates[last_within(candidates, width)].visits == visits_within(needs, width)
    }
}

// Whether the candidates rise from nothing toward the original.
pub spec fn lead_up_to(candidates: [Candidate], original: Candidate) -> Bool {
  are_in_order(candidates, original.width)
    and never_shrink(candidates)
    and nearer_may_adjoin(candidates)
    and always_grow(candidates, original.required_below)
    and (every i in 1..candidates.size { may_adjoin(candidates[i - 1], candidates[i]) })
    and may_adjoin(candidates[candidates.size - 1], original)
    and original.area <= max_area
    and every candidate in candidates {
      candidate.area < original.area
        and candidate.visits <= original.visits
        and candidate.required_below <= original.required_below
    }
}

// The position of the last candidate that's no wider than a width.
pub spec fn last_within(candidates: [Candidate], width: Int) -> Int {
  require candidates.size >= 1

  claim 0 <= result < candidates.size and (result == 0 or candidates[result].width <= width)
  claim every later in result + 1..candidates.size { candidates[later].width > width }

  last = candidates.size - 1
  if last == 0 or candidates[last].width <= width {
    last
  } else {
    last_within(candidates[..last], width)
  }
}

pub spec fn widest(widths: [Pixels]) -> Int {
  if widths.size == 0 { 0 } else { widths[widths.size - 1] }
}

// The position of the last candidate that the widths are wide enough for.
pub spec fn reached(candidates: [Candidate], widths: [Pixels]) -> Int {
  require candidates.size >= 1

  last_within(candidates, widest(widths))
}

// Whether each of the widths is that of a candidate.
pub spec fn are_candidates(candidates: [Candidate], widths: [Pixels]) -> Bool {
  require candidates.size >= 1

  every width in widths { candidates[last_within(candidates, width)].width == width }
}

// Whether the widths leave out no required width below the widest of them.
pub spec fn skip_none_within(candidates: [Candidate], widths: [Pixels]) -> Bool {
  require candidates.size >= 1

  if widths.size == 0 { return true }

  earlier = widths[..widths.size - 1]
  skip_none_within(candidates, earlier)
    and may_adjoin(
      candidates[reached(candidates, earlier)],
      candidates[reached(candidates, widths)],
    )
}

// Whether the widths rise toward the original's, and leave out no required width at all.
pub spec fn are_allowed(candidates: [Candidate], original: Candidate, widths: [Pixels]) -> Bool {
  require candidates.size >= 1

  rise_below(widths, original.width)
    and skip_none_within(candidates, widths)
    and may_adjoin(candidates[reached(candidates, widths)], original)
}

// What's downloaded of `wider` when `narrower` is the file just below it.
pub spec fn between(narrower: Candidate, wider: Candidate) -> Int {
  (wider.visits - narrower.visits) * wider.area
}

// What's downloaded of the versions, once each width is trimmed to a candidate's.
pub spec fn download_within(candidates: [Candidate], widths: [Pixels]) -> Int {
  require candidates.size >= 1

  if widths.size == 0 { return 0 }

  earlier = widths[..widths.size - 1]
  download_within(candidates, earlier)
    + between(candidates[reached(candidates, earlier)], candidates[reached(candidates, widths)])
}

// The same, along with what's downloaded of the original.
pub spec fn download_with(candidates: [Candidate], original: Candidate, widths: [Pixels]) -> Int {
  require candidates.size >= 1

  download_within(candidates, widths) + between(candidates[reached(candidates, widths)], original)
}
