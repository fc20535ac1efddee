// The terms that the search's claims are stated in: what some widths make visitors download, going
// only by the candidates. None of this is built.

import ./candidates { Candidate, are_in_order, may_adjoin, nearer_may_adjoin, never_shrink }
import ./layout { Pixels }
import ./terms/widths { rise_below }

// Whether the candidates rise from nothing toward the original.
pub spec fn lead_up_to(candidates: [Candidate], original: Candidate) -> Bool {
  are_in_order(candidates, original.width)
    and never_shrink(candidates)
    and nearer_may_adjoin(candidates)
    and each_has_a_use(candidates, original)
    and (every i in 1..candidates.size { may_adjoin(candidates[i - 1], candidates[i]) })
    and may_adjoin(candidates[candidates.size - 1], original)
    and original.area <= 1 << 62
    and every candidate in candidates {
      candidate.area < original.area
        and candidate.visits <= original.visits
        and candidate.required_below <= original.required_below
    }
}

// Whether each candidate has more pixels than the one before it, and more visits too unless it
// can't be left out.
pub spec fn each_has_a_use(candidates: [Candidate], original: Candidate) -> Bool {
  every i in 1..candidates.size {
    candidates[i - 1].area < candidates[i].area
      and (candidates[i - 1].visits < candidates[i].visits
        or not may_adjoin(candidates[i - 1], candidates.get(i + 1) else original))
  }
}

// The position of the last candidate that's no wider than a width.
pub spec fn last_within(candidates: [Candidate], width: Int) -> Int {
  require candidates.size >= 1

  claim 0 <= result < candidates.size and (result == 0 or candidates[result].width <= width)
  claim every later in result + 1..candidates.size { candidates[later].width > width }

  last = candidates.size - 1
  if last == 0 or candidates[last].width <= width {
    last
  } else {
    last_within(candidates[..last], width)
  }
}

pub spec fn widest(widths: [Pixels]) -> Int {
  if widths.size == 0 { 0 } else { widths[widths.size - 1] }
}

// The position of the last candidate that the widths are wide enough for.
pub spec fn reached(candidates: [Candidate], widths: [Pixels]) -> Int {
  require candidates.size >= 1

  last_within(candidates, widest(widths))
}

// Whether each of the widths is that of a candidate.
pub spec fn are_candidates(candidates: [Candidate], widths: [Pixels]) -> Bool {
  require candidates.size >= 1

  every width in widths { candidates[last_within(candidates, width)].width == width }
}

// Whether the widths leave out no required width below the widest of them.
pub spec fn skip_none_within(candidates: [Candidate], widths: [Pixels]) -> Bool {
  require candidates.size >= 1

  if widths.size == 0 { return true }

  earlier = widths[..widths.size - 1]
  skip_none_within(candidates, earlier)
    and may_adjoin(
      candidates[reached(candidates, earlier)],
      candidates[reached(candidates, widths)],
    )
}

// Whether the widths rise toward the original's, and leave out no required width at all.
pub spec fn are_allowed(candidates: [Candidate], original: Candidate, widths: [Pixels]) -> Bool {
  require candidates.size >= 1

  rise_below(widths, original.width)
    and skip_none_within(candidates, widths)
    and may_adjoin(candidates[reached(candidates, widths)], original)
}

// What's downloaded of `wider` when `narrower` is the file just below it.
pub spec fn between(narrower: Candidate, wider: Candidate) -> Int {
  (wider.visits - narrower.visits) * wider.area
}

// What's downloaded of the versions, once each width is trimmed to a candidate's.
pub spec fn download_within(candidates: [Candidate], widths: [Pixels]) -> Int {
  require candidates.size >= 1

  if widths.size == 0 { return 0 }

  earlier = widths[..widths.size - 1]
  download_within(candidates, earlier)
    + between(candidates[reached(candidates, earlier)], candidates[reached(candidates, widths)])
}

// The same, along with what's downloaded of the original.
pub spec fn download_with(candidates: [Candidate], original: Candidate, widths: [Pixels]) -> Int {
  require candidates.size >= 1

  download_within(candidates, widths) + between(candidates[reached(candidates, widths)], original)
}
