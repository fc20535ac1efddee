// Why the search's widths are the fewest of those that download the least.

part of search

// While some candidate is left out, one more version beats any choice up to `high`.
proof fn one_more_helps(
  candidates: [Candidate],
  original: Candidate,
  spare: Int,
  at: Int,
  high: Int,
) {
  require lead_up_to(candidates, original)
  require 0 <= at <= high < candidates.size, spare >= 0, at + spare < candidates.size - 1
  decreases (spare, high)

  claim least(candidates, original, spare + 1, at)
    < least_up_to(candidates, original, spare, at, high)

  last = candidates.size - 1
  if spare == 0 {
    no_step_beats_least(candidates, original, 1, at, at + 1, last)
    stop_helps(candidates[at], candidates[at + 1], original)
    return
  }

  if high > at { one_more_helps(candidates, original, spare, at, high - 1) }
  if high <= at + 1 {
    // This choice passes no candidate, so the extra version goes after it.
    one_more_helps(candidates, original, spare - 1, high, last)
    no_step_beats_least(candidates, original, spare + 1, at, high, last)
  } else {
    // The extra version goes to the first candidate that this choice passes.
    no_step_beats_least(candidates, original, spare + 1, at, at + 1, last)
    no_step_beats_least(candidates, original, spare, at + 1, high, last)
    stop_helps(candidates[at], candidates[at + 1], candidates[high])
  }
}

// A file between two others saves pixels if it has visits of its own.
proof fn stop_helps(narrower: Candidate, middle: Candidate, wider: Candidate) {
  require narrower.visits < middle.visits, middle.area < wider.area

  claim between(narrower, middle) + between(middle, wider) < between(narrower, wider)
}

// So widths that stop short of a limit download more than the table's least.
proof fn fewer_download_more(
  candidates: [Candidate],
  original: Candidate,
  limit: Int,
  widths: [Pixels],
) {
  require lead_up_to(candidates, original), rise_below(widths, original.width)
  require widths.size < limit < candidates.size

  claim least(candidates, original, limit, 0) < download_with(candidates, original, widths)

  one_more_helps(candidates, original, limit - 1, 0, candidates.size - 1)
  no_start_beats_least(candidates, original, limit - 1, widths)
  spare_versions_cost_nothing(
    candidates,
    original,
    limit - 1 - widths.size,
    reached(candidates, widths),
  )
}

proof fn no_choice_beats_ideal(
  candidates: [Candidate],
  original: Candidate,
  spare: Int,
  at: Int,
  high: Int,
) {
  require lead_up_to(candidates, original), 0 <= at <= high < candidates.size, spare >= 0
  decreases (spare, high)

  spec last = candidates.size - 1
  claim ideal(candidates, last) + between(candidates[last], original)
    <= ideal(candidates, at) + least_up_to(candidates, original, spare, at, high)

  if spare == 0 {
    no_step_beats_ideal(candidates, at, last, original)
  } else {
    if high > at {
      no_choice_beats_ideal(candidates, original, spare, at, high - 1)
    }

    no_choice_beats_ideal(candidates, original, spare - 1, high, last)
    no_step_beats_ideal(candidates, at, high, candidates[high])
  }
}

// Taking every candidate, which needs no table, does as well as the table would.
proof fn all_reach_least(candidates: [Candidate], original: Candidate, all: [Pixels]) {
  require lead_up_to(candidates, original)
  require all.size == candidates.size - 1,
    every i in 0..all.size { all[i] == candidates[i + 1].width }

  claim download_with(candidates, original, all) <= least(candidates, original, all.size, 0)

  no_choice_beats_ideal(candidates, original, all.size, 0, all.size)
}
