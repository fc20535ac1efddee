// Why the search's widths are the fewest, and then the narrowest, of those that download the least.

part of search

// While some candidate is left out, one more version beats any real choice up to `high`.
proof fn one_more_helps(
  candidates: [Candidate],
  original: Candidate,
  spare: Int,
  at: Int,
  high: Int,
) {
  require lead_up_to(candidates, original)
  require 0 <= at <= high < candidates.size, spare >= 0, at + spare < candidates.size - 1
  decreases (spare, high)

  spec before = least_up_to(candidates, original, spare, at, high)
  claim if before < out_of_reach { least(candidates, original, spare + 1, at) < before }

  last = candidates.size - 1
  if spare == 0 {
    if not may_adjoin(candidates[at], original) { return }

    no_step_beats_least(candidates, original, 1, at, at + 1, last)
    stop_helps(candidates[at], candidates[at + 1], original)
    return
  }

  if high > at { one_more_helps(candidates, original, spare, at, high - 1) }
  if not may_adjoin(candidates[at], candidates[high]) { return }

  if high <= at + 1 {
    // This choice passes no candidate, so the extra version goes after it.
    one_more_helps(candidates, original, spare - 1, high, last)
    no_step_beats_least(candidates, original, spare + 1, at, high, last)
  } else {
    // The extra version goes to the first candidate that this choice passes.
    no_step_beats_least(candidates, original, spare + 1, at, at + 1, last)
    no_step_beats_least(candidates, original, spare, at + 1, high, last)
    stop_helps(candidates[at], candidates[at + 1], candidates[high])
  }
}

// A file between two others saves pixels if it has visits of its own.
proof fn stop_helps(narrower: Candidate, middle: Candidate, wider: Candidate) {
  require narrower.visits < middle.visits, middle.area < wider.area

  claim between(narrower, middle) + between(middle, wider) < between(narrower, wider)
}

// So no best way through the table leaves a version unused, whatever widths it starts with.
proof fn skipping_downloads_more(
  candidates: [Candidate],
  original: Candidate,
  limit: Int,
  widths: [Pixels],
) {
  require lead_up_to(candidates, original), rise_below(widths, original.width)
  require widths.size < limit < candidates.size,
    least(candidates, original, limit, 0) < out_of_reach
  require skip_none_within(candidates, widths)

  claim least(candidates, original, limit, 0)
    < download_within(candidates, widths)
      + least(candidates, original, limit - 1 - widths.size, reached(candidates, widths))

  one_more_helps(candidates, original, limit - 1, 0, candidates.size - 1)
  no_start_beats_least(candidates, original, limit - 1, widths)
}

proof fn fewer_download_more(
  candidates: [Candidate],
  original: Candidate,
  limit: Int,
  widths: [Pixels],
) {
  require lead_up_to(candidates, original), are_allowed(candidates, original, widths)
  require widths.size < limit < candidates.size,
    least(candidates, original, limit, 0) < out_of_reach

  claim least(candidates, original, limit, 0) < download_with(candidates, original, widths)

  skipping_downloads_more(candidates, original, limit, widths)
  spare_versions_cost_nothing(
    candidates,
    original,
    limit - 1 - widths.size,
    reached(candidates, widths),
  )
}

proof fn no_choice_beats_ideal(
  candidates: [Candidate],
  original: Candidate,
  spare: Int,
  at: Int,
  high: Int,
) {
  require lead_up_to(candidates, original), 0 <= at <= high < candidates.size, spare >= 0
  decreases (spare, high)

  spec last = candidates.size - 1
  claim ideal(candidates, last) + between(candidates[last], original)
    <= ideal(candidates, at) + least_up_to(candidates, original, spare, at, high)

  if spare == 0 {
    no_step_beats_ideal(candidates, at, last, original)
  } else {
    if high > at {
      no_choice_beats_ideal(candidates, original, spare, at, high - 1)
    }

    no_choice_beats_ideal(candidates, original, spare - 1, high, last)
    no_step_beats_ideal(candidates, at, high, candidates[high])
  }
}

proof fn all_skip_none(candidates: [Candidate], original: Candidate, start: [Pixels]) {
  require lead_up_to(candidates, original)
  require start.size < candidates.size,
    every i in 0..start.size { start[i] == candidates[i + 1].width }
  decreases start.size

  claim reached(candidates, start) == start.size and skip_none_within(candidates, start)

  if start.size > 0 { all_skip_none(candidates, original, start[..start.size - 1]) }
}

// Taking every candidate, which needs no table, is allowed and does as well as the table would.
proof fn all_reach_least(candidates: [Candidate], original: Candidate, all: [Pixels]) {
  require lead_up_to(candidates, original)
  require all.size == candidates.size - 1,
    every i in 0..all.size { all[i] == candidates[i + 1].width }

  claim download_with(candidates, original, all) <= least(candidates, original, all.size, 0)
  claim are_allowed(candidates, original, all)
  claim least(candidates, original, all.size, 0) < out_of_reach

  all_skip_none(candidates, original, all)
  least_is_in_reach(candidates, original, all.size, all)
  no_choice_beats_ideal(candidates, original, all.size, 0, all.size)
}

// Whether, in place of each of the widths, any narrower candidate would have led to a larger
// download.
spec fn took_narrowest(
  candidates: [Candidate],
  original: Candidate,
  limit: Int,
  widths: [Pixels],
) -> Bool {
  require candidates.size >= 1

  if widths.size == 0 { return true }

  earlier = widths[..widths.size - 1]
  at = reached(candidates, earlier)
  took_narrowest(candidates, original, limit, earlier)
    and every next in at..reached(candidates, widths) {
      least(candidates, original, limit, 0)
        < download_within(candidates, earlier)
          + between(candidates[at], candidates[next])
          + least(candidates, original, limit - widths.size, next)
    }
}

// With every candidate taken, the only narrower choice is to leave a version unused.
proof fn all_are_narrowest(candidates: [Candidate], original: Candidate, start: [Pixels]) {
  require lead_up_to(candidates, original)
  require start.size < candidates.size,
    every i in 0..start.size { start[i] == candidates[i + 1].width }
  require least(candidates, original, candidates.size - 1, 0) < out_of_reach
  decreases start.size

  claim took_narrowest(candidates, original, candidates.size - 1, start)

  if start.size > 0 {
    earlier = start[..start.size - 1]
    all_are_narrowest(candidates, original, earlier)
    all_skip_none(candidates, original, earlier)
    skipping_downloads_more(candidates, original, candidates.size - 1, earlier)
  }
}

proof fn no_start_skips(candidates: [Candidate], widths: [Pixels], count: Int) {
  require candidates.size >= 1, skip_none_within(candidates, widths), 0 <= count <= widths.size
  decreases widths.size

  claim skip_none_within(candidates, widths[..count])

  if count < widths.size { no_start_skips(candidates, widths[..widths.size - 1], count) }
}

// Widths can't do better than the table does after their first `count`.
proof fn no_rest_beats_least(
  candidates: [Candidate],
  original: Candidate,
  limit: Int,
  widths: [Pixels],
  count: Int,
) {
  require lead_up_to(candidates, original), are_allowed(candidates, original, widths)
  require 0 <= count <= widths.size <= limit
  decreases widths.size - count

  spec start = widths[..count]
  claim download_within(candidates, start)
      + least(candidates, original, limit - count, reached(candidates, start))
    <= download_with(candidates, original, widths)

  at = reached(candidates, start)
  if count == widths.size {
    spare_versions_cost_nothing(candidates, original, limit - count, at)
  } else {
    next = reached(candidates, widths[..count + 1])
    no_rest_beats_least(candidates, original, limit, widths, count + 1)
    no_start_skips(candidates, widths, count + 1)
    no_step_beats_least(candidates, original, limit - count, at, next, candidates.size - 1)
  }
}

// Other widths that first differ by being narrower make a choice there that the search turned down.
proof fn narrower_download_more(
  candidates: [Candidate],
  original: Candidate,
  limit: Int,
  widths: [Pixels],
  other: [Pixels],
) {
  require lead_up_to(candidates, original), are_candidates(candidates, widths)
  require took_narrowest(candidates, original, limit, widths), is_narrower(other, widths)
  require are_allowed(candidates, original, other), other.size <= limit
  decreases widths.size

  claim least(candidates, original, limit, 0) < download_with(candidates, original, other)

  earlier = widths[..widths.size - 1]
  if is_narrower(other, earlier) {
    narrower_download_more(candidates, original, limit, earlier, other)
  } else {
    // They first differ at the last of `widths`, where `other` reaches an earlier candidate.
    prove other[..earlier.size] == earlier
      and reached(candidates, other[..widths.size]) < reached(candidates, widths)
    no_rest_beats_least(candidates, original, limit, other, widths.size)
  }
}
