// Why the table leads to the best widths, given that each of its entries is the best choice.

part of search

// The least download after `at` with `spare` more versions, if the next is at most `high`.
spec fn least_up_to(
  candidates: [Candidate],
  original: Candidate,
  spare: Int,
  at: Int,
  high: Int,
) -> Int {
  require 0 <= at <= high < candidates.size
  decreases (spare, high)

  if spare <= 0 {
    if not may_adjoin(candidates[at], original) { return out_of_reach }
    return between(candidates[at], original)
  }

  rest = least_up_to(candidates, original, spare - 1, high, candidates.size - 1)
  download = between(candidates[at], candidates[high]) + rest
  if high == at {
    download
  } else if may_adjoin(candidates[at], candidates[high]) {
    min(download, least_up_to(candidates, original, spare, at, high - 1))
  } else {
    least_up_to(candidates, original, spare, at, high - 1)
  }
}

// What the table should hold.
spec fn least(candidates: [Candidate], original: Candidate, spare: Int, at: Int) -> Int {
  require 0 <= at < candidates.size

  least_up_to(candidates, original, spare, at, candidates.size - 1)
}

spec fn is_row(candidates: [Candidate], original: Candidate, spare: Int, row: [i128]) -> Bool {
  row.size == candidates.size
    and every at in 0..row.size { row[at] == least(candidates, original, spare, at) }
}

// Whether these are rows of the table, in order, and all before the one that allows `end` more.
spec fn are_rows(candidates: [Candidate], original: Candidate, kept: [KeptRow], end: Int) -> Bool {
  every j, each in kept {
    is_row(candidates, original, each.spare, each.row)
      and has_room(each.row)
      and each.spare < end
      and every i in 0..j { kept[i].spare < each.spare }
  }
}

proof fn no_step_beats_least(
  candidates: [Candidate],
  original: Candidate,
  spare: Int,
  at: Int,
  next: Int,
  high: Int,
) {
  require 0 <= at <= next <= high < candidates.size, spare >= 1
  require may_adjoin(candidates[at], candidates[next])
  decreases high

  claim least_up_to(candidates, original, spare, at, high)
    <= between(candidates[at], candidates[next]) + least(candidates, original, spare - 1, next)

  if next < high {
    no_step_beats_least(candidates, original, spare, at, next, high - 1)
  }
}

proof fn spare_versions_cost_nothing(
  candidates: [Candidate],
  original: Candidate,
  spare: Int,
  at: Int,
) {
  require 0 <= at < candidates.size, spare >= 0
  require nearer_may_adjoin(candidates), may_adjoin(candidates[at], original)
  decreases spare

  claim least(candidates, original, spare, at) <= between(candidates[at], original)

  if spare > 0 {
    no_step_beats_least(candidates, original, spare, at, at, candidates.size - 1)
    spare_versions_cost_nothing(candidates, original, spare - 1, at)
  }
}

// The best choice from one row is an entry of the next.
proof fn best_is_least(
  candidates: [Candidate],
  original: Candidate,
  spare: Int,
  row: [i128],
  at: Int,
  download: Int,
) {
  require 0 <= at < candidates.size, spare >= 0, is_row(candidates, original, spare, row)
  require nearer_may_adjoin(candidates), is_least(candidates, row, at, download)

  claim download == least(candidates, original, spare + 1, at)

  prove every high in at..candidates.size {
    download <= least_up_to(candidates, original, spare + 1, at, high)
  }

  prove every next in at..candidates.size {
    if may_adjoin(candidates[at], candidates[next]) {
      least(candidates, original, spare + 1, at) <= outcome(candidates, row, at, next)
    }
  } by {
    no_step_beats_least(candidates, original, spare + 1, at, next, candidates.size - 1)
  }
}

// Any widths within the limit that skip no required one are a way through the table, so they can't
// beat its first entry.
proof fn no_start_beats_least(
  candidates: [Candidate],
  original: Candidate,
  limit: Int,
  widths: [Pixels],
) {
  require are_in_order(candidates, original.width),
    rise_below(widths, original.width),
    widths.size <= limit
  require skip_none_within(candidates, widths)
  decreases widths.size

  claim least(candidates, original, limit, 0)
    <= download_within(candidates, widths)
      + least(candidates, original, limit - widths.size, reached(candidates, widths))

  if widths.size > 0 {
    earlier = widths[..widths.size - 1]
    no_start_beats_least(candidates, original, limit, earlier)
    no_step_beats_least(
      candidates,
      original,
      limit - earlier.size,
      reached(candidates, earlier),
      reached(candidates, widths),
      candidates.size - 1,
    )
  }
}

// No real download is as large as `out_of_reach`.
proof fn download_is_in_reach(candidates: [Candidate], original: Candidate, widths: [Pixels]) {
  require lead_up_to(candidates, original), rise_below(widths, original.width)
  decreases widths.size

  spec last = candidates[reached(candidates, widths)]
  claim 0 <= download_within(candidates, widths) <= last.visits * original.area
  claim download_with(candidates, original, widths) < out_of_reach

  if widths.size > 0 {
    earlier = widths[..widths.size - 1]
    download_is_in_reach(candidates, original, earlier)
  }
}

// So if any widths are allowed within the limit, the table's first entry is a real download.
proof fn least_is_in_reach(
  candidates: [Candidate],
  original: Candidate,
  limit: Int,
  widths: [Pixels],
) {
  require lead_up_to(candidates, original), are_allowed(candidates, original, widths)
  require widths.size <= limit

  claim least(candidates, original, limit, 0) < out_of_reach

  no_rest_beats_least(candidates, original, limit, widths, 0)
  download_is_in_reach(candidates, original, widths)
}

// What the visits up to a candidate download if each gets just the width that it needs.
spec fn ideal(candidates: [Candidate], at: Int) -> Int {
  require 0 <= at < candidates.size

  if at == 0 {
    0
  } else {
    ideal(candidates, at - 1) + between(candidates[at - 1], candidates[at])
  }
}

proof fn no_step_beats_ideal(candidates: [Candidate], at: Int, next: Int, top: Candidate) {
  require never_shrink(candidates),
    0 <= at <= next < candidates.size,
    candidates[next].area <= top.area
  decreases next

  claim ideal(candidates, next) + between(candidates[next], top)
    <= ideal(candidates, at) + between(candidates[at], top)

  if at < next { no_step_beats_ideal(candidates, at, next - 1, top) }
}

proof fn no_start_beats_ideal(candidates: [Candidate], top: Int, widths: [Pixels]) {
  require are_in_order(candidates, top), never_shrink(candidates), rise_below(widths, top)
  decreases widths.size

  claim ideal(candidates, reached(candidates, widths)) <= download_within(candidates, widths)

  if widths.size > 0 {
    earlier = widths[..widths.size - 1]
    next = reached(candidates, widths)
    no_start_beats_ideal(candidates, top, earlier)
    no_step_beats_ideal(candidates, reached(candidates, earlier), next, candidates[next])
  }
}

// So when the limit allows every candidate, that's the best choice.
proof fn all_is_best(candidates: [Candidate], original: Candidate, all: [Pixels], other: [Pixels]) {
  require lead_up_to(candidates, original), rise_below(other, original.width)
  require all.size == candidates.size - 1,
    every i in 0..all.size { all[i] == candidates[i + 1].width }

  claim download_with(candidates, original, all) <= download_with(candidates, original, other)

  no_start_beats_ideal(candidates, original.width, other)
  no_step_beats_ideal(candidates, reached(candidates, other), all.size, original)
}
