// Picks the candidates with which visitors download the fewest pixels, by dynamic programming.
//
// What visitors need is fixed, so the fewest pixels downloaded is also the fewest wasted.

part proofs/rows, proofs/table, proofs/ties

import ./candidates { Candidate, may_adjoin }
import ./layout { Pixels }
import ./picture { max_area }
import ./terms/downloads {
  are_allowed, are_candidates, are_in_order, between, download_with, download_within, lead_up_to,
  nearer_may_adjoin, never_shrink, reached, skip_none_within,
}
import ./terms/widths { is_narrower, rise_below }

// For each candidate, the fewest pixels that can be downloaded on the visits that it's too narrow
// for. A table has a row for each number of wider versions that may be added, starting from none.
type Row = List<i128>

// A row's entry where too few versions are left for the required widths. It's more than any real
// download, which is of fewer than 2^63 files with at most `max_area` pixels each.
const out_of_reach: i128 = i128(max_area) << 63

// The row of the table that allows `spare` more versions.
data KeptRow { spare: Size, row: Row }

// The best candidate to choose after some other, and what's then downloaded.
data Choice { next: Size, download: i128 }

// Returns the best widths that leave out no required one, at most `limit` of them, in ascending
// order. The original is wide enough for every visit.
pub fn best_widths(candidates: [Candidate], original: Candidate, limit: Size) -> List<Pixels> {
  proved require lead_up_to(candidates, original)
  proved require any widths: [Pixels] {
    widths.size <= limit and are_allowed(candidates, original, widths)
  }

  claim result.size <= limit and are_allowed(candidates, original, result) by {
    if limit >= candidates.size - 1 { all_reach_least(candidates, original, result) }
    download_is_in_reach(candidates, original, result)
  }

  claim are_candidates(candidates, result)
  claim every other: [Pixels] {
    if other.size <= limit and are_allowed(candidates, original, other) {
      download_with(candidates, original, result) <= download_with(candidates, original, other)
    }
  } by {
    if other.size <= limit and are_allowed(candidates, original, other) {
      if limit >= candidates.size - 1 {
        all_is_best(candidates, original, result, other)
      } else {
        no_start_beats_least(candidates, original, limit, other)
        spare_versions_cost_nothing(
          candidates,
          original,
          limit - other.size,
          reached(candidates, other),
        )
      }
    }
  }

  claim every other: [Pixels] {
    if other.size < result.size and are_allowed(candidates, original, other) {
      download_with(candidates, original, result) < download_with(candidates, original, other)
    }
  } by {
    if other.size < result.size and are_allowed(candidates, original, other) {
      fewer_download_more(candidates, original, min(limit, candidates.size - 1), other)
    }
  }

  claim every other: [Pixels] {
    if other.size == result.size
        and are_allowed(candidates, original, other)
        and is_narrower(other, result) {
      download_with(candidates, original, result) < download_with(candidates, original, other)
    }
  } by {
    if other.size == result.size
        and are_allowed(candidates, original, other)
        and is_narrower(other, result) {
      if limit >= candidates.size - 1 { all_are_narrowest(candidates, original, result) }

      narrower_download_more(candidates, original, result.size, result, other)
    }
  }

  if limit >= candidates.size - 1 { return candidates[1..].map(each => Pixels(each.width)) }

  prove every other: [Pixels] {
    if other.size <= limit and are_allowed(candidates, original, other) {
      least(candidates, original, limit, 0) < out_of_reach
    }
  } by {
    least_is_in_reach(candidates, original, limit, other)
  }

  spacing = limit.isqrt()
  var kept = List<KeptRow>()
  var widths = List<Pixels>(), at: Size = 0
  for left in reverse 0..limit {
    invariant at < candidates.size and widths.size == limit - left
    invariant rise_below(widths, candidates[at].width + 1)
    invariant are_candidates(candidates, widths) and reached(candidates, widths) == at
    invariant download_within(candidates, widths) + least(candidates, original, left, at)
      == least(candidates, original, limit, 0)
    invariant skip_none_within(candidates, widths)
    invariant took_narrowest(candidates, original, limit, widths)
    invariant are_rows(candidates, original, kept, left)

    row = row_for(candidates, original, left, edit kept, spacing)
    best = best_choice(candidates, row, at, at, candidates.size - 1)
    proof best_is_least(candidates, original, left, row, at, best.download)
    proof skipping_downloads_more(candidates, original, limit, widths)
    widths.push(Pixels(candidates[best.next].width))
    at = best.next
  }

  widths
}

// Returns what's downloaded of `wider` when `narrower` is the file just below it.
fn download_between(narrower: Candidate, wider: Candidate) -> i128 {
  i128(wider.visits - narrower.visits) * wider.area
}

// Returns the row that allows `spare` more versions, working up from the nearest one that's kept.
//
// Rows are made from first to last but read from last to first, and a whole table can take
// gigabytes. So only one row in every `spacing` is kept, along with those just before this one. The
// others are made a second time when their turn comes.
fn row_for(
  candidates: [Candidate],
  original: Candidate,
  spare: Size,
  edit kept: List<KeptRow>,
  spacing: Size,
) -> Row {
  proved require lead_up_to(candidates, original)
    and are_rows(candidates, original, kept, spare + 1)
  proved require spacing >= 1

  claim is_row(candidates, original, spare, result) and has_room(result)
  claim are_rows(candidates, original, kept, spare)

  var nearest = kept.pop() else KeptRow {
    spare: 0,
    row: candidates.map(last => {
      if may_adjoin(last, original) { download_between(last, original) } else { out_of_reach }
    }),
  }

  while nearest.spare < spare {
    invariant nearest.spare <= spare and are_rows(candidates, original, kept, nearest.spare)
    invariant is_row(candidates, original, nearest.spare, nearest.row) and has_room(nearest.row)

    next = KeptRow { spare: nearest.spare + 1, row: next_row(candidates, nearest.row) }
    prove every at in 0..next.row.size {
      next.row[at] == least(candidates, original, next.spare, at)
    } by {
      best_is_least(candidates, original, nearest.spare, nearest.row, at, next.row[at])
    }

    if nearest.spare % spacing == 0 or spare - nearest.spare < spacing { kept.push(nearest) }
    nearest = next
  }

  nearest.row
}

// Returns the row that allows one more version than `row` does.
fn next_row(candidates: [Candidate], row: [i128]) -> Row {
  proved require never_shrink(candidates)
    and nearer_may_adjoin(candidates)
    and row.size == candidates.size >= 1
    and has_room(row)

  claim result.size == row.size and has_room(result)
  claim every at in 0..row.size { is_least(candidates, row, at, result[at]) }

  var filled = List.filled(candidates.size, i128(0))
  fill(candidates, row, edit filled, 0, candidates.size, 0, candidates.size - 1)
  filled
}

// Fills in the entries `start..end` of the next row, whose best choices are from `low` to `high`.
//
// The best choice after a wider candidate is never narrower. So the middle entry's choice splits
// the range for the entries on each side, and a row takes n log n steps in place of n squared.
fn fill(
  candidates: [Candidate],
  row: [i128],
  edit filled: [i128],
  start: Size,
  end: Size,
  low: Size,
  high: Size,
) {
  proved require never_shrink(candidates)
    and nearer_may_adjoin(candidates)
    and row.size == candidates.size == filled.size
    and has_room(row)
  proved require start <= end <= high + 1 and low <= high < candidates.size
  proved require every at in start..end { holds_best(candidates, row, at, low, high) }

  claim every at in start..end { is_least(candidates, row, at, filled[at]) }
  claim every at in 0..filled.size { start <= at < end or filled[at] == (old filled)[at] }
  decreases end - start

  if start >= end { return }

  middle = (start + end) / 2
  best = best_choice(candidates, row, middle, max(low, middle), high)
  prove every at in start..middle { holds_best(candidates, row, at, low, best.next) } by {
    best_splits(candidates, row, middle, best.next, at, low, high)
  }

  prove every at in middle + 1..end { holds_best(candidates, row, at, best.next, high) } by {
    best_splits(candidates, row, middle, best.next, at, low, high)
  }

  filled[middle] = best.download
  fill(candidates, row, edit filled, start, middle, low, best.next)
  fill(candidates, row, edit filled, middle + 1, end, best.next, high)
}

// Tries each candidate from `low` to `high` as the next one after `at`, with `row` for the visits
// that are left, but doesn't go past a required width. Choosing `at` itself leaves a version
// unused. In a tie, the narrowest wins.
fn best_choice(candidates: [Candidate], row: [i128], at: Size, low: Size, high: Size) -> Choice {
  proved require at <= low <= high < candidates.size == row.size and has_room(row)
  proved require nearer_may_adjoin(candidates) and may_adjoin(candidates[at], candidates[low])

  claim low <= result.next <= high and result.download == outcome(candidates, row, at, result.next)
  claim may_adjoin(candidates[at], candidates[result.next])
  claim every next in low..high + 1 { is_no_better(candidates, row, at, next, result.download) }
  claim every next in low..result.next { result.download < outcome(candidates, row, at, next) }

  var best = Choice {
    next: low,
    download: download_between(candidates[at], candidates[low]) + row[low],
  }

  for next in low + 1..high + 1 {
    if not may_adjoin(candidates[at], candidates[next]) { break }

    download = download_between(candidates[at], candidates[next]) + row[next]
    if download < best.download { best = Choice { next, download } }
  }

  best
}
