// Why splitting the range finds the best choice for each entry of a row.

part of search

// Whether a row's entries are small enough that a step can be added to one.
spec fn has_room(row: [i128]) -> Bool {
  every download in row { 0 <= download < 1 << 126 }
}

// What's downloaded after `at` if `next` is chosen, with `row` for the visits that are left.
spec fn outcome(candidates: [Candidate], row: [i128], at: Int, next: Int) -> Int {
  require 0 <= at < candidates.size, 0 <= next < candidates.size, row.size == candidates.size

  between(candidates[at], candidates[next]) + row[next]
}

// Whether choosing `next` after `at` leaves out a required width, or downloads at least this much.
spec fn is_no_better(
  candidates: [Candidate],
  row: [i128],
  at: Int,
  next: Int,
  download: Int,
) -> Bool {
  require 0 <= at < candidates.size, 0 <= next < candidates.size, row.size == candidates.size

  not may_adjoin(candidates[at], candidates[next]) or download <= outcome(candidates, row, at, next)
}

// Whether a download is the outcome of the best choice after `at`.
spec fn is_least(candidates: [Candidate], row: [i128], at: Int, download: Int) -> Bool {
  require 0 <= at < candidates.size, row.size == candidates.size

  (every next in at..candidates.size { is_no_better(candidates, row, at, next, download) })
    and any next in at..candidates.size {
      may_adjoin(candidates[at], candidates[next])
        and download == outcome(candidates, row, at, next)
    }
}

// Whether no choice after `at` does better than those from `low` to `high`.
spec fn holds_best(candidates: [Candidate], row: [i128], at: Int, low: Int, high: Int) -> Bool {
  require 0 <= at < candidates.size, 0 <= low <= high < candidates.size, row.size == candidates.size

  may_adjoin(candidates[at], candidates[low])
    and (every next in at..low {
      outcome(candidates, row, at, low) <= outcome(candidates, row, at, next)
    })
    and every next in high..candidates.size {
      is_no_better(candidates, row, at, next, outcome(candidates, row, at, high))
    }
}

// The wider of two choices only gains on the narrower one as the candidate before them gets wider.
proof fn wider_gains(
  candidates: [Candidate],
  row: [i128],
  early: Int,
  late: Int,
  narrow: Int,
  wide: Int,
) {
  require never_shrink(candidates), row.size == candidates.size
  require 0 <= early <= late < candidates.size, 0 <= narrow <= wide < candidates.size

  claim outcome(candidates, row, late, wide) - outcome(candidates, row, late, narrow)
    <= outcome(candidates, row, early, wide) - outcome(candidates, row, early, narrow)

  // The two sides differ by this product, and neither factor is negative.
  prove (candidates[late].visits - candidates[early].visits)
      * (candidates[wide].area - candidates[narrow].area)
    >= 0
}

// So the best choice for one entry limits the choices for the entries on each side of it.
proof fn best_splits(
  candidates: [Candidate],
  row: [i128],
  middle: Int,
  best: Int,
  at: Int,
  low: Int,
  high: Int,
) {
  require never_shrink(candidates), row.size == candidates.size
  require 0 <= at < candidates.size, 0 <= middle <= best, 0 <= low <= best <= high < candidates.size
  require is_least(candidates, row, middle, outcome(candidates, row, middle, best))
  require nearer_may_adjoin(candidates), may_adjoin(candidates[middle], candidates[best])
  require holds_best(candidates, row, at, low, high)

  claim if at < middle { holds_best(candidates, row, at, low, best) }
  claim if at > middle { holds_best(candidates, row, at, best, high) }

  if at < middle {
    prove every next in best..candidates.size {
      is_no_better(candidates, row, at, next, outcome(candidates, row, at, best))
    } by {
      wider_gains(candidates, row, at, middle, best, next)
    }
  } else {
    // A narrower choice that lost for the middle entry loses by at least as much after it.
    prove every next in at..best {
      outcome(candidates, row, at, best) <= outcome(candidates, row, at, next)
    } by {
      // Here the middle entry is the earlier of the two.
      wider_gains(candidates, row, middle, at, next, best)
    }
  }
}
