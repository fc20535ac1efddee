// Small numbers make many ties, which is where a split range could lose the best choice.
type Small = Int where 0 <= it <= 3
data Step { area: Small, visits: Small, download: Small, priority: Small }

test "splitting the range finds what trying every choice does" (steps: [Step; 40]) {
  // No width is required, or about a quarter of them are, or most.
  required_from = each(4, 3, 1)
  var candidates = List<Candidate>(), area = 0, visits = 0, required_below: u32 = 0
  for index, step in steps {
    area += step.area
    visits += step.visits
    candidates.push(Candidate { width: u32(index), area, visits, required_below })
    if step.priority >= required_from { required_below = u32(index) }
  }

  row = List.filled_by(40, at => i128((40 - at) * 60 + steps[at].download))
  for at, download in next_row(candidates, row) {
    var least = row[at]
    for next in at..40 {
      between = (candidates[next].visits - candidates[at].visits) * candidates[next].area
      least = min(least, row[next] + between)
      if next > at and steps[next].priority >= required_from { break }
    }

    expect download == least
  }
}

test "the search stops at each required width, even one that saves nothing" {
  candidates = [
    Candidate { width: 0, area: 0, visits: 0 },
    Candidate { width: 10, area: 100, visits: 0 },
    Candidate { width: 20, area: 400, visits: 9, required_below: 10 },
    Candidate { width: 30, area: 900, visits: 10, required_below: 10 },
    Candidate { width: 90, area: 8100, visits: 10, required_below: 10 },
  ]
  original = Candidate { width: 100, area: 10_000, visits: 10, required_below: 90 }
  expect best_widths(candidates, original, 2) == [10, 90]
  expect best_widths(candidates, original, 3) == [10, 30, 90]
  expect best_widths(candidates, original, 4) == [10, 20, 30, 90]
}
