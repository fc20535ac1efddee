// Small numbers make many ties, which is where a split range could lose the best choice.
type Small = Int where 0 <= it <= 3
data Step { area: Small, visits: Small, download: Small }

test "splitting the range finds what trying every choice does" (steps: [Step; 40]) {
  var candidates = List<Candidate>(), area = 0, visits = 0
  for index, step in steps {
    area += step.area
    visits += step.visits
    candidates.push(Candidate { width: u32(index), area, visits })
  }

  row = List.filled_by(40, at => i128((40 - at) * 60 + steps[at].download))
  for at, download in next_row(candidates, row) {
    var least = row[at]
    for next in at..40 {
      between = (candidates[next].visits - candidates[at].visits) * candidates[next].area
      least = min(least, row[next] + between)
    }

    expect download == least
  }
}
