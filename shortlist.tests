import ./picture { Picture }
import ./tests/samples { row }

const square = Picture { width: 100, height: 100, layout: [] }
const nothing_yet = Candidate { width: 0, area: 0, visits: 0 }

test "screens that need the same width share a candidate, which counts the narrower ones too" {
  screens = [row(40, 1, 1), row(10, 1, 2), row(20, 2, 4)]
  expect find_candidates(square.dimensions(), square.needs(screens), []) == [
    nothing_yet,
    Candidate { width: 10, area: 100, visits: 2 },
    Candidate { width: 40, area: 1600, visits: 7 },
  ]
}

test "a screen with no visits, or one that needs the original, adds no candidate" {
  screens = [row(40, 1, 0), row(100, 1, 5), row(90, 2, 5)]
  expect find_candidates(square.dimensions(), square.needs(screens), []) == [nothing_yet]
}

test "a required width is one candidate, whether or not a screen needs it" {
  screens = [row(40, 1, 1), row(10, 1, 2), row(20, 1, 0)]
  expect find_candidates(square.dimensions(), square.needs(screens), [10, 20, 50]) == [
    nothing_yet,
    Candidate { width: 10, area: 100, visits: 2 },
    Candidate { width: 20, area: 400, visits: 2, required_below: 10 },
    Candidate { width: 40, area: 1600, visits: 3, required_below: 20 },
    Candidate { width: 50, area: 2500, visits: 3, required_below: 20 },
  ]
}
