// Why the smallest download, going by the candidates, is the least waste on the real needs.

part of choice

// What's downloaded on the visits that need at most `top` pixels.
spec fn real_download(original: Dimensions, needs: [Need], widths: [Pixels], top: Int) -> Int {
  needs.sum(need => {
    if need.width <= top {
      need.visits * area(original, served(widths, original.width, need.width))
    } else {
      0
    }
  })
}

spec fn needed_pixels(original: Dimensions, needs: [Need]) -> Int {
  needs.sum(need => need.visits * area(original, need.width))
}

// The widest version serves the needs that the others are too narrow for.
proof fn widest_serves_its_range(original: Dimensions, needs: [Need], widths: [Pixels]) {
  require rise_below(widths, original.width), widths.size > 0
  decreases needs.size

  spec earlier = widths[..widths.size - 1]
  spec visits = visits_within(needs, widest(widths)) - visits_within(needs, widest(earlier))
  claim real_download(original, needs, widths, widest(widths))
    == real_download(original, needs, earlier, widest(earlier))
      + visits * area(original, widest(widths))

  if needs.last() is some(need) {
    widest_serves_its_range(original, needs[..needs.size - 1], widths)
    prove if need.width <= widest(earlier) {
      served(widths, original.width, need.width) == served(earlier, original.width, need.width)
    }

    prove if widest(earlier) < need.width <= widest(widths) {
      served(widths, original.width, need.width) == widest(widths)
    }
  }
}

// The original serves the rest.
proof fn original_serves_the_rest(original: Dimensions, needs: [Need], widths: [Pixels]) {
  require rise_below(widths, original.width)
  decreases needs.size

  spec visits = visits_of(needs) - visits_within(needs, widest(widths))
  claim waste(original, needs, widths) + needed_pixels(original, needs)
    == real_download(original, needs, widths, widest(widths))
      + visits * area(original, original.width)

  if needs.last() is some(need) {
    original_serves_the_rest(original, needs[..needs.size - 1], widths)
    prove if need.width > widest(widths) {
      served(widths, original.width, need.width) == original.width
    }
  }
}

// Trimming a width to a candidate's loses none of its visits, and can only save pixels.
proof fn trimming_saves(
  original: Dimensions,
  needs: [Need],
  candidates: [Candidate],
  widths: [Pixels],
) {
  require sum_up(candidates, original, needs), rise_below(widths, original.width)
  decreases widths.size

  spec real = real_download(original, needs, widths, widest(widths))
  claim download_within(candidates, widths) <= real
  claim if are_candidates(candidates, widths) { download_within(candidates, widths) == real }

  if widths.size > 0 {
    earlier = widths[..widths.size - 1]
    trimming_saves(original, needs, candidates, earlier)
    widest_serves_its_range(original, needs, widths)
    narrower = candidates[reached(candidates, earlier)]
    trimmed = candidates[reached(candidates, widths)]
    area_grows(original, trimmed.width, widest(widths))
    prove between(narrower, trimmed)
      <= (trimmed.visits - narrower.visits) * area(original, widest(widths))
  }
}

proof fn download_gives_waste(
  original: Dimensions,
  needs: [Need],
  candidates: [Candidate],
  full_size: Candidate,
  widths: [Pixels],
) {
  require sum_up(candidates, original, needs), rise_below(widths, original.width)
  require full_size.visits == visits_of(needs), full_size.area == area(original, original.width)

  spec real = waste(original, needs, widths) + needed_pixels(original, needs)
  claim download_with(candidates, full_size, widths) <= real
  claim if are_candidates(candidates, widths) {
    download_with(candidates, full_size, widths) == real
  }

  trimming_saves(original, needs, candidates, widths)
  original_serves_the_rest(original, needs, widths)
}
