// Why the smallest download, going by the candidates, is the least waste on the real screens.

part of srcset

// What's downloaded on the visits that need at most `top` pixels.
spec fn real_download(picture: Picture, screens: [Screen], widths: [Pixels], top: Int) -> Int {
  screens.sum(screen => {
    needed = need(picture, screen)
    if needed <= top {
      screen.visits * area(picture, served(widths, picture.width, needed))
    } else {
      0
    }
  })
}

spec fn needed_pixels(picture: Picture, screens: [Screen]) -> Int {
  screens.sum(screen => screen.visits * area(picture, need(picture, screen)))
}

// The widest version serves the needs that the others are too narrow for.
proof fn widest_serves_its_range(picture: Picture, screens: [Screen], widths: [Pixels]) {
  require rise_below(widths, picture.width), widths.size > 0
  decreases screens.size

  spec earlier = widths[..widths.size - 1]
  spec visits = visits_within(picture, screens, widest(widths))
    - visits_within(picture, screens, widest(earlier))
  claim real_download(picture, screens, widths, widest(widths))
    == real_download(picture, screens, earlier, widest(earlier))
      + visits * area(picture, widest(widths))

  if screens.last() is some(screen) {
    widest_serves_its_range(picture, screens[..screens.size - 1], widths)
    needed = need(picture, screen)
    prove if needed <= widest(earlier) {
      served(widths, picture.width, needed) == served(earlier, picture.width, needed)
    }

    prove if widest(earlier) < needed <= widest(widths) {
      served(widths, picture.width, needed) == widest(widths)
    }
  }
}

// The original serves the rest.
proof fn original_serves_the_rest(picture: Picture, screens: [Screen], widths: [Pixels]) {
  require rise_below(widths, picture.width)
  decreases screens.size

  spec visits = all_visits(screens) - visits_within(picture, screens, widest(widths))
  claim waste(picture, screens, widths) + needed_pixels(picture, screens)
    == real_download(picture, screens, widths, widest(widths))
      + visits * area(picture, picture.width)

  if screens.last() is some(screen) {
    original_serves_the_rest(picture, screens[..screens.size - 1], widths)
    needed = need(picture, screen)
    prove if needed > widest(widths) { served(widths, picture.width, needed) == picture.width }
  }
}

// Trimming a width to a candidate's loses none of its visits, and can only save pixels.
proof fn trimming_saves(
  picture: Picture,
  screens: [Screen],
  candidates: [Candidate],
  widths: [Pixels],
) {
  require sum_up(candidates, picture, screens), rise_below(widths, picture.width)
  decreases widths.size

  spec real = real_download(picture, screens, widths, widest(widths))
  claim download_within(candidates, widths) <= real
  claim if are_candidates(candidates, widths) { download_within(candidates, widths) == real }

  if widths.size > 0 {
    earlier = widths[..widths.size - 1]
    trimming_saves(picture, screens, candidates, earlier)
    widest_serves_its_range(picture, screens, widths)
    narrower = candidates[reached(candidates, earlier)]
    trimmed = candidates[reached(candidates, widths)]
    rules.area_grows(picture, trimmed.width, widest(widths))
    prove between(narrower, trimmed)
      <= (trimmed.visits - narrower.visits) * area(picture, widest(widths))
  }
}

proof fn download_gives_waste(
  picture: Picture,
  screens: [Screen],
  candidates: [Candidate],
  original: Candidate,
  widths: [Pixels],
) {
  require sum_up(candidates, picture, screens), rise_below(widths, picture.width)
  require original.visits == all_visits(screens), original.area == area(picture, picture.width)

  spec real = waste(picture, screens, widths) + needed_pixels(picture, screens)
  claim download_with(candidates, original, widths) <= real
  claim if are_candidates(candidates, widths) {
    download_with(candidates, original, widths) == real
  }

  trimming_saves(picture, screens, candidates, widths)
  original_serves_the_rest(picture, screens, widths)
}
