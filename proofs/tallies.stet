// Why a plan depends on a tally only through what each set of widths would waste on it.

part of proved

spec fn picture_waste(picture: Picture, screens: [Screen], widths: [Pixels]) -> Int {
  claim result == screens.sum(screen => {
    row_waste(picture.dimensions(), need_of(picture, screen), widths)
  })

  waste(picture.dimensions(), needs_of(picture, screens), widths)
}

proof fn one_is_narrower(widths: [Pixels], others: [Pixels]) {
  require widths.size == others.size
  decreases widths.size

  claim widths == others or is_narrower(widths, others) or is_narrower(others, widths)

  if widths.size > 0 {
    one_is_narrower(widths[..widths.size - 1], others[..widths.size - 1])
  }
}

// The least waste, the fewest versions and the tie-break together leave just one answer.
proof fn same_waste_gives_same_plan(
  picture: Picture,
  screens: [Screen],
  others: [Screen],
  limit: u32,
) {
  require all_visits(screens) == all_visits(others) <= Int.max_value()
  require every widths: [Pixels] {
    picture_waste(picture, screens, widths) == picture_waste(picture, others, widths)
  }

  claim if plan(picture, screens, limit) returns one
      and plan(picture, others, limit) returns other {
    are_alike(one, other)
  }

  if plan(picture, screens, limit) returns one and plan(picture, others, limit) returns other {
    // Each plan's widths are a choice that the other plan had too.
    prove one.total_waste == other.total_waste and one.widths().size == other.widths().size
    one_is_narrower(one.widths(), other.widths())
  }
}

proof fn splitting_keeps_the_waste(
  picture: Picture,
  screens: [Screen],
  at: Int,
  first: Screen,
  second: Screen,
  widths: [Pixels],
) {
  require 0 <= at < screens.size
  require first.width == second.width == screens[at].width,
    first.density == second.density == screens[at].density,
    first.visits + second.visits == screens[at].visits

  claim picture_waste(picture, screens.without(at) + [first, second], widths)
    == picture_waste(picture, screens, widths)

  prove need_of(picture, first).width == need_of(picture, screens[at]).width
  prove need_of(picture, second).width == need_of(picture, screens[at]).width
}
