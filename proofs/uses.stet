// The steps for proved_uses.stet. Most say that a shared plan depends on its uses only through what
// each set of widths would waste on them.

part of proved

proof fn same_waste_gives_same_shared_plan(
  original: Dimensions,
  uses: [Use],
  others: [Use],
  limit: u32,
) {
  require visits_fit(uses), visits_fit(others)
  require all_fetches(uses) == all_fetches(others)
  require every widths: [Pixels] {
    whole_waste(original, uses, widths) == whole_waste(original, others, widths)
  }

  claim if plan_uses(original, uses, limit) returns one
      and plan_uses(original, others, limit) returns other {
    are_alike_overall(one, other)
  }

  if plan_uses(original, uses, limit) returns one
      and plan_uses(original, others, limit) returns other {
    // Each plan's widths are a choice that the other plan had too.
    prove one.total_waste == other.total_waste and one.widths().size == other.widths().size
    one_is_narrower(one.widths(), other.widths())
  }
}

proof fn splitting_keeps_the_visits(use: Use, first: Use, second: Use) {
  require is_split(use, first, second)

  claim use_fetches(use) == use_fetches(first) + use_fetches(second)
}

proof fn splitting_keeps_the_share(
  original: Dimensions,
  use: Use,
  first: Use,
  second: Use,
  widths: [Pixels],
) {
  require is_split(use, first, second)

  claim share(original, use, widths)
    == share(original, first, widths) + share(original, second, widths)

  // Each part's rows waste what they did in the whole.
  like_uses_waste_the_same(original, use, use, widths)
  like_uses_waste_the_same(original, use, first, widths)
  like_uses_waste_the_same(original, use, second, widths)
}

proof fn like_uses_waste_the_same(original: Dimensions, use: Use, like: Use, widths: [Pixels]) {
  require like.layout == use.layout, like.shape == use.shape, like.is_lazy == use.is_lazy

  claim share(original, like, widths)
    == like.screens.sum(screen => { row_waste(original, need_in(original, use, screen), widths) })
}

proof fn a_plain_use_wastes_the_same(
  picture: Picture,
  original: Dimensions,
  use: Use,
  widths: [Pixels],
) {
  require original.width == picture.width, original.height == picture.height
  require use.layout == picture.layout, use.shape is none, not use.is_lazy

  claim share(original, use, widths) == picture_waste(picture, use.screens, widths)

  prove every screen in use.screens { need_in(original, use, screen) == need_of(picture, screen) }
}

proof fn a_row_gets_a_file(
  made: Plan,
  original: Dimensions,
  use: Use,
  widths: [Pixels],
  row: Size,
) {
  require is_plan_of(made, original, use, widths), rise_below(widths, original.width)
  require row < use.screens.size

  claim made.original.screens.has(row) or any version in made.versions { version.screens.has(row) }
  claim every version in made.versions {
    if version.screens.has(row) { version.width >= use.drawn_width(original, use.screens[row]) }
  }

  width = served(widths, original.width, needs_in(original, use)[row].width)
  prove every version in made.versions { version.screens.has(row) == (version.width == width) }
}
