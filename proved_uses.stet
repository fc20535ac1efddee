// What follows from the claims on `plan_uses`.

part of proved

pub proof fn more_versions_never_waste_more_over_all_uses(
  original: Dimensions,
  uses: [Use],
  fewer: u32,
  more: u32,
) {
  require fewer <= more, visits_fit(uses)

  claim if plan_uses(original, uses, fewer) returns before
      and plan_uses(original, uses, more) returns after {
    after.total_waste <= before.total_waste and after.expected_waste <= before.expected_waste
  }
}

pub proof fn the_shares_add_up(original: Dimensions, uses: [Use], limit: u32) {
  require visits_fit(uses)

  claim if plan_uses(original, uses, limit) returns made {
    made.uses.sum(use => use.plan.total_waste) == made.total_waste
  }
}

// This and the next are worded from a visitor's side, without the terms that the plan's claims use.
pub proof fn nobody_is_left_without_a_picture_in_any_use(
  original: Dimensions,
  uses: [Use],
  limit: u32,
  at: Size,
  row: Size,
) {
  require at < uses.size, row < uses[at].screens.size, visits_fit(uses)

  claim if plan_uses(original, uses, limit) returns made {
    made.uses[at].plan.original.screens.has(row)
      or any version in made.uses[at].plan.versions { version.screens.has(row) }
  }

  if plan_uses(original, uses, limit) returns made {
    a_row_gets_a_file(made.uses[at].plan, original, uses[at], made.widths(), row)
  }
}

// Neither its width nor, in a box of a fixed size, its height has to be stretched to cover the
// slot.
pub proof fn no_version_is_blurry_in_its_box(
  original: Dimensions,
  uses: [Use],
  limit: u32,
  at: Size,
  row: Size,
  box: Shape,
  box_width: u32,
) {
  require at < uses.size, row < uses[at].screens.size, visits_fit(uses)
  require uses[at].shape == box, uses[at].layout == [Rule { slot: :fixed(box_width) }]

  spec across = box_width * uses[at].screens[row].density.units
  claim if plan_uses(original, uses, limit) returns made {
    every version in made.uses[at].plan.versions {
      if version.screens.has(row) {
        version.width * 10_000 >= across
          and version.width * original.height * box.across * 10_000
            >= across * box.down * original.width
      }
    }
  }

  if plan_uses(original, uses, limit) returns made {
    a_row_gets_a_file(made.uses[at].plan, original, uses[at], made.widths(), row)
    drawn = uses[at].drawn_width(original, uses[at].screens[row])
    prove decides(uses[at].layout, 0, uses[at].screens[row])
    prove drawn * 10_000 >= across
    prove drawn * original.height * box.across * 10_000 >= across * box.down * original.width
  }
}

// Whether two plans differ at most in what they say of each use.
spec fn are_alike_overall(one: SharedPlan, other: SharedPlan) -> Bool {
  one.widths() == other.widths()
    and one.total_waste == other.total_waste
    and one.expected_waste == other.expected_waste
}

pub proof fn the_order_of_the_uses_is_ignored(
  original: Dimensions,
  uses: [Use],
  shuffled: [Use],
  limit: u32,
) {
  require is_permutation(uses, shuffled), visits_fit(uses), visits_fit(shuffled)

  claim if plan_uses(original, uses, limit) returns before
      and plan_uses(original, shuffled, limit) returns after {
    are_alike_overall(before, after)
  }

  same_waste_gives_same_shared_plan(original, uses, shuffled, limit)
}

// The two parts of the use at `at` may be anywhere in the new list.
pub proof fn like_uses_add_up(
  original: Dimensions,
  uses: [Use],
  at: Size,
  first: Use,
  second: Use,
  split: [Use],
  limit: u32,
) {
  require at < uses.size, visits_fit(uses), visits_fit(split)
  require is_split(uses[at], first, second)
  require is_permutation(split, uses.without(at) + [first, second])

  claim if plan_uses(original, uses, limit) returns before
      and plan_uses(original, split, limit) returns after {
    are_alike_overall(before, after)
  }

  splitting_keeps_the_visits(uses[at], first, second)
  prove every widths: [Pixels] {
    whole_waste(original, uses, widths) == whole_waste(original, split, widths)
  } by {
    splitting_keeps_the_share(original, uses[at], first, second, widths)
  }

  same_waste_gives_same_shared_plan(original, uses, split, limit)
}

// Whether two uses are like a third, and each of its rows went to one of them.
spec fn is_split(use: Use, first: Use, second: Use) -> Bool {
  first.layout == second.layout == use.layout
    and first.shape == second.shape == use.shape
    and first.is_lazy == use.is_lazy
    and second.is_lazy == use.is_lazy
    and is_permutation(use.screens, first.screens + second.screens)
}

pub proof fn one_plain_use_gets_the_plan_of_its_picture(
  picture: Picture,
  original: Dimensions,
  use: Use,
  limit: u32,
) {
  require original.width == picture.width, original.height == picture.height
  require use.layout == picture.layout, use.shape is none, not use.is_lazy
  require visits_fit([use])

  claim if plan(picture, use.screens, limit) returns alone
      and plan_uses(original, [use], limit) returns made {
    made.widths() == alone.widths()
      and made.total_waste == alone.total_waste
      and made.expected_waste == alone.expected_waste
  }

  prove every widths: [Pixels] {
    whole_waste(original, [use], widths) == picture_waste(picture, use.screens, widths)
  } by {
    a_plain_use_wastes_the_same(picture, original, use, widths)
  }

  prove all_fetches([use]) == all_visits(use.screens)

  if plan(picture, use.screens, limit) returns alone
      and plan_uses(original, [use], limit) returns made {
    one_is_narrower(made.widths(), alone.widths())
  }
}
