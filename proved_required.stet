// What follows from the claims on `plan_uses_requiring`.

part of proved

// This is worded from the site's side, without the terms that the plan's claims use.
pub proof fn a_required_width_is_published_unless_it_would_enlarge(
  original: Dimensions,
  uses: [Use],
  limit: u32,
  required: [RequiredWidth],
  at: Size,
) {
  require at < required.size, visits_fit(uses), different_widths(required).size <= limit

  claim if plan_uses_requiring(original, uses, limit, required) returns made {
    (required[at] < original.width) == any file in made.versions { file.width == required[at] }
  }

  claim if plan_uses_requiring(original, uses, limit, required) returns made {
    every file in made.versions {
      file.width < original.width and file.height <= original.height
    }
  }
}

pub proof fn more_versions_or_fewer_required_widths_never_waste_more(
  original: Dimensions,
  uses: [Use],
  fewer: u32,
  more: u32,
  required: [RequiredWidth],
  kept: [RequiredWidth],
) {
  require fewer <= more, visits_fit(uses), every width in kept { required.has(width) }
  require different_widths(required).size <= fewer, different_widths(kept).size <= more

  claim if plan_uses_requiring(original, uses, fewer, required) returns before
      and plan_uses_requiring(original, uses, more, kept) returns after {
    after.total_waste <= before.total_waste and after.expected_waste <= before.expected_waste
  }
}

pub proof fn the_order_and_repeats_of_required_widths_are_ignored(
  original: Dimensions,
  uses: [Use],
  limit: u32,
  required: [RequiredWidth],
  relisted: [RequiredWidth],
) {
  require visits_fit(uses)
  require every width in required { relisted.has(width) }
  require every width in relisted { required.has(width) }
  require different_widths(required).size <= limit, different_widths(relisted).size <= limit

  claim if plan_uses_requiring(original, uses, limit, required) returns before
      and plan_uses_requiring(original, uses, limit, relisted) returns after {
    are_alike_overall(before, after)
  }

  if plan_uses_requiring(original, uses, limit, required) returns before
      and plan_uses_requiring(original, uses, limit, relisted) returns after {
    // Each plan's widths are a choice that the other plan had too.
    prove include_below(before.widths(), relisted, original.width)
      and include_below(after.widths(), required, original.width)
    one_is_narrower(before.widths(), after.widths())
  }
}

// That covers an empty list.
pub proof fn requiring_no_width_below_the_original_changes_nothing(
  original: Dimensions,
  uses: [Use],
  limit: u32,
  required: [RequiredWidth],
) {
  require visits_fit(uses), different_widths(required).size <= limit
  require every width in required { width >= original.width }

  claim if plan_uses(original, uses, limit) returns before
      and plan_uses_requiring(original, uses, limit, required) returns after {
    are_alike_overall(before, after)
  }

  if plan_uses(original, uses, limit) returns before
      and plan_uses_requiring(original, uses, limit, required) returns after {
    one_is_narrower(before.widths(), after.widths())
  }
}

pub proof fn the_shares_add_up_with_required_widths(
  original: Dimensions,
  uses: [Use],
  limit: u32,
  required: [RequiredWidth],
) {
  require visits_fit(uses), different_widths(required).size <= limit

  claim if plan_uses_requiring(original, uses, limit, required) returns made {
    made.uses.sum(use => use.plan.total_waste) == made.total_waste
  }
}
