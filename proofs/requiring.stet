// Why the widths that the search allows are those that have the required ones.

part of choice

// Whether the required widths are candidates, and each file names the one that's just below it.
spec fn are_marked(candidates: [Candidate], original: Candidate, required: [Pixels]) -> Bool {
  are_in_order(candidates, original.width)
    and are_candidates(candidates, required)
    and point_to(candidates, required)
    and is_widest_below(original.required_below, required, original.width)
}

proof fn marks_lead_up(candidates: [Candidate], original: Candidate, required: [Pixels]) {
  require are_marked(candidates, original, required), original.area <= max_area
  require never_shrink(candidates), always_grow(candidates, original.required_below)
  require every each in candidates { each.area < original.area and each.visits <= original.visits }

  claim lead_up_to(candidates, original)
}

proof fn including_is_allowed(
  candidates: [Candidate],
  original: Candidate,
  required: [Pixels],
  widths: [Pixels],
) {
  require are_marked(candidates, original, required)
  require rise_below(widths, original.width), include(widths, required)

  claim are_allowed(candidates, original, widths)
}

// Candidates that skip none have each required width up to their widest.
proof fn skipping_none_includes(
  candidates: [Candidate],
  original: Candidate,
  required: [Pixels],
  widths: [Pixels],
) {
  require are_marked(candidates, original, required)
  require are_candidates(candidates, widths), skip_none_within(candidates, widths)
  decreases widths.size

  claim every width in required { width > widest(widths) or widths.has(width) }

  if widths.size > 0 {
    skipping_none_includes(candidates, original, required, widths[..widths.size - 1])
  }
}
