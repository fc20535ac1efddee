// Why planning the uses' needs as one list is planning the uses together.

part of srcset

spec fn are_needs_of(by_use: [List<Need>], original: Dimensions, uses: [Use]) -> Bool {
  by_use.size == uses.size and every at, use in uses { by_use[at] == needs_in(original, use) }
}

proof fn joining_keeps_the_visits(original: Dimensions, uses: [Use], by_use: [List<Need>]) {
  require are_needs_of(by_use, original, uses)
  decreases uses.size

  claim visits_of(by_use.flat_map(each => each)) == all_fetches(uses)
  claim can_meet(original, by_use.flat_map(each => each))
  claim 0 <= all_fetches(uses) <= given_visits(uses)
  claim every at, use in uses {
    visits_of(by_use[at]) == use_fetches(use) <= all_fetches(uses)
  }

  if uses.size > 0 {
    last = uses.size - 1
    joining_keeps_the_visits(original, uses[..last], by_use[..last])
    needs_keep_the_visits(original, uses[last])
  }
}

proof fn joining_keeps_the_waste(
  original: Dimensions,
  uses: [Use],
  by_use: [List<Need>],
  widths: [Pixels],
) {
  require are_needs_of(by_use, original, uses)
  decreases uses.size

  claim waste(original, by_use.flat_map(each => each), widths)
    == whole_waste(original, uses, widths)

  if uses.size > 0 {
    last = uses.size - 1
    joining_keeps_the_waste(original, uses[..last], by_use[..last], widths)
  }
}
