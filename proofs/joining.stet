// Why planning the uses' needs as one list is planning the uses together.

part of srcset

spec fn are_needs_of(tallies: [List<Need>], original: Dimensions, uses: [Use]) -> Bool {
  tallies.size == uses.size and every at, use in uses { tallies[at] == needs_in(original, use) }
}

proof fn joining_keeps_the_visits(original: Dimensions, uses: [Use], tallies: [List<Need>]) {
  require are_needs_of(tallies, original, uses)
  decreases uses.size

  claim visits_of(tallies.flat_map(tally => tally)) == all_fetches(uses)
  claim can_meet(original, tallies.flat_map(tally => tally))
  claim 0 <= all_fetches(uses) <= given_visits(uses)
  claim every at, use in uses {
    visits_of(tallies[at]) == use_fetches(use) <= all_fetches(uses)
  }

  if uses.size > 0 {
    last = uses.size - 1
    joining_keeps_the_visits(original, uses[..last], tallies[..last])
    needs_keep_the_visits(original, uses[last])
  }
}

proof fn joining_keeps_the_waste(
  original: Dimensions,
  uses: [Use],
  tallies: [List<Need>],
  widths: [Pixels],
) {
  require are_needs_of(tallies, original, uses)
  decreases uses.size

  claim waste(original, tallies.flat_map(tally => tally), widths)
    == whole_waste(original, uses, widths)

  if uses.size > 0 {
    last = uses.size - 1
    joining_keeps_the_waste(original, uses[..last], tallies[..last], widths)
  }
}
