// Why planning the uses' plain tallies as one is planning the uses together.

part of srcset

spec fn all_stand_for(tallies: [List<Screen>], original: Dimensions, uses: [Use]) -> Bool {
  tallies.size == uses.size and every at, use in uses { stands_for(tallies[at], original, use) }
}

proof fn plain_tally_keeps_the_visits(original: Dimensions, use: Use, tally: [Screen]) {
  require stands_for(tally, original, use)

  claim all_visits(tally) == use_fetches(use) and 0 <= use_fetches(use) <= all_visits(use.screens)
}

proof fn plain_tally_keeps_the_waste(
  original: Dimensions,
  use: Use,
  tally: [Screen],
  widths: [Pixels],
) {
  require stands_for(tally, original, use)

  claim waste(bare(original), tally, widths) == share(original, use, widths)
}

proof fn joining_keeps_the_visits(original: Dimensions, uses: [Use], tallies: [List<Screen>]) {
  require all_stand_for(tallies, original, uses)
  decreases uses.size

  claim all_visits(tallies.flat_map(tally => tally)) == all_fetches(uses)
  claim 0 <= all_fetches(uses) <= given_visits(uses)
  claim every at, use in uses {
    all_visits(tallies[at]) == use_fetches(use) <= all_fetches(uses)
  }

  if uses.size > 0 {
    last = uses.size - 1
    joining_keeps_the_visits(original, uses[..last], tallies[..last])
    plain_tally_keeps_the_visits(original, uses[last], tallies[last])
  }
}

proof fn joining_keeps_the_waste(
  original: Dimensions,
  uses: [Use],
  tallies: [List<Screen>],
  widths: [Pixels],
) {
  require all_stand_for(tallies, original, uses)
  decreases uses.size

  claim waste(bare(original), tallies.flat_map(tally => tally), widths)
    == whole_waste(original, uses, widths)

  if uses.size > 0 {
    last = uses.size - 1
    joining_keeps_the_waste(original, uses[..last], tallies[..last], widths)
    plain_tally_keeps_the_waste(original, uses[last], tallies[last], widths)
  }
}
