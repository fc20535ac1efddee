// The claims' terms for what a choice of widths leads to: the waste, and the rows of each file.

import ./needs { needs_in, use_fetches }
import ./widths { served }
import ../delivery { Plan, Version }
import ../layout { Pixels }
import ../picture { Dimensions, Need }
import ../usage { Use }

// The pixels in a file of some width.
pub spec fn area(original: Dimensions, width: Int) -> Int {
  width * max((width * original.height + original.width / 2) / original.width, 1)
}

// A wider file always has more pixels.
pub proof fn area_grows(original: Dimensions, narrower: Int, wider: Int) {
  require 0 <= narrower <= wider

  claim 0 <= area(original, narrower) <= area(original, wider)
  claim if narrower < wider { area(original, narrower) < area(original, wider) }
}

// The pixels that a row's visits download beyond their need, if these widths are generated.
pub spec fn row_waste(original: Dimensions, need: Need, widths: [Pixels]) -> Int {
  file = served(widths, original.width, need.width)
  need.visits * (area(original, file) - area(original, need.width))
}

pub spec fn waste(original: Dimensions, needs: [Need], widths: [Pixels]) -> Int {
  needs.sum(need => row_waste(original, need, widths))
}

pub spec fn share(original: Dimensions, use: Use, widths: [Pixels]) -> Int {
  waste(original, needs_in(original, use), widths)
}

pub spec fn whole_waste(original: Dimensions, uses: [Use], widths: [Pixels]) -> Int {
  uses.sum(use => share(original, use, widths))
}

// The waste of an average visit, rounded up.
pub spec fn average(total: Int, visits: Int) -> Int {
  claim if visits > 0 and total >= 0 { (result - 1) * visits < total <= result * visits }

  (total + max(visits, 1) - 1) / max(visits, 1)
}

// The positions of the rows that get the file of some width, in order.
pub spec fn audience(original: Dimensions, needs: [Need], widths: [Pixels], width: Int) -> [Int] {
  claim every index: Int {
    result.has(index)
      == (0 <= index < needs.size and served(widths, original.width, needs[index].width) == width)
  }

  last = needs.last() else return []
  earlier = audience(original, needs[..needs.size - 1], widths, width)
  gets_it = served(widths, original.width, last.width) == width
  if gets_it { earlier + [needs.size - 1] } else { earlier }
}

// Whether a file has the original's shape, and lists just the rows that it's the smallest for.
pub spec fn serves(file: Version, original: Dimensions, needs: [Need], widths: [Pixels]) -> Bool {
  file.width <= original.width
    and file.height == original.height_at(file.width)
    and file.screens == audience(original, needs, widths, file.width)
}

// Whether a plan says what these widths mean for one use.
pub spec fn is_plan_of(plan: Plan, original: Dimensions, use: Use, widths: [Pixels]) -> Bool {
  needs = needs_in(original, use)
  plan.widths() == widths
    and plan.original.width == original.width
    and (every version in plan.versions { serves(version, original, needs, widths) })
    and serves(plan.original, original, needs, widths)
    and plan.total_waste == share(original, use, widths)
    and plan.expected_waste == average(plan.total_waste, use_fetches(use))
}
