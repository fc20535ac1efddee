// The widths at which a site needs every picture.

import ./layout { Pixels }
import ./terms/widths { include, include_below, rise_below }

pub type RequiredWidth = u32 where it >= 1, "a required width can't be 0"

// Returns each width once, in ascending order.
pub fn different_widths(required: [RequiredWidth]) -> List<RequiredWidth> {
  claim every j in 0..result.size {
    every i in 0..j { result[i] < result[j] }
  }

  claim every width: RequiredWidth { result.has(width) == required.has(width) }

  var widths = required.sorted()
  widths.dedup()
  widths
}

// Returns the required widths that become versions of one picture, in ascending order. Nothing is
// enlarged, so the original stands in for the rest.
pub fn required_versions(required: [RequiredWidth], original_width: Pixels) -> List<Pixels> {
  claim result.size <= different_widths(required).size and rise_below(result, original_width)
  claim every widths: [Pixels] {
    include(widths, result) == include_below(widths, required, original_width)
  }

  different_widths(required).filter(width => width < original_width).map(width => Pixels(width))
}
