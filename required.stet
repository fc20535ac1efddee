// The widths at which a site needs every picture.

import ./layout { Pixels }

pub type RequiredWidth = u32 where it >= 1, "a required width can't be 0"

// Returns each width once, in ascending order.
pub fn different_widths(required: [RequiredWidth]) -> List<RequiredWidth> {
  var widths = required.sorted()
  widths.dedup()
  widths
}

// Returns the required widths that become versions of one picture, in ascending order. Nothing is
// enlarged, so the original stands in for the rest.
pub fn required_versions(required: [RequiredWidth], original_width: Pixels) -> List<Pixels> {
  different_widths(required).filter(width => width < original_width).map(width => Pixels(width))
}
