// A picture, its size when it's scaled down, and what a screen needs of it.

import ./layout { Pixels, Rule, Screen, shown_width }
import ./terms/needs { need_of, needs_of }
import ./terms/plans { area }

// Both sides of a picture are below 2^31, so none has more pixels than this. That keeps what 2^63
// visits download within an i128.
pub const max_area = 1 << 62

// A file's size in pixels.
pub data Dimensions { width: Pixels, height: Pixels }

// An original's size in pixels, and the rules that lay it out on the page.
pub data Picture { width: Pixels, height: Pixels, layout: List<Rule> }

// All that planning has to know of a row of a tally: so many visits need a file of just this width.
pub data Need { width: Pixels, visits: u64 }

pub fn Picture.dimensions(self) -> Dimensions { Dimensions { width: @width, height: @height } }

// Returns the height that keeps the picture's shape, to the nearest pixel and at least 1.
pub fn Dimensions.height_at(self, width: Pixels) -> Pixels {
  require width <= @width

  claim result <= @height
  claim if width == @width { result == @height }
  claim 2 * (Int(result) * @width - Int(width) * @height).abs() <= @width
    or (result == 1 and Int(width) * @height < @width)

  // A height that falls on a half is rounded up.
  claim 2 * Int(width) * @height < (2 * Int(result) + 1) * @width

  Pixels(max((Int(width) * @height + @width / 2) / @width, 1))
}

// Returns how many pixels a file of this width has.
pub fn Dimensions.area_at(self, width: Pixels) -> Int {
  require width <= @width

  claim result == area(self, width)

  Int(width) * @height_at(width)
}

// Returns the width of the file that would suit a screen exactly. No file is wider than the
// original or narrower than a pixel, however wide the picture is shown.
pub fn Picture.needed_width(self, screen: Screen) -> Pixels {
  claim result == need_of(self, screen).width

  Pixels(shown_width(@layout, screen).clamp(1, u64(@width)))
}

// Returns the need of each row of a tally, in order.
pub fn Picture.needs(self, screens: [Screen]) -> List<Need> {
  claim result == needs_of(self, screens)

  screens.map(screen => Need { width: @needed_width(screen), visits: screen.visits })
}
