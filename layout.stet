// Works out how wide a picture appears on a screen.

must only panic explicitly

import ./terms/slots { decides, fills_scaled, is_in_range, just_fills }

// A width or a height. The upper limit is that of a PNG file.
pub type Pixels = u32 where 1 <= it <= 2_147_483_647

// A number with two decimal places.
pub type Percent = Decimal(2)

// Device pixels for each CSS pixel, as in `devicePixelRatio`, with four decimal places.
pub type Density = Decimal(4)

// One row of the tally: a kind of screen, and how often it was seen.
pub data Screen {
  width: Pixels,  // The width of the browser's window, in CSS pixels.
  density: Density,
  visits: u64,
} where 0 < density <= 1000, "a density has to be above 0, and at most 1000"

// A width that follows the screen's. In CSS it's `(min(percent vw, max_width) - gaps) / columns`.
pub data Fluid {
  percent: Percent = 100,  // The container's share of the screen's width.
  max_width: u32? = none,  // The most that the container grows to, in CSS pixels.
  gaps: u32 = 0,           // All the padding and gutters across the container, in CSS pixels.
  columns: u32 = 1,        // How many equal columns share the rest. The picture fills one.
}
  where 0 <= percent <= 10_000, "a percent has to be from 0 to 10000",
    columns >= 1, "there has to be at least one column"

// The room that a page gives a picture: so many CSS pixels, or a share of the screen.
pub type Slot = fixed(u32) | fluid(Fluid)

// Gives a picture its slot on screens whose width is in a range, as a media query does.
pub data Rule {
  slot: Slot,
  min_screen: u32 = 0,      // The narrowest screen that this applies to, in CSS pixels.
  max_screen: u32? = none,  // The widest, if there's a limit.
} where min_screen <= (max_screen else min_screen), "min_screen can't be above max_screen"

// A side of a picture times a side of a box's shape.
pub type Factor = Int where 1 <= it <= 2_147_483_647 * 10_000

// A picture that's cropped at its sides is drawn `times / over` as wide as its slot.
pub data Widening { times: Factor, over: Factor }

pub const no_widening = Widening { times: 1, over: 1 }

// Returns how many device pixels wide a picture appears on a screen, rounded up. As with HTML's
// `sizes`, the first rule that applies decides, and if none does, the picture fills the screen.
export fn shown_width(layout: [Rule], screen: Screen) -> u64 {
  claim never panics
  claim every at, rule in layout {
    if decides(layout, at, screen) { just_fills(result, rule.slot, screen) }
  }

  claim if not layout.any(rule => is_in_range(rule, screen)) {
    just_fills(result, Slot.fixed(screen.width), screen)
  }

  u64(slot_on(layout, screen).device_width(screen, no_widening))
}

pub fn slot_on(layout: [Rule], screen: Screen) -> Slot {
  rule = layout.first_where(rule => rule.applies_to(screen))
  rule?.slot else Slot.fixed(screen.width)
}

fn Rule.applies_to(self, screen: Screen) -> Bool {
  @min_screen <= screen.width <= (@max_screen else screen.width)
}

pub fn Rule.is_for_every_screen(self) -> Bool { @min_screen == 0 and @max_screen is none }

// CSS lengths are kept in 10,000ths of a pixel, in which any percent of a screen's width is whole.
const parts_per_pixel = 10_000
const units_per_density = 10_000

// The only rounding is in the last step, so a width that's exactly whole is never one too large.
pub fn Slot.device_width(self, screen: Screen, widening: Widening) -> i128 {
  claim result >= 0 and fills_scaled(result, self, screen, widening.times, widening.over)
  claim result == 0 or not fills_scaled(result - 1, self, screen, widening.times, widening.over)

  (parts, columns) = match self {
    :fixed(width) => (Int(width) * parts_per_pixel, 1)
    :fluid(fluid) => (fluid.content_parts(screen), Int(fluid.columns))
  }

  divisor = i128(columns) * parts_per_pixel * units_per_density * widening.over
  (i128(parts) * screen.density.units * widening.times + divisor - 1) / divisor
}

// Returns the room that's left for the columns. As in CSS, gaps that don't fit leave none.
fn Fluid.content_parts(self, screen: Screen) -> Int {
  var container = Int(screen.width) * @percent.units
  if @max_width is some(most) { container = min(container, Int(most) * parts_per_pixel) }
  max(container - Int(@gaps) * parts_per_pixel, 0)
}
