// One of the places where a picture appears, and what its visitors need of the picture.

import ./layout { Pixels, Rule, Screen, Widening, no_widening, widened_width }
import ./picture { Dimensions }

pub type ShapeSide = u32 where 1 <= it <= 10_000

// The proportions of a box, such as 16:9.
pub data Shape { across: ShapeSide, down: ShapeSide }

// A place where a picture appears, such as a hero or a card, and the screens that see it there.
pub data Use {
  layout: List<Rule>,
  screens: List<Screen>,
  shape: Shape? = none,   // If there is one, the slot is such a box, and the picture covers it.
  is_lazy: Bool = false,  // If so, the picture isn't fetched where its slot's width is exactly 0.
}

// To cover a box that's taller in shape than itself, a picture has to overflow the box's sides.
pub fn Use.widening(self, original: Dimensions) -> Widening {
  shape = @shape else return no_widening
  times = Int(shape.down) * original.width
  over = Int(shape.across) * original.height
  if times > over { Widening { times, over } } else { no_widening }
}

// Returns a tally that needs the same widths of a picture that just fills the screen, row for row.
// Such tallies can be joined and planned as one, whatever their uses' layouts were.
pub fn Use.plain_tally(self, original: Dimensions) -> List<Screen> {
  widening = @widening(original)
  @screens.map(screen => {
    // This is rounded up, so it's only 0 if the slot has no room at all.
    drawn = widened_width(@layout, screen, widening)
    Screen {
      width: Pixels(drawn.clamp(1, original.width)),
      density: 1,
      visits: if @is_lazy and drawn == 0 { 0 } else { screen.visits },
    }
  })
}
