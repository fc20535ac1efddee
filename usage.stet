// One of the places where a picture appears, and what its visitors need of the picture.

part proofs/covering

import ./layout { Pixels, Rule, Screen, Slot, Widening, no_widening, shown_width, slot_on }
import ./picture { Dimensions, Need }
import ./terms/needs { covers, just_covers, needs_in }
import ./terms/slots { decides, fills, fills_scaled, is_in_range, spans }

pub type ShapeSide = u32 where 1 <= it <= 10_000

// The proportions of a box, such as 16:9.
pub data Shape { across: ShapeSide, down: ShapeSide }

// A place where a picture appears, such as a hero or a card, and the screens that see it there.
pub data Use {
  layout: List<Rule>,
  screens: List<Screen>,
  shape: Shape? = none,   // If there is one, the slot is such a box, and the picture covers it.
  is_lazy: Bool = false,  // If so, the picture isn't fetched where its slot's width is exactly 0.
}

// To cover a box that's taller in shape than itself, a picture has to overflow the box's sides.
pub fn Use.widening(self, original: Dimensions) -> Widening {
  shape = @shape else return no_widening
  times = Int(shape.down) * original.width
  over = Int(shape.across) * original.height
  if times > over { Widening { times, over } } else { no_widening }
}

// Returns how many device pixels wide the picture is drawn on a screen, rounded up.
pub fn Use.drawn_width(self, original: Dimensions, screen: Screen) -> i128 {
  claim every at, rule in @layout {
    if decides(@layout, at, screen) { just_covers(result, original, @shape, rule.slot, screen) }
  }

  claim if not @layout.any(rule => is_in_range(rule, screen)) {
    just_covers(result, original, @shape, Slot.fixed(screen.width), screen)
  }

  // It's only 0 if the slot has no room at all.
  claim result >= 0 and (result == 0) == (shown_width(@layout, screen) == 0)

  slot = slot_on(@layout, screen)
  drawn = slot.device_width(screen, @widening(original))
  proof widening_covers(self, original, drawn, slot, screen)
  proof if drawn > 0 { widening_covers(self, original, drawn - 1, slot, screen) }
  proof widening_covers(self, original, 0, slot, screen)
  drawn
}

// Returns the need of each row of the tally, in order. The needs of several uses can be joined and
// planned as one, whatever their layouts are.
pub fn Use.needs(self, original: Dimensions) -> List<Need> {
  claim result == needs_in(original, self)

  @screens.map(screen => {
    drawn = @drawn_width(original, screen)
    Need {
      width: Pixels(drawn.clamp(1, original.width)),
      visits: if @is_lazy and drawn == 0 { 0 } else { screen.visits },
    }
  })
}
