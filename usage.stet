// One of the places where a picture appears, and what its visitors need of the picture.

import ./layout { Pixels, Rule, Screen, shown_width }
import ./picture { Dimensions }

// A place where a picture appears, such as a hero or a card, and the screens that see it there.
pub data Use { layout: List<Rule>, screens: List<Screen> }

// Returns a tally that needs the same widths of a picture that just fills the screen, row for row.
// Such tallies can be joined and planned as one, whatever their uses' layouts were.
pub fn Use.plain_tally(self, original: Dimensions) -> List<Screen> {
  @screens.map(screen => Screen {
    width: Pixels(shown_width(@layout, screen).clamp(1, u64(original.width))),
    density: 1,
    visits: screen.visits,
  })
}
