# Notes

## Rules that must always hold
1. No picture is enlarged beyond its original, in width or in height.
2. In every use, every listed screen gets exactly one file: the smallest chosen version that's wide
   enough, or the original if none is.
3. A picture never gets more versions than the limit, however many uses it has.
4. Each required width below the original's is one of the versions, even if no visit needs it, and
   counts toward the limit. One at or above the original's gets no version, uses none of the limit
   and isn't listed in the answer, but it still counts when the list is checked against the limit.
5. No other choice of widths that keeps rules 3 and 4 wastes fewer pixels, over all the uses
   together.
6. The reported waste, and each use's share of it, is what the listed visitors really download
   beyond what they need.
7. Allowing one more version never increases the whole picture's waste. One use's share may rise.
8. On any window, a use's `sizes` gives the drawn width under a rule that decides a whole width less
   than a pixel away, or fills the screen if such a width has no rule. So on a whole width, it gives
   the very width that the plan assumed.

## Other rules that a user would notice
These are the ones that neither SPEC.md nor README.md gives.
- A screen that shows the picture wider than the original wastes nothing. The blur that it sees
  isn't counted.
- A picture whose slot has no room, such as a hidden one, needs a width of 1 pixel, since a browser
  may still download it. So a plan may have a version that's 1 pixel wide. In a lazy use, such a row
  still gets a file. Any part of a pixel is room.
- The pixels that a shape crops aren't waste.
- A limit of 0 is allowed, and gives every screen the original. The limit has no cap.
- An empty list of uses, or uses with no visits, give only the required versions, and no waste.
- A rule's range includes both its ends, and `min_screen` can't be above `max_screen`.
- In `sizes`, a rule is stretched by a pixel only where it meets an earlier one. After a rule that
  ends at 767, one that starts at 768 is written `(min-width: 767px)`.
- A percent counts exactly as it's given, so rounding one can move a need by a pixel.
- When the sample builder rounds a density, a half goes up, and the range is checked after that. So
  it reads 1000.00001 as 1000, and refuses 0.00001.
- These ranges keep the arithmetic exact, and one value outside them refuses the whole call. A
  picture's sides and a screen's width are from 1 to 2^31 - 1. A density is above 0 and at most
  1000. A percent is from 0 to 10,000, with up to two decimal places. There's at least one column. A
  shape's sides are from 1 to 10,000. The visits of all the uses add up to less than 2^63, counting
  those that a lazy use hides.
