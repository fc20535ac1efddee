# Notes

## Rules that must always hold
1. No picture is enlarged beyond its original, in width or in height.
2. In every use, every listed screen gets exactly one file: the smallest chosen version that's wide
   enough, or the original if none is.
3. A picture never gets more versions than the limit, however many uses it has.
4. No other choice of widths that has the required ones (see 8), and is within the limit, wastes
   fewer pixels, over all the uses together.
5. The reported waste, and each use's share of it, is what the listed visitors really download
   beyond what they need.
6. Allowing one more version never increases the whole picture's waste. One use's share may rise.
7. On every whole width, a use's `sizes` gives the very width that its plan assumed.
8. Each required width below the original's is one of the versions, even if no visit needs it, and
   counts toward the limit.
9. On any window, `sizes` gives the drawn width under a rule that decides a whole width less than a
   pixel away, or fills the screen if such a width has no rule.
10. A required width at or above the original's gets no version, uses none of the limit, and isn't
    listed in the answer. The whole list still counts when it's checked against the limit.

## Other rules that a user would notice
- A screen that shows the picture wider than the original needs just the original, and wastes
  nothing. The blur that it sees isn't counted.
- A picture whose slot has no room, such as a hidden one, needs a width of 1 pixel, since a browser
  may still download it. So a plan may have a version that's 1 pixel wide. In a lazy use, such a row
  still gets that file, but counts as having no visits. Any part of a pixel is room.
- A shape never makes a picture narrower than its slot. Where it makes it wider, the need is worked
  out exactly and rounded up once, and the pixels that are cropped aren't waste.
- Every visit of every use is a download of its own, even if two uses are on one page.
- A version that isn't required is only generated if it lowers the waste, so there may be fewer than
  the limit. A limit of 0 is allowed, and gives every screen the original. The limit has no cap.
- If several plans with the required widths waste the same, the one with the fewest versions wins,
  and then the one whose narrowest version is narrowest, and so on up. The order of the tally or of
  the uses doesn't matter, and nor does splitting a tally between two like uses.
- The order of the required widths doesn't matter, and a repeated one counts once. A list with more
  different widths than the limit is refused, for all of a site's pictures or for none (see 10).
- A row with no visits gets a file, but doesn't affect the choice. Repeated rows add up. A tally
  with no visits at all, or an empty list of uses, gives only the required versions, and no waste.
- A height that falls on a half is rounded up.
- A rule's range includes both its ends, and `min_screen` can't be above `max_screen`.
- In `sizes`, a rule that meets an earlier one reaches a pixel into it. After a rule that ends at
  767, one that starts at 768 is written `(min-width: 767px)`. Other rules are written as given.
- The library counts a density or a percent exactly as it's given, so rounding one can move a need
  by a pixel. A screen 1152 wide needs 1920 at 1.6666, but at 1.6667 it needs 1921, which may get a
  version of its own.
- The sample builder rounds a density by README.md's rule, with a half going up, and checks its
  range after that. So it reads 1000.00001 as 1000, and refuses 0.00001.
- These ranges keep the arithmetic exact. A picture's sides and a screen's width are from 1 to
  2^31 - 1. A density is above 0 and at most 1000, with up to four decimal places. A percent is from
  0 to 10,000, with up to two places. There's at least one column. A shape's sides are from 1 to
  10,000. The visits of all the uses add up to less than 2^63, counting those that a lazy use hides.
- One bad row, rule or shape, or a required width of 0, refuses the whole call, and the error says
  where it is.
