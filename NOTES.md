# Notes

## Open questions
- **Does the original count toward the limit on versions?** We say no. SPEC.md gives a screen "the
  original if none is" wide enough, so the original is always there and needs no resizing. A limit
  of 3 means up to three new files, and a site that can publish only three in all should pass 2.
- **Can one picture have several layouts,** such as a hero on one page and a thumbnail on another?
  SPEC.md speaks of one width for each picture on each screen, so a picture has one layout. Plan
  each use of it separately.
- **Does a screen that hides the picture download it?** We say yes, so hidden screens can win a
  version that's 1 pixel wide, and leave one fewer for those that show it. If your pages don't fetch
  hidden pictures, those screens shouldn't count. For now, pass them with 0 visits.
- **Should one bad row refuse the whole tally?** We say yes, and the error names the row. Analytics
  can report a width of 0, so the caller has to filter those out. The library could skip them, but
  then not every listed screen would get a file.
- **Should the limit on versions have a cap?** We say no, as SPEC.md has none. A limit in the
  thousands can take many seconds. A cap would bound that, and refuse callers who pass a huge limit
  to mean "as many as help".

## Rules that must always hold
1. No picture is enlarged beyond its original, in width or in height.
2. Every listed screen gets exactly one file: the smallest chosen version that's wide enough, or
   the original if none is.
3. A picture never gets more versions than the limit.
4. No other choice of widths within the limit wastes fewer pixels.
5. The reported waste is what the listed visitors really download beyond what they need.
6. Allowing one more version never increases the reported waste.

## Other rules that a user would notice
- A screen that shows the picture wider than the original needs just the original, and wastes
  nothing. The blur that it sees isn't counted.
- A picture whose slot has no room, such as a hidden one, needs a width of 1 pixel, since a browser
  may still download it. So a plan may have a version that's 1 pixel wide.
- A version is only generated if it lowers the waste, so there may be fewer than the limit. A limit
  of 0 is allowed, and gives every screen the original.
- If several plans waste the same, the one with the fewest versions wins, and then the one whose
  narrowest version is narrowest, and so on up. The order of the tally doesn't matter.
- A row with no visits gets a file, but doesn't affect the choice. Repeated rows add up. A tally with
  no visits at all gives no versions and no waste.
- A height that falls on a half is rounded up.
- A rule's range includes both its ends, and `min_screen` can't be above `max_screen`.
- A density or a percent counts exactly as it's given, so rounding one can move a need by a pixel. A
  screen 1152 wide at five thirds needs 1920, but at 1.6667 it needs 1921, which may get a version
  of its own.
- These ranges keep the arithmetic exact. A picture's sides and a screen's width are from 1 to
  2^31 - 1. A density is above 0 and at most 1000, with up to four decimal places, so round what a
  browser reports to four. A percent is from 0 to 10,000, with up to two places. There's at least
  one column. The visits add up to less than 2^63.
