# Notes

## Open questions
- **Does the original count toward the limit on versions?** We say no. SPEC.md gives a screen "the
  original if none is" wide enough, so the original is always there and needs no resizing. A limit
  of 3 means up to three new files, and a site that can publish only three in all should pass 2.
- **Can one picture have several layouts,** such as a hero on one page and a thumbnail on another?
  SPEC.md speaks of one width for each picture on each screen, so a picture has one layout. Plan
  each use of it separately.

## Rules that must always hold
1. No picture is enlarged beyond its original, in width or in height.
2. Every listed screen gets exactly one file: the smallest chosen version that's wide enough, or
   the original if none is.
3. A picture never gets more versions than the limit.
4. No other choice of widths within the limit wastes fewer pixels.
5. The reported waste is what the listed visitors really download beyond what they need.
6. Allowing one more version never increases the reported waste.
