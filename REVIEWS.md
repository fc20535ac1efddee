# Reviews

## 2027-01-07, at 28bb938: no bug found

### What was tried
All of it went through the release crate, from Rust. There was no real browser to read `sizes`.
- 60,000 generated calls of `plan`, `plan_uses` and `plan_uses_requiring`, against a separate model
  in exact fractions. They had tiny pictures with many ties (against every set of widths), real
  sizes and the ends of each range, with shapes, lazy uses and required widths at and around the
  original's. Every field matched, and so did `sizes` at and beside each rule's ends.
- A bad value in each field, in each of those calls. All were refused.
- 10 million rows (1.6 s), 200,000 uses, 50,000 rules, a million required widths that repeat or are
  too wide, and limits from 6 to 2^32 - 1 on 8,000 different needs (5.5 s at worst). `plan` and
  `plan_uses` take as long as they did before required widths, within the machine's noise.
- 16 threads at once got the same answers. A thread with a 64 KB stack gets an error, and 128 KB
  is enough.
- The README's three examples, and the sample builder with an empty tally, one that's cut off
  mid-row, one pasted twice, a pipe and odd numbers.

### For the owner to decide
README.md or NOTES.md names each of these, so none counts as a bug, but each could hurt a user.
The original is 3000x2000 unless it's given, and a row is width@density x visits.

1. **A required width can be missing, with no warning.** A 1000x667 original with 600 and 1200
   required and a limit of 2 gets only 600x400. A 1200x800 original has no 1200 among its versions
   either. A builder that links to every picture's 1200 file gets dead links, unless it checks
   `versions` itself. Should the answer list the required widths that the original stands in for?
   At a limit of 1, the 1000x667 picture is refused, though only one width applies to it.
2. **A rounded density can miss a required width by one pixel.** NOTES.md says to round a density to
   four places, which makes five thirds 1.6667. With no layout rules, the row 1152@1.6667 x 100 and
   1920 required, a limit of 2 gives both 1920 and 1921. At a limit of 1 the row gets the original,
   with a reported waste of 3,539,199 per visit. The real screen needs exactly 1920, and at 1.6666
   it gets that, with no waste. Should the advice be to round down?
3. **A zoomed window can fall between two rules.** Fixed at 100 up to 767, and at 200 from 768, a
   use's `sizes` is `(max-width: 767px) 100px, (min-width: 768px) 200px, 100vw`. On a window 767.5
   wide that gives 767.5 pixels, so the visitor downloads a far larger file. Starting the second
   rule at 767, as README.md advises, gives 200. Should `sizes` close such gaps itself?
