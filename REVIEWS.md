# Reviews

## 2027-01-07, at 28bb938: no bug found

### What was tried
All of it went through the release crate, from Rust. There was no real browser to read `sizes`.
- 60,000 generated calls of `plan`, `plan_uses` and `plan_uses_requiring`, against a separate model
  in exact fractions. They had tiny pictures with many ties (against every set of widths), real
  sizes and the ends of each range, with shapes, lazy uses and required widths at and around the
  original's. Every field matched, and so did `sizes` at and beside each rule's ends.
- A bad value in each field, in each of those calls. All were refused.
- 10 million rows (1.6 s), 200,000 uses, 50,000 rules, a million required widths that repeat or are
  too wide, and limits from 6 to 2^32 - 1 on 8,000 different needs (5.5 s at worst). `plan` and
  `plan_uses` take as long as they did before required widths, within the machine's noise.
- 16 threads at once got the same answers. A thread with a 64 KB stack gets an error, and 128 KB
  is enough.
- The README's three examples, and the sample builder with an empty tally, one that's cut off
  mid-row, one pasted twice, a pipe and odd numbers.

### For the owner to decide
README.md or NOTES.md names each of these, so none counts as a bug, but each could hurt a user.
The original is 3000x2000 unless it's given, and a row is width@density x visits.

1. **A required width can be missing, with no warning.** A 1000x667 original with 600 and 1200
   required and a limit of 2 gets only 600x400. A 1200x800 original has no 1200 among its versions
   either. A builder that links to every picture's 1200 file gets dead links, unless it checks
   `versions` itself. Should the answer list the required widths that the original stands in for?
   At a limit of 1, the 1000x667 picture is refused, though only one width applies to it.
2. **A rounded density can miss a required width by one pixel.** NOTES.md says to round a density to
   four places, which makes five thirds 1.6667. With no layout rules, the row 1152@1.6667 x 100 and
   1920 required, a limit of 2 gives both 1920 and 1921. At a limit of 1 the row gets the original,
   with a reported waste of 3,539,199 per visit. The real screen needs exactly 1920, and at 1.6666
   it gets that, with no waste. Should the advice be to round down?
3. **A zoomed window can fall between two rules.** Fixed at 100 up to 767, and at 200 from 768, a
   use's `sizes` is `(max-width: 767px) 100px, (min-width: 768px) 200px, 100vw`. On a window 767.5
   wide that gives 767.5 pixels, so the visitor downloads a far larger file. Starting the second
   rule at 767, as README.md advises, gives 200. Should `sizes` close such gaps itself?

## 2027-01-07, at 28363cb: no bug found in a second look

### What was tried
This looked where the review above didn't, again through the release crate, with no real browser.
- 6,000 plans with up to hundreds of needs, versions and required widths, against a plain table
  search. Half were evenly spaced, so as to tie. Requiring some or all of a plan's own widths gave
  the same plan, and dividing each row's visits between two uses kept its widths and waste. Each
  file listed its rows once and in order.
- The crate's `borrowed` calls, which no test uses. On 30,000 inputs, some of them bad, they gave the
  same answers and errors as the others. Junk in a `Screen`'s padding changed nothing.
- A builder that stays up. Memory was flat over 900,000 calls that were answered, refused or under a
  small memory limit, and some 30,000 short-lived threads. Under each of 55 memory limits, a call
  gave the whole answer or an error, and the next call was right.
- Debug and link-time optimized callers, a call after `fork`, and valgrind, which reported nothing.
- Two million rows in nine orders and spreads (0.35 s at most, or 2.4 s if nearly every need
  differs), and 10,000 pictures of three uses each (4 s). Required widths that were bunched low,
  bunched high or spread out never slowed the search.
- Every allowed density, printed and parsed back, and odd spellings of numbers. The sample builder
  read a link and a million rows. It refused UTF-16, quoted fields, semicolons, bare carriage
  returns, a thousands comma and its own output.

### For the owner to decide
The three above are still open. README.md or NOTES.md names these too, so none counts as a bug. The
original is 3000x2000.

4. **With two uses on one page, a plan that reports less waste can download more.** Take a hero with
   no layout rules and a use that's fixed at 380, each with the row 390@3 x 100. A limit of 1 gives
   1170 to both, and reports 23,100 wasted per visit. A limit of 2 gives them 1170 and 1140, and
   reports none. But a browser fetches a file once per page, so following the second plan takes
   1,779,000 pixels, where the first takes 912,600. Should a caller be able to say that uses share a
   page?
5. **A screen with no visits yet can get the original, while the limit goes unused.** With no layout
   rules, the rows 390@3 x 500 and 393@3 x 0 and a limit of 5, the only version is 1170. The second
   phone needs 1179, so it gets 6,000,000 pixels for 926,694, as it would if it weren't listed.
   Likewise a new page with no visits sends the original to a slot that's fixed at 96. Both report
   no waste. Should README.md advise a visit for each likely screen, or a few required widths?
6. **A version that fits exactly leaves no room for a browser's rounding.** This was only simulated,
   by taking the first file whose width over the `sizes` length is at least the density. With three
   columns, the row 1280@1.8 x 100 and a limit of 1, the version is 768, `sizes` is
   `calc(100vw / 3)`, and there's no waste. In 64-bit floats that file's density is
   1.7999999999999998, so such a browser would take the original. It happened in 683 of 1.6 million
   one-row plans, at densities of 0.9, 1.8 and 2.8125, and never at 1, 1.25, 1.5, 2, 2.625 or 3.
   Could someone try that case in real browsers?
