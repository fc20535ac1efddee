# srcset

A website usually publishes each picture at a few widths, and lets the browser pick one. This
library chooses those widths, so that your visitors download the fewest pixels that they don't need.
It also writes the `sizes` attribute that the browser picks by. You resize the files yourself. It's
written in Stet and called from Rust.

## Giving a page its widths and its `sizes`
You give the library four things:
- The **original** is the full-size picture, of which it needs just the width and the height.
- The **layout** is a list of rules that say how wide the page shows the picture on each screen.
- The **tally** has a row for each kind of screen that visits. A row gives the window's width in CSS
  pixels, its **density** (`devicePixelRatio`), and the number of visits.
- The **limit** is the most **versions**, or smaller copies of the original, that you'll generate.

A **use** is one place where the picture appears, with its own layout and tally. This program plans
a photo that has one use:
```rust
use stet_srcset::{plan_uses, Dimensions, Fluid, Rule, Screen, Slot, Use};

fn main() -> Result<(), Box<dyn std::error::Error>> {
    let original = Dimensions { width: 3000, height: 2000 };

    // The photo fills a phone's screen, and from 768 pixels up it's one of three columns.
    let column = Slot::Fluid(Fluid { columns: 3, ..Fluid::default() });
    let layout = vec![Rule { slot: column, min_screen: 768, max_screen: None }];

    // These are the screens that have visited the page.
    let tally = vec![
        Screen { width: 390, density: "3".parse()?, visits: 500 },
        Screen { width: 412, density: "2.625".parse()?, visits: 200 },
        Screen { width: 1920, density: "1".parse()?, visits: 300 },
    ];

    // The photo appears in one place, and may have up to two versions.
    let made = plan_uses(&original, &[Use::with_defaults(layout, tally)], 2)?;

    let mut srcset = String::new();
    for version in &made.versions {
        println!("Resize the photo to {}x{}.", version.width, version.height);
        srcset += &format!("photo-{0}.jpg {0}w, ", version.width);
    }
    println!("An average visit wastes {} pixels.", made.expected_waste);
    println!("<img srcset=\"{srcset}photo.jpg {}w\"", original.width);
    println!("     sizes=\"{}\">", made.uses[0].sizes);
    Ok(())
}
```
To run it, build the library as a crate, and then run the copy that's in hosts/rust/examples:

    stet release srcset.stet --lib rust -o dist/rust
    cargo run --manifest-path hosts/rust/Cargo.toml --example page

```text
Resize the photo to 640x427.
Resize the photo to 1170x780.
An average visit wastes 26496 pixels.
<img srcset="photo-640.jpg 640w, photo-1170.jpg 1170w, photo.jpg 3000w"
     sizes="(min-width: 768px) calc(100vw / 3), 100vw">
```
The desktop gets the narrower version, and the two phones share the wider one. To call the library
from your own crate, add `stet_srcset = { path = "dist/rust" }` to its dependencies, with the path
as it is from there.

## The calls
- `plan_uses(original, uses, limit)` chooses one set of versions for all of a picture's uses. For
  each use, it returns the `sizes` text and a `plan`. That lists every version and the original,
  with the rows of the use's tally that each serves, and gives the use's share of the waste.
- `plan_uses_requiring(original, uses, limit, required)` does the same around widths that your site
  has to have, such as 1200 for sharing cards.
- `plan(picture, screens, limit)` plans one layout and one tally, and writes no `sizes`.
- `shown_width(layout, screen)` returns how many device pixels wide a picture appears, rounded up.

Bad input, such as a width or a density of 0, gives an `InvalidArgument` error. It names the broken
rule and its place, such as `uses[1].screens[2]`. NOTES.md has the ranges.

hosts/rust is a small site builder that reads its tally from a file. Here its limit is 3:

    cargo run --manifest-path hosts/rust/Cargo.toml -- hosts/rust/screens.csv 3

## What goes in
- **A rule** gives the picture a **slot** on a range of screen widths. As with HTML's `sizes`, the
  first rule whose range has the screen's width decides, and if none does, the picture fills the
  screen. A slot's width is either a fixed number of CSS pixels, or a share of the screen's:
  `(min(percent vw, max_width) - gaps) / columns`.
- **The order** of a tally or of the uses doesn't matter. Repeated rows add up, even across two uses
  that are otherwise the same. A row with no visits gets a file, but doesn't affect the choice.
- **A density** has up to four decimal places, and counts exactly as it's given. Round what the
  browser reports to six places, then drop the last two, as the sample builder does. So
  1.6666666269302368 becomes 1.6666, and 0.8999999761581421 becomes 0.9.
- **A shape,** such as 16:9, makes a use's slot a box that the picture covers, as with `object-fit:
  cover`. The picture is drawn at the slot's width times (down / across) times (original width /
  original height), or at the slot's width if that's more. Versions keep the original's shape.
- **A lazy use** isn't fetched where its slot's width is exactly 0, so those visits don't count.
  Give its `img` `loading="lazy"`, and hide it there.
- **A required width** is one of the versions even if no visit needs it, and counts toward the
  limit. The list's order doesn't matter, and a repeated width counts once. A list that has a 0, or
  more different widths than the limit, is refused, whatever the picture's size.
- **A required width at or above the original's** gets no version, uses none of the limit and isn't
  listed in the answer, since nothing is enlarged. Use the original in its place.

## What comes out
- **A screen's need** is the fewest device pixels that fill its slot, and cover its box if the use
  has a shape. It's rounded up just once, and is from 1 pixel to the original's width.
- **A version** that isn't required is only chosen if it lowers the waste, so there may be fewer
  than the limit.
- **The original** is always published, and doesn't count toward the limit. List it in your `srcset`
  after the versions. `plan.original.screens` has the rows that get it.
- **Waste** is the pixels (width times height) of the file that a screen gets, less those of a file
  of just the width that it needs. `total_waste` adds that up over every visit, and `expected_waste`
  is the average, rounded up. A use's share is averaged over its own visits.
- **`sizes`** goes into the attribute as it stands. On any whole screen width it gives exactly the
  drawn width, by CSS's `calc`, `min` and `max`.
- **A zoomed window** can have a width between two whole ones, such as 767.2. Of the rules that
  decide 767 and 768, `sizes` then follows the one that comes later in the layout, and filling the
  screen counts as last. The slot is worked out from the window's real width. So rules needn't
  overlap.

## Limits
- Two uses on one page count as two downloads, though a browser fetches a shared file once. So a
  plan that reports less waste can make that page download more.
- A screen or a page with no visits yet can get the original. Give each likely screen one visit, or
  require a few widths.
- A version may fit with nothing to spare, so a browser's own rounding could take the next file up.
  No real browser has been tried.
- The rule for rounding a density can leave a need a pixel short. It can also leave one a pixel
  over, if the true density is no more than 0.0000005 below a four-place number. A window 1705 wide
  that fills a display of 1920 is taken to have a density of 1.1261, and so to need 1921.

## Time and memory
With a handful of versions, a picture takes about 2 ms for a tally of 5,000 rows, and a tenth of a
second for a million. The search's time grows with the number of different needed widths times the
limit, and its memory with that number times the limit's square root. Choosing 7,700 of 8,000 widths
takes 5 seconds and 25 MB. `plan_uses` takes a quarter of a second for a million rows in ten uses.
Its answer grows with the uses times the versions, so 1,000 uses of 7,700 versions take 600 MB.
A required width costs the search no more than another needed width does. The `sizes` of a layout
with 50,000 rules takes 5 to 10 ms.

## What's proved
`stet prove` proves these for every input that a call accepts. The ranges and the list of required
widths are checked on every call, and the proofs start from input that has passed. They hold for all
three planning calls, except where one is named.
- **`shown_width` and each need follow the layout,** as it's described above. `shown_width` is never
  less on a denser screen of the same width. If no slot is above 100% or fixed wider than the
  screen, it's never more than for a picture that fills the screen. For such a picture at a density
  of 1, it's exactly the screen's width.
- **Nothing is enlarged, and the limit is kept.** Each version is narrower than the original, and no
  taller. Its height keeps the proportions to the nearest pixel, with a half going up, and is at
  least 1. Each required width below the original's is a version.
- **Every listed screen gets the smallest version that's wide enough,** or the original if none is.
  A file lists just the rows that it serves, once each and in order.
- **The reported waste is that of the returned versions,** in total, on average and for each use.
  The shares add up to the total. A row's visits are left out if its use is lazy and its slot has no
  room, and never otherwise.
- **No other choice of widths wastes less,** if it keeps to the limit and has the required widths
  below the original's. In a tie, the plan has the fewest versions, and then the narrowest first
  version, and so on up.
- **A higher limit never raises the picture's total or expected waste,** and nor does dropping a
  required width. One use's share may rise.
- **The way that the input is listed changes neither the widths nor the picture's waste.** In
  `plan`, that's proved for reordering the tally, splitting a row's visits between two rows, and
  adding a row with no visits. In `plan_uses`, it's proved for reordering the uses, and dividing a
  use's rows between two like uses. In `plan_uses_requiring`, it's proved for reordering and
  repeating the required widths.
- **The calls agree on the widths and the picture's waste.** One use with no shape that isn't lazy
  gets those of `plan`. If no required width is below the original's, `plan_uses_requiring` gives
  those of `plan_uses`. In `plan`, a tally with no visits gives no versions and no waste.
- **The rules that `sizes` is written from follow the layout.** Each whole width keeps its rule, or
  still has none. A window between two whole widths gets the later of their rules, or none if either
  has none. Writing the text is only tested.
- **Planning ends, with no overflow and no index out of range,** and `shown_width` doesn't panic.
  Planning could still run out of memory or stack.

The claims state the layout formula and the meaning of waste in their own words, in terms/. Nothing
checks those against a real browser.

## What's only tested
`stet test --scripts` runs the tests, in Stet and in Rust.
- A use's `sizes` is valid, gives the width that its plan assumed, and follows the right rule on a
  zoomed window. A strict reader works it out in exact fractions, for generated layouts and shapes.
  No real browser has read it.
- Dividing one row's visits between two like uses changes neither the widths nor the waste.
- Bad input is refused with the right message, and the ends of each range are accepted.
- Values pass unchanged between Rust and Stet. The example above prints what's shown, and the sample
  builder reads a tally and rounds a density as it should.
- A million rows can be planned, and `plan` stays within 16 MB on 3,000 different widths, at a
  sample of limits from 0 to the largest. The times and the memory above were measured by hand.

As a second opinion on the claims, the tests also compare widths with a model in exact fractions,
and plans with slow searches of every width, in Stet and in Rust.

## Where things are
| File | What it has |
|-|-|
| srcset.stet | `plan`, `plan_uses` and `plan_uses_requiring`, and their claims |
| layout.stet | Screens, rules and slots, and `shown_width` |
| picture.stet, usage.stet | A picture's size when it's scaled, and the `Need` of each row of a tally |
| visits.stet, required.stet | Counting a call's visits, and which required widths become versions |
| choice.stet | Choosing the widths from the needs, by the files on the next line |
| candidates.stet, shortlist.stet, search.stet | What a candidate is, finding the candidates, and picking the best |
| delivery.stet | Each row's file, and the waste |
| zoom.stet, sizes.stet | The rules that `sizes` lists, and its text |
| terms/ | The words that the claims are stated in, none of which is built |
| proved.stet, proved_*.stet, proofs/ | What follows from the claims, and the proofs |
| *.tests | The tests of the module that has the same name |
| tests/plan_model.tests, tests/layout_model.tests, tests/browser.tests | The slow models, and the reader of `sizes` |
| tests/samples.tests, tests/layouts.tests, tests/fraction.tests | The inputs and the arithmetic that tests share |
| The rest of tests/ | Worked examples, and generated tests of whole plans |
| hosts/rust, test/hosts.sh | The sample builder, the example and the Rust tests, and the script that runs them |
| SPEC.md, NOTES.md | The owner's brief, and the rules that must always hold or aren't given here |
