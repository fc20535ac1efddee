# srcset

A library that chooses which widths of each website picture to generate, so that visitors download
the fewest pixels that they don't need. It's written in Stet and called from Rust.

Give `plan` a picture's size and layout, a tally of your visitors' screens, and a limit on versions.
It returns the sizes to generate, the screens that each serves, and the waste. You resize the files.
For a picture that appears in several places, `plan_uses` chooses one set of versions for them all,
and writes each place's `sizes` attribute. `plan_uses_requiring` does the same around widths that
your site requires.

## Using it
Build the crate, and add `stet_srcset = { path = "dist/rust" }`, by its path from your own crate, to
your dependencies.

    stet release srcset.stet --lib rust -o dist/rust

```rust
use stet_srcset::{plan, Fluid, Picture, Rule, Screen, Slot};

fn main() -> Result<(), Box<dyn std::error::Error>> {
    // It's as wide as a phone, and from 768 pixels up it's one of three columns.
    let grid = Fluid { max_width: Some(1200), gaps: 60, columns: 3, ..Fluid::default() };
    let layout = vec![Rule { slot: Slot::Fluid(grid), min_screen: 768, max_screen: None }];
    let picture = Picture { width: 3000, height: 2000, layout };
    let screens = [
        Screen { width: 390, density: "3".parse()?, visits: 500 },
        Screen { width: 412, density: "2.625".parse()?, visits: 200 },
        Screen { width: 1920, density: "1".parse()?, visits: 300 },
    ];

    let plan = plan(&picture, &screens, 2)?;
    for version in &plan.versions {
        println!("{}x{} for screens {:?}", version.width, version.height, version.screens);
    }
    println!("{} pixels wasted per visit", plan.expected_waste);
    Ok(())
}
```
```text
380x253 for screens [2]
1170x780 for screens [0, 1]
26496 pixels wasted per visit
```
Here one photo is both a hero and a square card:
```rust
use stet_srcset::{plan_uses, Dimensions, Rule, Screen, Shape, Slot, Use};

fn main() -> Result<(), Box<dyn std::error::Error>> {
    let screens = vec![
        Screen { width: 390, density: "3".parse()?, visits: 500 },
        Screen { width: 1920, density: "1".parse()?, visits: 300 },
    ];
    let hero = Use::with_defaults(vec![], screens.clone());
    let card = Use {
        layout: vec![Rule::with_defaults(Slot::Fixed(400))],
        screens,
        shape: Some(Shape { across: 1, down: 1 }),
        is_lazy: true,
    };

    let shared = plan_uses(&Dimensions { width: 3000, height: 2000 }, &[hero, card], 2)?;
    for version in &shared.versions {
        println!("generate {}x{}", version.width, version.height);
    }
    for part in &shared.uses {
        println!("sizes=\"{}\" wastes {} per visit", part.sizes, part.plan.expected_waste);
    }
    Ok(())
}
```
```text
generate 1170x780
generate 1920x1280
sizes="100vw" wastes 0 per visit
sizes="calc(400px * 3 / 2)" wastes 438225 per visit
```
Here the site requires 1200 for sharing cards and 600 for its newsletter. The 1200 serves the phone,
which needs 1170, and the one version that's left goes to the desktop:
```rust
use stet_srcset::{plan_uses_requiring, Dimensions, Screen, Use};

fn main() -> Result<(), Box<dyn std::error::Error>> {
    let screens = vec![
        Screen { width: 390, density: "3".parse()?, visits: 500 },
        Screen { width: 1920, density: "1".parse()?, visits: 300 },
    ];
    let hero = Use::with_defaults(vec![], screens);
    let original = Dimensions { width: 3000, height: 2000 };

    let shared = plan_uses_requiring(&original, &[hero], 3, &[1200, 600])?;
    for version in &shared.uses[0].plan.versions {
        println!("{}x{} for screens {:?}", version.width, version.height, version.screens);
    }
    Ok(())
}
```
```text
600x400 for screens []
1200x800 for screens [0]
1920x1280 for screens [1]
```
hosts/rust is a small site builder that reads its tally from a file:

    cargo run --manifest-path hosts/rust/Cargo.toml -- hosts/rust/screens.csv 3

## What it means
- **Layout.** As with HTML's `sizes`, the first rule whose range has the screen's width decides, and
  if none does, the picture fills the screen. A slot is a fixed number of CSS pixels, or
  `(min(percent vw, max_width) - gaps) / columns`. `shown_width` gives the result in device pixels,
  rounded up.
- **A density** has up to four decimal places, and counts exactly as it's given. Round what the
  browser reports to six places, then drop the last two, as the sample builder does. So
  1.6666666269302368 becomes 1.6666, and 0.8999999761581421 becomes 0.9. This can still leave a need
  a pixel short.
- **The original** is always published, and doesn't count toward the limit. List it in your `srcset`
  after the versions. `plan.original.screens` has the screens that get it.
- **Waste** is the pixels (width times height) of the file that a screen gets, less those of a file
  of just the width that it needs. `total_waste` adds that up over every visit, and
  `expected_waste` is the average, rounded up.
- **A use** is one place where a picture appears, with its own layout and tally. Each use's `plan`
  lists every shared version and the original, with the rows of its tally that each serves. Its
  waste is that use's share, averaged over its own visits. A higher limit never raises the whole
  picture's waste, though one use's share may rise.
- **A shape,** such as 16:9, makes a use's slot a box that the picture covers, as with `object-fit:
  cover`. The picture is drawn at the slot's width times (down / across) times (original width /
  original height), or at the slot's width if that's more. Versions keep the original's shape.
- **A lazy use** isn't fetched where its slot's width is exactly 0, so those visits don't count.
  Give its `img` `loading="lazy"`, and hide it there.
- **A required width** is one of the versions even if no visit needs it, and counts toward the
  limit. The list's order doesn't matter, and a repeated width counts once. A list that has a 0, or
  more different widths than the limit, is refused.
- **A required width at or above the original's** gets no version, uses none of the limit and isn't
  listed in the answer, since nothing is enlarged. Use the original in its place. The whole list
  still counts when it's checked against the limit.
- **`sizes`** goes into the attribute as it stands. On any whole screen width it gives exactly the
  drawn width, by CSS's `calc`, `min` and `max`.
- **A zoomed window** can have a width between two whole ones, such as 767.2. Of the rules that
  decide 767 and 768, `sizes` then follows the one that comes later in the layout, and filling the
  screen counts as last. The slot is worked out from the window's real width. So rules needn't
  overlap.
- **Bad input,** such as a width or a density of 0, is an `InvalidArgument` error that names the
  broken rule and its place, such as `uses[1].screens[2]`. NOTES.md has the ranges.

With a handful of versions, a picture takes about 2 ms for a tally of 5,000 rows, and a tenth of a
second for a million. The search's time grows with the number of different needed widths times the
limit, and its memory with that number times the limit's square root. Choosing 7,700 of 8,000 widths
takes 5 seconds and 25 MB. `plan_uses` takes a quarter of a second for a million rows in ten uses.
Its answer grows with the uses times the versions, so 1,000 uses of 7,700 versions take 600 MB.
A required width costs the search no more than another needed width does. The `sizes` of a layout
with 50,000 rules takes 5 to 10 ms.

## Limits
- Two uses on one page count as two downloads, though a browser fetches a shared file once. So a
  plan that reports less waste can make that page download more.
- A screen or a page with no visits yet can get the original. Give each likely screen one visit, or
  require a few widths.
- A version may fit with nothing to spare, so a browser's own rounding could take the next file up.
  No real browser has been tried.

## What's proved
These rules hold for every input that a call accepts. The claims state the layout formula and the
meaning of waste in their own terms, in slots.stet, rules.stet and shares.stet, and nothing checks
those against a real browser. A use's `sizes` text is only tested.

How wide a picture appears, as `shown_width` gives it:
- The first rule whose range has the screen's width decides, and if none does, the picture fills the
  screen. The result is the fewest device pixels that fill that slot, with no other rounding.
- A denser screen of the same width never needs fewer pixels.
- If no slot is above 100% or fixed wider than the screen, the picture never needs more pixels than
  the whole screen does.
- At a density of 1, a picture that fills the screen needs exactly the screen's width.
- `shown_width` doesn't panic.

The list of rules that a use's `sizes` is written from, though not the writing of it:
- On every whole screen width, the same rule decides as in the layout, or none does in either.
- A window between two whole widths gets the later of the rules that decide those two, or no rule
  if either has none.

Every plan, from `plan`, `plan_uses` or `plan_uses_requiring`:
- A screen needs the fewest device pixels that fill its slot, and cover its box if the use has a
  shape. The need is at least 1 pixel, and at most the original's width.
- There are no more versions than the limit. Each is narrower than the original, and no taller.
- A version's height keeps the original's proportions to the nearest pixel. A half is rounded up,
  and the height is at least 1.
- Every listed screen gets the smallest version that's wide enough, or the original if none is.
- The total waste is that of the returned versions. The expected waste is its average per visit,
  rounded up.
- No other choice of widths wastes less. A choice is any set of widths below the original's that
  keeps to the limit, and has every required width that's below the original's.
- No version is needless: any choice of fewer widths wastes more.
- Of the choices that tie on waste and on their number of widths, the plan is the one whose
  narrowest version is narrowest, and so on up.
- A higher limit never raises the picture's total or expected waste.
- Planning ends, with no overflow and no index out of range. It could still run out of memory or
  stack.

The tally, in `plan`:
- Reordering it, splitting a row's visits between two rows, or adding a row with no visits changes
  neither the widths nor the waste.
- A tally with no visits gives no versions and no waste.

Several uses, in `plan_uses` and `plan_uses_requiring`:
- Each use's share of the waste, and its average, are those of the returned versions. The shares add
  up to the total.
- A row's visits are left out if its use is lazy and its slot has no room, and never otherwise.
- In each use, a file lists the rows that it serves and no others. That it lists them once each and
  in order is only tested.

The list of uses, in `plan_uses`:
- Reordering the uses, or dividing a use's rows between two uses that are otherwise the same,
  changes neither the widths nor the picture's waste. Dividing one row's visits between two uses is
  only tested.
- A single use that has no shape and isn't lazy gets the widths and the waste that `plan` gives.

Required widths, in `plan_uses_requiring`:
- Each required width below the original's is a version. One at or above the original's never is.
- Reordering the list, or repeating a width, changes neither the widths nor the picture's waste.
- Dropping a required width never raises the picture's total or expected waste.
- If no required width is below the original's, as with an empty list, the widths and the picture's
  waste are those that `plan_uses` gives.

## What's checked at run time
The ranges in NOTES.md and the list of required widths are checked on every call, and the proofs
start from input that has passed.

## What's only tested
- That a use's `sizes` is valid, gives the width that its plan assumed, and follows the right rule
  on a zoomed window. A strict reader in tests/browser.tests works it out in exact fractions, for
  generated layouts and shapes. No real browser has read it.
- That bad input is refused with the right message, and that the ends of each range are accepted.
- That values pass unchanged between Rust and Stet, and the sample site builder, including how it
  rounds a density.
- That a million rows can be planned, and that `plan` stays within 16 MB on 3,000 different widths,
  at a sample of limits from 0 to the largest. The times and the memory above were measured by hand.

As a second opinion on the claims, widths are compared with a model in exact fractions, and plans
with slow searches of every width, in Stet and in Rust, with and without layout rules.
Shared plans are compared with a slow search in Stet, and those with required widths in Rust too.

## Where things are
| File | What it has |
|-|-|
| srcset.stet | `plan`, `plan_uses` and `plan_uses_requiring`, and their claims |
| layout.stet, picture.stet | How wide a picture appears, and its size when it's scaled |
| usage.stet, sizes.stet | What one use's visitors need, and its `sizes` text |
| zoom.stet | Closing the gaps between rules, for zoomed windows |
| required.stet | Which of a site's required widths become a picture's versions |
| candidates.stet, search.stet | The widths worth generating, and the best choice of them |
| delivery.stet | Each screen's file, and the waste |
| slots.stet, rules.stet, shares.stet, downloads.stet | The claims' terms |
| proved.stet, proved_*.stet, proofs/ | What follows from the claims, and the proofs |
| tests/ | Worked examples, the slow models, and tests of tallies at real sizes |
| hosts/rust, test/hosts.sh | The Rust caller, and the script that runs its tests |
