//! Compares plans at real sizes with a slow model that tries every pixel width.
mod samples;

use samples::{card, square, tally};
use stet_srcset::{plan, plan_uses_requiring, Dimensions, Picture, Rule, Screen, Slot, Use};

/// Works out the width that a screen needs, without calling the library.
fn needed_width(picture: &Picture, screen: &Screen) -> usize {
    let in_range = |rule: &&Rule| {
        (rule.min_screen..=rule.max_screen.unwrap_or(u32::MAX)).contains(&screen.width)
    };
    // The slot is `length / shares` CSS pixels wide.
    let (length, shares) = match picture.layout.iter().find(in_range).map(|rule| &rule.slot) {
        None => (screen.width as usize, 1),
        Some(Slot::Fixed(width)) => (*width as usize, 1),
        Some(Slot::Fluid(fluid)) => {
            let share = screen.width as usize * fluid.percent.units() as usize;
            let container = fluid.max_width.map_or(share, |most| share.min(most as usize * 10_000));
            let content = container.saturating_sub(fluid.gaps as usize * 10_000);
            (content, fluid.columns as usize * 10_000)
        }
    };
    let shown = (length * screen.density.units() as usize).div_ceil(shares * 10_000);
    shown.clamp(1, picture.width as usize)
}

/// Returns a picture's least waste with the required widths and each number of others up to `most`,
/// trying every pixel width.
fn least_wastes(picture: &Picture, screens: &[Screen], required: &[u32], most: usize) -> Vec<i128> {
    let side = picture.width as usize;
    let height = |width: usize| (width as f64 * picture.height as f64 / side as f64).round() as i64;
    let areas: Vec<i64> = (0..=side).map(|width| width as i64 * height(width).max(1)).collect();
    let area = |width: usize| areas[width];
    let (mut visits_within, mut needed_pixels) = (vec![0; side + 1], 0);
    for screen in screens {
        let needed = needed_width(picture, screen);
        visits_within[needed] += screen.visits as i64;
        needed_pixels += screen.visits as i64 * area(needed);
    }
    for width in 1..=side {
        visits_within[width] += visits_within[width - 1];
    }

    // What's downloaded above one width and up to another, with just the required ones between.
    assert!(required.is_sorted());
    let between = |mut below: usize, top: usize| {
        let mut pixels = 0;
        for &width in required {
            let width = width as usize;
            if below < width && width < top {
                pixels += (visits_within[width] - visits_within[below]) * area(width);
                below = width;
            }
        }
        pixels + (visits_within[top] - visits_within[below]) * area(top)
    };

    // For each width, the fewest pixels for the visits within it, if that width is published.
    let mut fewest: Vec<i64> = (0..=side).map(|top| between(0, top)).collect();
    let mut wastes = vec![];
    for _ in 0..=most {
        wastes.push(i128::from(fewest[side] - needed_pixels));
        fewest = (0..=side)
            .map(|top| (0..=top).map(|below| fewest[below] + between(below, top)).min().unwrap())
            .collect();
    }
    wastes
}

#[track_caller]
fn assert_as_good_as_trying_every_width(picture: &Picture, most: usize) {
    let screens = tally(5000);
    for (limit, least) in least_wastes(picture, &screens, &[], most).into_iter().enumerate() {
        let plan = plan(picture, &screens, limit as u32).unwrap();
        assert_eq!((plan.versions.len(), plan.total_waste), (limit, least));

        let files = || plan.versions.iter().chain([&plan.original]);
        for (index, screen) in screens.iter().enumerate() {
            let needed = needed_width(picture, screen);
            let smallest = files().find(|file| file.width as usize >= needed).unwrap();
            assert!(smallest.screens.binary_search(&index).is_ok(), "{screen:?}");
        }
    }
}

#[test]
fn a_real_sized_plan_is_as_good_as_trying_every_width() {
    assert_as_good_as_trying_every_width(&square(2000), 12);
}

#[test]
fn a_plan_with_layout_rules_is_as_good_as_trying_every_width() {
    assert_as_good_as_trying_every_width(&card(1800, 1013), 12);
}

#[test]
fn a_thin_strip_is_as_good_as_trying_every_width() {
    assert_as_good_as_trying_every_width(&card(1500, 3), 12);
}

// With a large limit, the search drops most of its rows and makes them again.
#[test]
fn a_generous_limit_is_as_good_as_trying_every_width() {
    assert_as_good_as_trying_every_width(&card(600, 400), 150);
}

#[test]
fn a_plan_with_required_widths_is_as_good_as_trying_every_width() {
    let (picture, screens) = (card(900, 507), tally(5000));
    let original = Dimensions { width: picture.width, height: picture.height };
    let uses = [Use::with_defaults(picture.layout.clone(), screens.clone())];

    let required = [2, 333, 600, 601, 880];
    for (others, least) in least_wastes(&picture, &screens, &required, 20).into_iter().enumerate() {
        let limit = required.len() + others;
        let made = plan_uses_requiring(&original, &uses, limit as u32, &required).unwrap();
        assert_eq!((made.versions.len(), made.total_waste), (limit, least));
        assert!(required.iter().all(|&width| made.versions.iter().any(|file| file.width == width)));
    }
}
