//! Plans with tallies as large as a busy site's, and larger.
use stet_srcset::{plan, plan_uses, plan_uses_requiring};
use stet_srcset::{Density, Dimensions, Fluid, Picture, Rule, Screen, Slot, Use};

/// Returns screens of many widths and densities, with a few popular ones. It always gives the same.
fn tally(rows: usize) -> Vec<Screen> {
    let mut state = 1u64;
    let mut below = |bound: u64| {
        state = state.wrapping_mul(6364136223846793005).wrapping_add(1442695040888963407);
        (state >> 33) % bound
    };
    (0..rows)
        .map(|_| Screen {
            width: 240 + below(3600) as u32,
            density: Density::from_units(10_000 + 1250 * below(17) as i64),
            visits: 1_000_000 / (1 + below(100_000)),
        })
        .collect()
}

fn square(side: u32) -> Picture {
    Picture { width: side, height: side, layout: vec![] }
}

/// Has every kind of slot, ranges that overlap, screens that hide it, and some that no rule covers.
fn card(width: u32, height: u32) -> Picture {
    let rule = |min_screen, max_screen, slot| Rule { slot, min_screen, max_screen };
    let halves = Fluid { percent: "87.5".parse().unwrap(), gaps: 25, columns: 2, max_width: None };
    let thirds = Fluid { max_width: Some(2200), gaps: 64, columns: 3, ..Fluid::default() };
    let layout = vec![
        rule(0, Some(299), Slot::Fixed(0)),
        rule(1000, Some(1099), Slot::Fixed(333)),
        rule(600, Some(1400), Slot::Fluid(halves)),
        rule(1200, None, Slot::Fluid(thirds)),
    ];
    Picture { width, height, layout }
}

/// Works out the width that a screen needs, without calling the library.
fn needed_width(picture: &Picture, screen: &Screen) -> usize {
    let in_range = |rule: &&Rule| {
        (rule.min_screen..=rule.max_screen.unwrap_or(u32::MAX)).contains(&screen.width)
    };
    // The slot is `length / shares` CSS pixels wide.
    let (length, shares) = match picture.layout.iter().find(in_range).map(|rule| &rule.slot) {
        None => (screen.width as usize, 1),
        Some(Slot::Fixed(width)) => (*width as usize, 1),
        Some(Slot::Fluid(fluid)) => {
            let share = screen.width as usize * fluid.percent.units() as usize;
            let container = fluid.max_width.map_or(share, |most| share.min(most as usize * 10_000));
            let content = container.saturating_sub(fluid.gaps as usize * 10_000);
            (content, fluid.columns as usize * 10_000)
        }
    };
    let shown = (length * screen.density.units() as usize).div_ceil(shares * 10_000);
    shown.clamp(1, picture.width as usize)
}

/// Returns a picture's least waste with the required widths and each number of others up to `most`,
/// trying every pixel width.
fn least_wastes(picture: &Picture, screens: &[Screen], required: &[u32], most: usize) -> Vec<i128> {
    let side = picture.width as usize;
    let height = |width: usize| (width as f64 * picture.height as f64 / side as f64).round() as i64;
    let areas: Vec<i64> = (0..=side).map(|width| width as i64 * height(width).max(1)).collect();
    let area = |width: usize| areas[width];
    let (mut visits_within, mut needed_pixels) = (vec![0; side + 1], 0);
    for screen in screens {
        let needed = needed_width(picture, screen);
        visits_within[needed] += screen.visits as i64;
        needed_pixels += screen.visits as i64 * area(needed);
    }
    for width in 1..=side {
        visits_within[width] += visits_within[width - 1];
    }

    // What's downloaded above one width and up to another, with just the required ones between.
    assert!(required.is_sorted());
    let between = |mut below: usize, top: usize| {
        let mut pixels = 0;
        for &width in required {
            let width = width as usize;
            if below < width && width < top {
                pixels += (visits_within[width] - visits_within[below]) * area(width);
                below = width;
            }
        }
        pixels + (visits_within[top] - visits_within[below]) * area(top)
    };

    // For each width, the fewest pixels for the visits within it, if that width is published.
    let mut fewest: Vec<i64> = (0..=side).map(|top| between(0, top)).collect();
    let mut wastes = vec![];
    for _ in 0..=most {
        wastes.push(i128::from(fewest[side] - needed_pixels));
        fewest = (0..=side)
            .map(|top| (0..=top).map(|below| fewest[below] + between(below, top)).min().unwrap())
            .collect();
    }
    wastes
}

#[track_caller]
fn assert_as_good_as_trying_every_width(picture: &Picture, most: usize) {
    let screens = tally(5000);
    for (limit, least) in least_wastes(picture, &screens, &[], most).into_iter().enumerate() {
        let plan = plan(picture, &screens, limit as u32).unwrap();
        assert_eq!((plan.versions.len(), plan.total_waste), (limit, least));

        let files = || plan.versions.iter().chain([&plan.original]);
        for (index, screen) in screens.iter().enumerate() {
            let needed = needed_width(picture, screen);
            let smallest = files().find(|file| file.width as usize >= needed).unwrap();
            assert!(smallest.screens.binary_search(&index).is_ok(), "{screen:?}");
        }
    }
}

#[test]
fn a_real_sized_plan_is_as_good_as_trying_every_width() {
    assert_as_good_as_trying_every_width(&square(2000), 12);
}

#[test]
fn a_plan_with_layout_rules_is_as_good_as_trying_every_width() {
    assert_as_good_as_trying_every_width(&card(1800, 1013), 12);
}

#[test]
fn a_thin_strip_is_as_good_as_trying_every_width() {
    assert_as_good_as_trying_every_width(&card(1500, 3), 12);
}

// With a large limit, the search drops most of its rows and makes them again.
#[test]
fn a_generous_limit_is_as_good_as_trying_every_width() {
    assert_as_good_as_trying_every_width(&card(600, 400), 150);
}

#[test]
fn a_million_screens_are_each_served_once_and_more_versions_waste_less() {
    let screens = tally(1_000_000);
    let mut last_waste = i128::MAX;
    for limit in [0, 5, 6, 1000, u32::MAX] {
        let plan = plan(&square(8000), &screens, limit).unwrap();
        let files = plan.versions.iter().chain([&plan.original]);
        let mut served: Vec<usize> = files.flat_map(|file| file.screens.clone()).collect();
        served.sort();
        assert!(served.into_iter().eq(0..screens.len()));
        assert!(plan.total_waste < last_waste);
        last_waste = plan.total_waste;
    }
    assert_eq!(last_waste, 0);
}

#[test]
fn a_million_screens_split_among_many_uses_get_the_plan_of_one() {
    let (picture, screens) = (card(8000, 4500), tally(1_000_000));
    let whole = plan(&picture, &screens, 6).unwrap();

    let original = Dimensions { width: picture.width, height: picture.height };
    let like_use = |rows: &[Screen]| Use::with_defaults(picture.layout.clone(), rows.to_vec());
    let uses: Vec<Use> = screens.chunks(100).map(like_use).collect();
    let shared = plan_uses(&original, &uses, 6).unwrap();

    assert_eq!(shared.total_waste, whole.total_waste);
    assert_eq!(shared.expected_waste, whole.expected_waste);
    let shares = shared.uses.iter().map(|part| part.plan.total_waste);
    assert_eq!(shares.sum::<i128>(), whole.total_waste);

    assert_eq!(shared.versions.len(), whole.versions.len());
    for (at, version) in whole.versions.iter().enumerate() {
        assert_eq!(shared.versions[at].width, version.width);
        let rows = shared.uses.iter().enumerate().flat_map(|(position, part)| {
            part.plan.versions[at].screens.iter().map(move |row| 100 * position + row)
        });
        assert!(rows.eq(version.screens.iter().copied()));
    }
}

#[test]
fn a_plan_with_required_widths_is_as_good_as_trying_every_width() {
    let (picture, screens) = (card(900, 507), tally(5000));
    let original = Dimensions { width: picture.width, height: picture.height };
    let uses = [Use::with_defaults(picture.layout.clone(), screens.clone())];

    let required = [2, 333, 600, 601, 880];
    for (others, least) in least_wastes(&picture, &screens, &required, 20).into_iter().enumerate() {
        let limit = required.len() + others;
        let made = plan_uses_requiring(&original, &uses, limit as u32, &required).unwrap();
        assert_eq!((made.versions.len(), made.total_waste), (limit, least));
        assert!(required.iter().all(|&width| made.versions.iter().any(|file| file.width == width)));
    }
}

// Comparing each rule with all the others would take minutes here.
#[test]
fn a_million_rules_that_meet_each_reach_into_the_one_before() {
    let rule = |at| Rule { slot: Slot::Fixed(at), min_screen: at, max_screen: Some(at) };
    let layout = (2..1_000_002).map(rule).collect();
    let original = Dimensions { width: 3000, height: 2000 };
    let made = plan_uses(&original, &[Use::with_defaults(layout, vec![])], 1).unwrap();

    let entry =
        |at: u32| format!("(min-width: {}px) and (max-width: {at}px) {at}px", 2.max(at - 1));
    let expected = (2..1_000_002).map(entry).chain(["100vw".into()]);
    assert!(made.uses[0].sizes.split(", ").eq(expected));
}
