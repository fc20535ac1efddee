//! Plans with tallies as large as a busy site's, and larger.
use stet_srcset::{plan, Density, Picture, Screen};

/// Returns screens of many widths and densities, with a few popular ones. It always gives the same.
fn tally(rows: usize) -> Vec<Screen> {
    let mut state = 1u64;
    let mut below = |bound: u64| {
        state = state.wrapping_mul(6364136223846793005).wrapping_add(1442695040888963407);
        (state >> 33) % bound
    };
    (0..rows)
        .map(|_| Screen {
            width: 240 + below(3600) as u32,
            density: Density::from_units(10_000 + 1250 * below(17) as i64),
            visits: 1_000_000 / (1 + below(100_000)),
        })
        .collect()
}

fn square(side: u32) -> Picture {
    Picture { width: side, height: side, layout: vec![] }
}

/// Returns a full-width square's least waste for each limit up to `most`, trying every pixel width.
fn least_wastes(side: usize, screens: &[Screen], most: usize) -> Vec<i128> {
    let area = |width: usize| (width * width) as i64;
    let (mut visits_within, mut needed_pixels) = (vec![0; side + 1], 0);
    for screen in screens {
        let shown = (screen.width as usize * screen.density.units() as usize).div_ceil(10_000);
        visits_within[shown.min(side)] += screen.visits as i64;
        needed_pixels += screen.visits as i64 * area(shown.min(side));
    }
    for width in 1..=side {
        visits_within[width] += visits_within[width - 1];
    }

    // For each width, the fewest pixels for the visits within it, if that width is published.
    let mut fewest: Vec<i64> = (0..=side).map(|top| visits_within[top] * area(top)).collect();
    let mut wastes = vec![];
    for _ in 0..=most {
        wastes.push(i128::from(fewest[side] - needed_pixels));
        fewest = (0..=side)
            .map(|top| {
                let above = |below: usize| (visits_within[top] - visits_within[below]) * area(top);
                (0..=top).map(|below| fewest[below] + above(below)).min().unwrap()
            })
            .collect();
    }
    wastes
}

#[test]
fn a_real_sized_plan_is_as_good_as_trying_every_width() {
    let screens = tally(5000);
    for (limit, least) in least_wastes(2000, &screens, 12).into_iter().enumerate() {
        let plan = plan(&square(2000), &screens, limit as u32).unwrap();
        assert_eq!((plan.versions.len(), plan.total_waste), (limit, least));
    }
}

#[test]
fn a_million_screens_are_each_served_once_and_more_versions_waste_less() {
    let screens = tally(1_000_000);
    let mut last_waste = i128::MAX;
    for limit in [0, 5, 6, 1000, u32::MAX] {
        let plan = plan(&square(8000), &screens, limit).unwrap();
        let files = plan.versions.iter().chain([&plan.original]);
        let mut served: Vec<usize> = files.flat_map(|file| file.screens.clone()).collect();
        served.sort();
        assert!(served.into_iter().eq(0..screens.len()));
        assert!(plan.total_waste < last_waste);
        last_waste = plan.total_waste;
    }
    assert_eq!(last_waste, 0);
}
