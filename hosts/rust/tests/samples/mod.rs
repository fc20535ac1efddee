//! The tallies and pictures that the tests at real sizes share.
use stet_srcset::{Density, Fluid, Picture, Rule, Screen, Slot};

/// Returns screens of many widths and densities, with a few popular ones. It always gives the same.
pub fn tally(rows: usize) -> Vec<Screen> {
    let mut state = 1u64;
    let mut below = |bound: u64| {
        state = state.wrapping_mul(6364136223846793005).wrapping_add(1442695040888963407);
        (state >> 33) % bound
    };
    (0..rows)
        .map(|_| Screen {
            width: 240 + below(3600) as u32,
            density: Density::from_units(10_000 + 1250 * below(17) as i64),
            visits: 1_000_000 / (1 + below(100_000)),
        })
        .collect()
}

pub fn square(side: u32) -> Picture {
    Picture { width: side, height: side, layout: vec![] }
}

/// Has every kind of slot, ranges that overlap, screens that hide it, and some that no rule covers.
pub fn card(width: u32, height: u32) -> Picture {
    let rule = |min_screen, max_screen, slot| Rule { slot, min_screen, max_screen };
    let halves = Fluid { percent: "87.5".parse().unwrap(), gaps: 25, columns: 2, max_width: None };
    let thirds = Fluid { max_width: Some(2200), gaps: 64, columns: 3, ..Fluid::default() };
    let layout = vec![
        rule(0, Some(299), Slot::Fixed(0)),
        rule(1000, Some(1099), Slot::Fixed(333)),
        rule(600, Some(1400), Slot::Fluid(halves)),
        rule(1200, None, Slot::Fluid(thirds)),
    ];
    Picture { width, height, layout }
}
