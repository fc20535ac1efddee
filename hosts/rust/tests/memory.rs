//! Checks that a generous limit on versions doesn't take much memory.
use stet_srcset::{plan, stet::Limits, Density, Picture, Screen};

/// Plans a tally in which every row needs a different width, and refuses the call more than 16 MB.
#[track_caller]
fn assert_fits(needs: u32, limit: u32) {
    let picture = Picture { width: needs + 1, height: needs / 2 + 1, layout: vec![] };
    let density = Density::from_units(10_000);
    let screens: Vec<Screen> = (1..=needs)
        .map(|width| Screen { width, density, visits: 1 + u64::from(width) * 7919 % 1000 })
        .collect();

    let made = Limits::new().memory(16 << 20).run(|| plan(&picture, &screens, limit));
    let versions = made.map(|plan| plan.versions.len()).map_err(|error| error.kind);
    assert_eq!(versions, Ok(limit.min(needs) as usize), "{needs} needs, a limit of {limit}");
}

#[test]
fn a_limit_of_999_takes_little_memory() {
    assert_fits(4000, 999);
}

#[test]
fn a_limit_of_any_size_takes_little_memory() {
    for needs in [1, 300, 1500, 3000] {
        let powers_of_three = (0..8).map(|power| 3u32.pow(power));
        for limit in powers_of_three.chain([0, needs / 2, needs - 1, needs, u32::MAX]) {
            assert_fits(needs, limit);
        }
    }
}
