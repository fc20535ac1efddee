//! Plans with tallies as large as a busy site's, and larger.
mod samples;

use samples::{card, square, tally};
use stet_srcset::{plan, plan_uses, Dimensions, Screen, Use};

#[test]
fn a_million_screens_are_each_served_once_and_more_versions_waste_less() {
    let screens = tally(1_000_000);
    let mut last_waste = i128::MAX;
    for limit in [0, 5, 6, 1000, u32::MAX] {
        let plan = plan(&square(8000), &screens, limit).unwrap();
        let files = plan.versions.iter().chain([&plan.original]);
        let mut served: Vec<usize> = files.flat_map(|file| file.screens.clone()).collect();
        served.sort();
        assert!(served.into_iter().eq(0..screens.len()));
        assert!(plan.total_waste < last_waste);
        last_waste = plan.total_waste;
    }
    assert_eq!(last_waste, 0);
}

#[test]
fn a_million_screens_split_among_many_uses_get_the_plan_of_one() {
    let (picture, screens) = (card(8000, 4500), tally(1_000_000));
    let whole = plan(&picture, &screens, 6).unwrap();

    let original = Dimensions { width: picture.width, height: picture.height };
    let like_use = |rows: &[Screen]| Use::with_defaults(picture.layout.clone(), rows.to_vec());
    let uses: Vec<Use> = screens.chunks(100).map(like_use).collect();
    let shared = plan_uses(&original, &uses, 6).unwrap();

    assert_eq!(shared.total_waste, whole.total_waste);
    assert_eq!(shared.expected_waste, whole.expected_waste);
    let shares = shared.uses.iter().map(|part| part.plan.total_waste);
    assert_eq!(shares.sum::<i128>(), whole.total_waste);

    assert_eq!(shared.versions.len(), whole.versions.len());
    for (at, version) in whole.versions.iter().enumerate() {
        assert_eq!(shared.versions[at].width, version.width);
        let rows = shared.uses.iter().enumerate().flat_map(|(position, part)| {
            part.plan.versions[at].screens.iter().map(move |row| 100 * position + row)
        });
        assert!(rows.eq(version.screens.iter().copied()));
    }
}
