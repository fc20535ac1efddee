//! Tests the library as a Rust program sees it.
use std::fmt::Debug;
use stet_srcset::stet::{CallError, ErrorKind};
use stet_srcset::{plan, plan_uses, plan_uses_requiring, shown_width};
use stet_srcset::{Dimensions, Fluid, Picture, Rule, Screen, Shape, Slot, Use};

const PHOTO: Dimensions = Dimensions { width: 3000, height: 2000 };

fn screen(width: u32, density: &str, visits: u64) -> Screen {
    Screen { width, density: density.parse().unwrap(), visits }
}

fn fluid(fluid: Fluid) -> Rule {
    Rule::with_defaults(Slot::Fluid(fluid))
}

fn full_width(screens: &[Screen]) -> Use {
    Use::with_defaults(vec![], screens.to_vec())
}

#[track_caller]
fn assert_refused<T: Debug>(result: Result<T, CallError>, reason: &str) {
    let error = result.unwrap_err();
    assert_eq!(error.kind, ErrorKind::InvalidArgument);
    assert!(error.to_string().contains(reason), "{error}");
}

#[test]
fn a_layout_gives_a_width_in_device_pixels() {
    let halves = fluid(Fluid { gaps: 12, columns: 2, ..Fluid::default() });
    assert_eq!(shown_width(&[halves], &screen(412, "2.625", 1)).unwrap(), 525);
}

#[test]
fn an_impossible_screen_is_refused() {
    assert_refused(shown_width(&[], &screen(0, "1", 1)), "width");
    for density in ["0", "-1", "1000.0001"] {
        assert_refused(shown_width(&[], &screen(390, density, 1)), "a density has to be");
    }
}

#[test]
fn an_impossible_rule_is_refused() {
    let width = |rule| shown_width(&[rule], &screen(390, "3", 1));
    assert_refused(width(fluid(Fluid { columns: 0, ..Fluid::default() })), "at least one column");
    for percent in ["-0.01", "10000.01"] {
        let rule = fluid(Fluid { percent: percent.parse().unwrap(), ..Fluid::default() });
        assert_refused(width(rule), "a percent has to be");
    }

    let backward = Rule { slot: Slot::Fixed(100), min_screen: 601, max_screen: Some(600) };
    assert_refused(width(backward), "min_screen can't be above max_screen");
}

#[test]
fn a_plan_has_sizes_screens_and_waste() {
    let picture = Picture { width: 2000, height: 1000, layout: vec![] };
    let screens = [screen(400, "2", 6), screen(1440, "2", 1), screen(600, "1", 3)];
    let plan = plan(&picture, &screens, 1).unwrap();

    let [version] = &plan.versions[..] else { panic!("{plan:?}") };
    assert_eq!((version.width, version.height), (800, 400));
    assert_eq!(version.screens, [0, 2]);
    assert_eq!(plan.original.screens, [1]);
    assert_eq!(plan.total_waste, 3 * (800 * 400 - 600 * 300));
    assert_eq!(plan.expected_waste, 42_000);
}

#[test]
fn an_impossible_picture_or_tally_is_refused() {
    let sized = |width, height| Picture { width, height, layout: vec![] };
    assert_refused(plan(&sized(0, 100), &[], 1), "width");
    assert_refused(plan(&sized(100, 1 << 31), &[], 1), "height");
    assert_refused(plan(&sized(100, 100), &[screen(390, "0", 1)], 1), "a density has to be");

    let half = screen(10, "1", 1 << 62);
    assert_refused(plan(&sized(100, 100), &[half, half], 1), "the visits have to add up");
    assert!(plan(&sized(100, 100), &[half, screen(20, "1", (1 << 62) - 1)], 1).is_ok());
}

// The proofs cover what's accepted, so they wouldn't notice a range that got narrower.
#[test]
fn the_ends_of_each_range_are_accepted() {
    let widest = i32::MAX as u32;
    assert_eq!(shown_width(&[], &screen(1, "0.0001", 0)).unwrap(), 1);
    assert_eq!(shown_width(&[], &screen(widest, "1000", u64::MAX)).unwrap(), 2_147_483_647_000);

    let width = |rule| shown_width(&[rule], &screen(400, "1", 1)).unwrap();
    let percent = |text: &str| fluid(Fluid { percent: text.parse().unwrap(), ..Fluid::default() });
    assert_eq!(width(percent("0")), 0);
    assert_eq!(width(percent("10000")), 40_000);
    assert_eq!(width(fluid(Fluid { columns: u32::MAX, ..Fluid::default() })), 1);
    assert_eq!(width(Rule { slot: Slot::Fixed(7), min_screen: 400, max_screen: Some(400) }), 7);

    for side in [1, widest] {
        let plan = plan(&Picture { width: side, height: side, layout: vec![] }, &[], 1).unwrap();
        assert_eq!((plan.original.width, plan.original.height), (side, side));
    }
}

// The proofs also take it that every row and rule that comes from Rust was checked.
#[test]
fn a_bad_row_or_rule_is_refused_even_if_it_would_not_be_used() {
    let laid_out = |layout| Picture { width: 100, height: 100, layout };
    let good = screen(390, "1", 1);
    for bad in [screen(0, "1", 0), screen(1 << 31, "1", 0)] {
        assert_refused(plan(&laid_out(vec![]), &[good, good, bad], 1), "width");
    }

    let no_columns = fluid(Fluid { columns: 0, ..Fluid::default() });
    let layout = vec![fluid(Fluid::default()), no_columns];
    assert_refused(plan(&laid_out(layout), &[good], 1), "at least one column");
}

#[test]
fn visits_that_would_wrap_around_to_few_are_refused() {
    let picture = Picture { width: 100, height: 100, layout: vec![] };
    let screens = [screen(10, "1", u64::MAX), screen(20, "1", 2)];
    assert_refused(plan(&picture, &screens, 1), "the visits have to add up");
}

#[test]
fn the_largest_waste_reaches_rust_whole() {
    let side = i32::MAX as u32;
    let picture = Picture { width: side, height: side, layout: vec![] };
    let plan = plan(&picture, &[screen(1, "1", i64::MAX as u64)], 0).unwrap();

    let each = i64::from(side).pow(2) - 1;
    assert_eq!(plan.expected_waste, each);
    assert_eq!(plan.total_waste, i128::from(each) * i128::from(i64::MAX));
}

#[test]
fn a_shared_plan_has_versions_and_a_part_for_each_use() {
    let hero = full_width(&[screen(390, "3", 500), screen(1920, "1", 300)]);
    let card = Use {
        layout: vec![Rule::with_defaults(Slot::Fixed(400))],
        ..full_width(&[screen(390, "3", 200), screen(1920, "1", 100)])
    };
    let made = plan_uses(&PHOTO, &[hero, card], 2).unwrap();

    let files: Vec<_> = made.versions.iter().map(|file| (file.width, file.height)).collect();
    assert_eq!(files, [(1200, 800), (1920, 1280)]);
    assert_eq!((made.total_waste, made.expected_waste), (109_020_000, 99_110));

    let [hero, card] = &made.uses[..] else { panic!("{made:?}") };
    assert_eq!(hero.plan.versions[1].screens, [1]);
    assert_eq!(card.plan.versions[0].screens, [0, 1]);
    assert_eq!((card.plan.total_waste, card.plan.expected_waste), (85_320_000, 284_400));
    assert_eq!([&hero.sizes, &card.sizes], ["100vw", "400px"]);
}

#[test]
fn a_bad_use_is_refused_by_its_position_and_its_row_or_rule() {
    let good = screen(390, "3", 1);
    let after_a_good_one = |bad| plan_uses(&PHOTO, &[full_width(&[good]), bad], 1);

    let no_density = full_width(&[good, good, screen(390, "0", 1)]);
    assert_refused(after_a_good_one(no_density), "uses[1].screens[2]: a density has to be");
    assert_refused(after_a_good_one(full_width(&[screen(0, "1", 0)])), "uses[1].screens[0].width");

    let layout = vec![fluid(Fluid::default()), fluid(Fluid { columns: 0, ..Fluid::default() })];
    assert_refused(after_a_good_one(Use { layout, ..full_width(&[]) }), "uses[1].layout[1]");

    assert_refused(plan_uses(&Dimensions { height: 0, ..PHOTO }, &[], 1), "original.height");
}

#[test]
fn the_visits_of_all_the_uses_have_to_fit_together() {
    let seen = |visits| full_width(&[screen(10, "1", visits)]);
    for visits in [[1 << 62, 1 << 62], [2, u64::MAX]] {
        assert_refused(plan_uses(&PHOTO, &visits.map(seen), 1), "the visits have to add up");
    }
    assert!(plan_uses(&PHOTO, &[1 << 62, (1 << 62) - 1].map(seen), 1).is_ok());
}

#[test]
fn a_shape_has_sides_from_1_to_10000() {
    let second_shaped = |across, down| {
        let shaped = Use { shape: Some(Shape { across, down }), ..full_width(&[]) };
        plan_uses(&PHOTO, &[full_width(&[]), shaped], 1)
    };
    for (across, down) in [(0, 1), (1, 10_001), (1, 0), (10_001, 1)] {
        assert_refused(second_shaped(across, down), "uses[1].shape");
    }
    assert!(second_shaped(1, 10_000).is_ok() && second_shaped(10_000, 1).is_ok());
}

#[test]
fn visits_that_a_lazy_use_hides_still_have_to_fit() {
    let hidden = |visits| Use {
        layout: vec![Rule::with_defaults(Slot::Fixed(0))],
        is_lazy: true,
        ..full_width(&[screen(10, "1", visits)])
    };
    assert_refused(plan_uses(&PHOTO, &[hidden(1 << 63)], 1), "the visits have to add up");
    assert!(plan_uses(&PHOTO, &[hidden(1 << 62)], 1).unwrap().versions.is_empty());
}

/// Returns the widths of a hero's versions.
fn widths_requiring(required: &[u32], limit: u32) -> Result<Vec<u32>, CallError> {
    let hero = full_width(&[screen(390, "3", 500), screen(1920, "1", 300)]);
    let made = plan_uses_requiring(&PHOTO, &[hero], limit, required)?;
    Ok(made.versions.iter().map(|file| file.width).collect())
}

#[test]
fn a_required_width_of_0_is_refused_by_its_position() {
    assert_refused(widths_requiring(&[600, 0], 3), "required[1]: a required width can't be 0");
    assert_eq!(widths_requiring(&[u32::MAX, 1], 3).unwrap(), [1, 1170, 1920]);
}

#[test]
fn more_different_required_widths_than_the_limit_are_refused() {
    let too_many = "more different required widths than the limit";
    assert_refused(widths_requiring(&[600, 1200], 1), too_many);
    assert_refused(widths_requiring(&[600], 0), too_many);
    assert_eq!(widths_requiring(&[1200, 600, 1200], 2).unwrap(), [600, 1200]);
    assert_eq!(widths_requiring(&[], 0).unwrap(), []);

    // Whether a site's list is refused doesn't depend on the picture.
    assert_refused(widths_requiring(&[600, 4000], 1), too_many);
}

#[test]
fn uses_are_still_checked_when_widths_are_required() {
    let with_row = |row| plan_uses_requiring(&PHOTO, &[full_width(&[row])], 1, &[600]);
    assert_refused(with_row(screen(390, "0", 1)), "uses[0].screens[0]: a density has to be");
    assert_refused(with_row(screen(390, "1", 1 << 63)), "the visits have to add up");
}
