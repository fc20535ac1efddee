//! Tests the library as a Rust program sees it.
use std::fmt::Debug;
use stet_srcset::stet::{CallError, ErrorKind};
use stet_srcset::{plan, shown_width, Fluid, Picture, Rule, Screen, Slot};

fn screen(width: u32, density: &str, visits: u64) -> Screen {
    Screen { width, density: density.parse().unwrap(), visits }
}

fn fluid(fluid: Fluid) -> Rule {
    Rule::with_defaults(Slot::Fluid(fluid))
}

#[track_caller]
fn assert_refused<T: Debug>(result: Result<T, CallError>, reason: &str) {
    let error = result.unwrap_err();
    assert_eq!(error.kind, ErrorKind::InvalidArgument);
    assert!(error.to_string().contains(reason), "{error}");
}

#[test]
fn a_layout_gives_a_width_in_device_pixels() {
    let halves = fluid(Fluid { gaps: 12, columns: 2, ..Fluid::default() });
    assert_eq!(shown_width(&[halves], &screen(412, "2.625", 1)).unwrap(), 525);
}

#[test]
fn an_impossible_screen_is_refused() {
    assert_refused(shown_width(&[], &screen(0, "1", 1)), "width");
    for density in ["0", "-1", "1000.0001"] {
        assert_refused(shown_width(&[], &screen(390, density, 1)), "a density has to be");
    }
}

#[test]
fn an_impossible_rule_is_refused() {
    let width = |rule| shown_width(&[rule], &screen(390, "3", 1));
    assert_refused(width(fluid(Fluid { columns: 0, ..Fluid::default() })), "at least one column");
    for percent in ["-0.01", "10000.01"] {
        let rule = fluid(Fluid { percent: percent.parse().unwrap(), ..Fluid::default() });
        assert_refused(width(rule), "a percent has to be");
    }

    let backward = Rule { slot: Slot::Fixed(100), min_screen: 601, max_screen: Some(600) };
    assert_refused(width(backward), "min_screen can't be above max_screen");
}

#[test]
fn a_plan_has_sizes_screens_and_waste() {
    let picture = Picture { width: 2000, height: 1000, layout: vec![] };
    let screens = [screen(400, "2", 6), screen(1440, "2", 1), screen(600, "1", 3)];
    let plan = plan(&picture, &screens, 1).unwrap();

    let [version] = &plan.versions[..] else { panic!("{plan:?}") };
    assert_eq!((version.width, version.height), (800, 400));
    assert_eq!(version.screens, [0, 2]);
    assert_eq!(plan.original.screens, [1]);
    assert_eq!(plan.total_waste, 3 * (800 * 400 - 600 * 300));
    assert_eq!(plan.expected_waste, 42_000);
}

#[test]
fn an_impossible_picture_or_tally_is_refused() {
    let sized = |width, height| Picture { width, height, layout: vec![] };
    assert_refused(plan(&sized(0, 100), &[], 1), "width");
    assert_refused(plan(&sized(100, 1 << 31), &[], 1), "height");
    assert_refused(plan(&sized(100, 100), &[screen(390, "0", 1)], 1), "a density has to be");

    let half = screen(10, "1", 1 << 62);
    assert_refused(plan(&sized(100, 100), &[half, half], 1), "the visits have to add up");
    assert!(plan(&sized(100, 100), &[half, screen(20, "1", (1 << 62) - 1)], 1).is_ok());
}
