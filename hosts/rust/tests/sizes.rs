//! Writes the `sizes` of a very long layout.
use stet_srcset::{plan_uses, Dimensions, Rule, Slot, Use};

// Comparing each rule with all the others would take minutes here.
#[test]
fn a_million_rules_that_meet_each_reach_into_the_one_before() {
    let rule = |at| Rule { slot: Slot::Fixed(at), min_screen: at, max_screen: Some(at) };
    let layout = (2..1_000_002).map(rule).collect();
    let original = Dimensions { width: 3000, height: 2000 };
    let made = plan_uses(&original, &[Use::with_defaults(layout, vec![])], 1).unwrap();

    let entry =
        |at: u32| format!("(min-width: {}px) and (max-width: {at}px) {at}px", 2.max(at - 1));
    let expected = (2..1_000_002).map(entry).chain(["100vw".into()]);
    assert!(made.uses[0].sizes.split(", ").eq(expected));
}
