//! Runs the sample site builder.
use std::{fs, process::Command, process::Output};

fn site_builder(args: &[&str]) -> Output {
    Command::new(env!("CARGO_BIN_EXE_site_builder")).args(args).output().unwrap()
}

#[test]
fn it_prints_a_plan_for_each_picture() {
    let output = site_builder(&["screens.csv", "3"]);
    assert!(output.status.success());
    assert_eq!(String::from_utf8(output.stdout).unwrap(), include_str!("sample_plan.txt"));
}

#[test]
fn it_names_a_bad_line_of_the_tally() {
    let path = format!("{}/bad.csv", env!("CARGO_TARGET_TMPDIR"));
    fs::write(&path, "width,density,visits\n390,3,10\n\n390,3\n").unwrap();

    let output = site_builder(&[&path, "3"]);
    assert_eq!(output.status.code(), Some(1));
    assert!(String::from_utf8(output.stderr).unwrap().ends_with("line 4: expected three fields\n"));
}
