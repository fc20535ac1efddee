//! Runs the sample site builder.
use std::os::{fd::OwnedFd, unix::ffi::OsStrExt, unix::net::UnixStream};
use std::process::{Command, Output};
use std::{ffi::OsStr, fs, net::Shutdown, path::Path};

const TALLY: &str = include_str!("../screens.csv");

fn command() -> Command {
    Command::new(env!("CARGO_BIN_EXE_site_builder"))
}

fn site_builder(args: &[&str]) -> Output {
    command().args(args).output().unwrap()
}

/// Runs it on a tally with this text. Tests run at the same time, so each uses its own name.
fn run_with_limit(name: &str, tally: &str, limit: &str) -> Output {
    let path = format!("{}/{name}", env!("CARGO_TARGET_TMPDIR"));
    fs::write(&path, tally).unwrap();
    site_builder(&[&path, limit])
}

fn run_on(name: &str, tally: &str) -> Output {
    run_with_limit(name, tally, "3")
}

#[track_caller]
fn assert_gives_the_sample_plan(name: &str, tally: &str) {
    let output = run_on(name, tally);
    assert_eq!(String::from_utf8(output.stderr).unwrap(), "", "{tally:?}");
    assert_eq!(String::from_utf8(output.stdout).unwrap(), include_str!("sample_plan.txt"));
}

#[test]
fn it_prints_a_plan_for_each_picture() {
    let output = site_builder(&["screens.csv", "3"]);
    assert!(output.status.success());
    assert_eq!(String::from_utf8(output.stdout).unwrap(), include_str!("sample_plan.txt"));
}

#[test]
fn it_generates_nothing_for_a_tally_that_has_only_its_header() {
    let output = run_with_limit("header.csv", "width,density,visits\n", "2");
    assert!(output.status.success());
    let printed = String::from_utf8(output.stdout).unwrap();
    assert!(printed.starts_with("hero: ") && !printed.contains("generate"), "{printed}");
}

#[test]
fn it_names_a_bad_line_of_the_tally() {
    let output = run_on("bad.csv", "width,density,visits\n390,3,10\n\n390,3\n");
    assert_eq!(output.status.code(), Some(1));
    assert!(String::from_utf8(output.stderr).unwrap().ends_with("line 4: expected three fields\n"));
}

#[test]
fn it_reads_a_tally_whose_name_is_not_utf8() {
    let path = Path::new(env!("CARGO_TARGET_TMPDIR")).join(OsStr::from_bytes(b"caf\xe9.csv"));
    fs::copy("screens.csv", &path).unwrap();

    let output = command().arg(path).arg("3").output().unwrap();
    assert_eq!(String::from_utf8(output.stdout).unwrap(), include_str!("sample_plan.txt"));
}

#[test]
fn it_refuses_a_limit_that_is_not_utf8() {
    let output = command().arg("screens.csv").arg(OsStr::from_bytes(b"\xff")).output().unwrap();
    assert_eq!(output.status.code(), Some(1));
    assert!(output.stderr.starts_with(b"MAX_VERSIONS: "));
}

#[test]
fn it_exits_with_1_if_even_the_error_cannot_be_written() {
    let closed = || {
        let (socket, _peer) = UnixStream::pair().unwrap();
        socket.shutdown(Shutdown::Write).unwrap();
        OwnedFd::from(socket)
    };
    let status = command().args(["screens.csv", "3"]).stdout(closed()).stderr(closed()).status();
    assert_eq!(status.unwrap().code(), Some(1));
}

#[test]
fn it_reads_a_tally_that_a_spreadsheet_saved() {
    assert_gives_the_sample_plan("saved.csv", &format!("\u{feff}{}", TALLY.replace('\n', "\r\n")));
}

#[test]
fn the_plan_does_not_depend_on_how_the_tally_is_spaced() {
    for start in ["", "\u{feff}", "\n", "\u{feff}\r\n"] {
        for comma in [",", ", ", "\t,\t"] {
            for line_end in ["\n", "\r\n", " \n ", "\n\n"] {
                let tally = TALLY.replace(',', comma).replace('\n', line_end);
                assert_gives_the_sample_plan("spaced.csv", &format!("{start}{tally}"));
            }
        }
    }
}

#[test]
fn it_refuses_a_tally_with_other_columns() {
    for header in ["", "visits,density,width", "width,density", "width,density,visits,extra"] {
        let output = run_on("columns.csv", &format!("{header}\n390,3,10\n"));
        assert_eq!(output.status.code(), Some(1));
        assert!(output.stderr.ends_with(b"the first line has to be width,density,visits\n"));
    }
}

#[test]
fn it_names_the_line_of_a_screen_with_no_width() {
    let output = run_on("zero.csv", "width,density,visits\n390,3,10\n\n0,1,5\n");
    let error = String::from_utf8(output.stderr).unwrap();
    assert!(error.contains("zero.csv: line 4: "), "{error}");
}

#[test]
fn it_names_the_line_whichever_field_is_bad() {
    let bad_values = [
        ["", "wide", "-1", "0", "2147483648"],
        ["", "0.00001", "-1", "0", "1000.0001"],
        ["", "many", "-1", "1.5", "18446744073709551616"],
    ];
    for (column, values) in bad_values.into_iter().enumerate() {
        for (value, blank_lines) in values.into_iter().zip(0..) {
            let mut row = ["390", "3", "10"];
            row[column] = value;
            let before = format!("{TALLY}{}", "\n".repeat(blank_lines));
            let output = run_on("field.csv", &format!("{before}{}\n800,1,1\n", row.join(",")));

            let error = String::from_utf8(output.stderr).unwrap();
            let place = format!("field.csv: line {}: ", before.lines().count() + 1);
            assert!(error.contains(&place), "{error}");
            assert_eq!((output.status.code(), output.stdout.len()), (Some(1), 0));
        }
    }
}

/// Returns what's printed for the hero, which fills the screen: a line for each of its files.
#[track_caller]
fn hero_files(name: &str, rows: &[String], limit: &str) -> Vec<String> {
    let output = run_with_limit(name, &format!("width,density,visits\n{}", rows.join("\n")), limit);
    assert_eq!(String::from_utf8(output.stderr).unwrap(), "");
    let printed = String::from_utf8(output.stdout).unwrap();
    printed.lines().skip(1).map_while(|line| line.strip_prefix("  ")).map(String::from).collect()
}

#[test]
fn a_display_at_five_thirds_gets_its_own_width() {
    assert_eq!(
        hero_files("thirds.csv", &["1152,1.6666666269302368,100".into()], "1"),
        ["generate 1920x1080 for 1152@1.6666x", "original 3200x1800 for no listed screen"]
    );
}

#[test]
fn a_density_needs_no_digit_before_its_point() {
    assert_eq!(
        hero_files("half.csv", &["390,.5,1".into()], "1"),
        ["generate 195x110 for 390@0.5x", "original 3200x1800 for no listed screen"]
    );
}

#[track_caller]
fn assert_reads_density(name: &str, reported: &str, read: &str) {
    let files = hero_files(name, &[format!("390,{reported},1")], "0");
    assert_eq!(files, [format!("original 3200x1800 for 390@{read}x")], "{reported}");
}

#[test]
fn a_density_is_rounded_to_six_places_and_then_loses_two() {
    for (reported, read) in [
        ("1.6666666269302368", "1.6666"),
        ("0.8999999761581421", "0.9"),
        ("1.100000023841858", "1.1"),
        ("1.3333333730697632", "1.3333"),
        ("1.126099705696106", "1.1261"),
        ("1.00001", "1"),
        ("2.625", "2.625"),
        ("2625e-3", "2.625"),
        ("1.666666626930236816E+00", "1.6666"),
    ] {
        assert_reads_density("places.csv", reported, read);
    }
}

#[test]
fn the_range_of_a_density_is_checked_after_it_is_rounded() {
    assert_reads_density("range.csv", "0.0000995", "0.0001");
    assert_reads_density("range.csv", "1000.0000994", "1000");

    let too_low = ["0.00001", "0.0000994", "-0.0000999", "-1", "1e-300"];
    let too_high = ["1000.0000995", "1000.0001", "922337203685.4775", "1e300", "inf"];
    for density in too_low.into_iter().chain(too_high).chain(["NaN", "", "1.00000000x"]) {
        let output = run_on("range.csv", &format!("width,density,visits\n1,1,1\n1,{density},1\n"));
        assert!(String::from_utf8(output.stderr).unwrap().contains("line 3: "), "{density}");
        assert_eq!((output.status.code(), output.stdout.len()), (Some(1), 0));
    }
}

#[test]
fn a_density_that_is_not_finite_or_is_negative_is_refused_with_the_reason() {
    let out_of_range = "a density has to be above 0, and at most 1000";
    for (density, reason) in [
        ("NaN", "invalid digit found in string"),
        ("inf", "invalid digit found in string"),
        ("-inf", "invalid digit found in string"),
        ("1e12", "number too large to fit in target type"),
        ("-1e12", "number too small to fit in target type"),
        ("1e11", out_of_range),
        ("-1", out_of_range),
        ("-0.5", out_of_range),
        ("-0", out_of_range),
    ] {
        let output = run_on("reason.csv", &format!("width,density,visits\n1,{density},1\n"));
        let error = String::from_utf8(output.stderr).unwrap();
        assert!(error.ends_with(&format!(": {reason}\n")), "{density}: {error}");
    }
}

#[test]
fn a_window_that_fills_a_display_needs_just_its_width_at_any_zoom() {
    let scales = [100, 125, 150, 175, 200, 225, 250, 300];
    let zooms = [(1, 3), (1, 2), (2, 3), (3, 4), (4, 5), (9, 10), (1, 1), (11, 10), (4, 3), (5, 3)];
    for display in [1080, 1280, 1320, 1440, 1680, 1920, 2560, 2880] {
        // A browser keeps the density in 32 bits. A tally only has windows of whole widths.
        let rows: Vec<String> = (scales.iter())
            .flat_map(|scale| zooms.map(|(times, over)| (scale * times, 100 * over)))
            .filter(|(times, over)| display * over % times == 0)
            .map(|(times, over)| (display * over / times, times as f32 / over as f32))
            .map(|(window, density)| format!("{window},{},1", f64::from(density)))
            .collect();

        let files = hero_files("zoomed.csv", &rows, "100");
        let [version, original] = &files[..] else { panic!("{files:?}") };
        assert!(version.starts_with(&format!("generate {display}x")), "{version}");
        assert_eq!(original, "original 3200x1800 for no listed screen");
    }
}

#[test]
fn a_density_gains_in_its_fourth_place_only_from_995_in_the_next_three() {
    let endings = [("", 0), ("5", 0), ("99", 0), ("99499999", 0), ("995", 1), ("99999999", 1)];
    let (mut rows, mut expected) = (vec![], vec![]);
    for units in (1..30_000).chain(9_999_000..10_000_000) {
        for (ending, gain) in endings {
            rows.push(format!("1,{}.{:04}{ending},1", units / 10_000, units % 10_000));
            expected.push(format!("1@{}x", f64::from(units + gain) / 10_000.0));
        }
    }

    let files = hero_files("endings.csv", &rows, "0");
    let read: Vec<_> = files[0].split(' ').skip(3).collect();
    assert_eq!(read.len(), rows.len());
    for (at, row) in rows.iter().enumerate() {
        assert_eq!(read[at], expected[at], "{row}");
    }
}
