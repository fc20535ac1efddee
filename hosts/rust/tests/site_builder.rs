//! Runs the sample site builder.
use std::os::{fd::OwnedFd, unix::ffi::OsStrExt, unix::net::UnixStream};
use std::process::{Command, Output};
use std::{ffi::OsStr, fs, net::Shutdown, path::Path};

const TALLY: &str = include_str!("../screens.csv");

fn command() -> Command {
    Command::new(env!("CARGO_BIN_EXE_site_builder"))
}

fn site_builder(args: &[&str]) -> Output {
    command().args(args).output().unwrap()
}

/// Runs it on a tally with this text. Tests run at the same time, so each uses its own name.
fn run_on(name: &str, tally: &str) -> Output {
    let path = format!("{}/{name}", env!("CARGO_TARGET_TMPDIR"));
    fs::write(&path, tally).unwrap();
    site_builder(&[&path, "3"])
}

#[track_caller]
fn assert_gives_the_sample_plan(name: &str, tally: &str) {
    let output = run_on(name, tally);
    assert_eq!(String::from_utf8(output.stderr).unwrap(), "", "{tally:?}");
    assert_eq!(String::from_utf8(output.stdout).unwrap(), include_str!("sample_plan.txt"));
}

#[test]
fn it_prints_a_plan_for_each_picture() {
    let output = site_builder(&["screens.csv", "3"]);
    assert!(output.status.success());
    assert_eq!(String::from_utf8(output.stdout).unwrap(), include_str!("sample_plan.txt"));
}

#[test]
fn it_names_a_bad_line_of_the_tally() {
    let output = run_on("bad.csv", "width,density,visits\n390,3,10\n\n390,3\n");
    assert_eq!(output.status.code(), Some(1));
    assert!(String::from_utf8(output.stderr).unwrap().ends_with("line 4: expected three fields\n"));
}

#[test]
fn it_reads_a_tally_whose_name_is_not_utf8() {
    let path = Path::new(env!("CARGO_TARGET_TMPDIR")).join(OsStr::from_bytes(b"caf\xe9.csv"));
    fs::copy("screens.csv", &path).unwrap();

    let output = command().arg(path).arg("3").output().unwrap();
    assert_eq!(String::from_utf8(output.stdout).unwrap(), include_str!("sample_plan.txt"));
}

#[test]
fn it_refuses_a_limit_that_is_not_utf8() {
    let output = command().arg("screens.csv").arg(OsStr::from_bytes(b"\xff")).output().unwrap();
    assert_eq!(output.status.code(), Some(1));
    assert!(output.stderr.starts_with(b"MAX_VERSIONS: "));
}

#[test]
fn it_exits_with_1_if_even_the_error_cannot_be_written() {
    let closed = || {
        let (socket, _peer) = UnixStream::pair().unwrap();
        socket.shutdown(Shutdown::Write).unwrap();
        OwnedFd::from(socket)
    };
    let status = command().args(["screens.csv", "3"]).stdout(closed()).stderr(closed()).status();
    assert_eq!(status.unwrap().code(), Some(1));
}

#[test]
fn it_reads_a_tally_that_a_spreadsheet_saved() {
    assert_gives_the_sample_plan("saved.csv", &format!("\u{feff}{}", TALLY.replace('\n', "\r\n")));
}

#[test]
fn the_plan_does_not_depend_on_how_the_tally_is_spaced() {
    for start in ["", "\u{feff}", "\n", "\u{feff}\r\n"] {
        for comma in [",", ", ", "\t,\t"] {
            for line_end in ["\n", "\r\n", " \n ", "\n\n"] {
                let tally = TALLY.replace(',', comma).replace('\n', line_end);
                assert_gives_the_sample_plan("spaced.csv", &format!("{start}{tally}"));
            }
        }
    }
}

#[test]
fn it_refuses_a_tally_with_other_columns() {
    for header in ["", "visits,density,width", "width,density", "width,density,visits,extra"] {
        let output = run_on("columns.csv", &format!("{header}\n390,3,10\n"));
        assert_eq!(output.status.code(), Some(1));
        assert!(output.stderr.ends_with(b"the first line has to be width,density,visits\n"));
    }
}

#[test]
fn it_names_the_line_of_a_screen_with_no_width() {
    let output = run_on("zero.csv", "width,density,visits\n390,3,10\n\n0,1,5\n");
    let error = String::from_utf8(output.stderr).unwrap();
    assert!(error.contains("zero.csv: line 4: "), "{error}");
}

#[test]
fn it_names_the_line_whichever_field_is_bad() {
    let bad_values = [
        ["", "wide", "-1", "0", "2147483648"],
        ["", "1.00001", "-1", "0", "1000.0001"],
        ["", "many", "-1", "1.5", "18446744073709551616"],
    ];
    for (column, values) in bad_values.into_iter().enumerate() {
        for (value, blank_lines) in values.into_iter().zip(0..) {
            let mut row = ["390", "3", "10"];
            row[column] = value;
            let before = format!("{TALLY}{}", "\n".repeat(blank_lines));
            let output = run_on("field.csv", &format!("{before}{}\n800,1,1\n", row.join(",")));

            let error = String::from_utf8(output.stderr).unwrap();
            let place = format!("field.csv: line {}: ", before.lines().count() + 1);
            assert!(error.contains(&place), "{error}");
            assert_eq!((output.status.code(), output.stdout.len()), (Some(1), 0));
        }
    }
}
