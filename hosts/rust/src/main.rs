//! A small site builder, which prints the files to generate for each picture of a sample site.
use std::io::{self, Write};
use std::{env, error::Error, fs, iter, num::ParseIntError, path::Path, process::ExitCode};
use stet_srcset::{plan, plan_uses, shown_width, Dimensions, Fluid, Picture, Plan, Rule, Screen};
use stet_srcset::{Density, Shape, SharedPlan, Slot, Use, Version};

fn main() -> ExitCode {
    match run() {
        Ok(()) => ExitCode::SUCCESS,
        Err(error) => {
            // If this can't be written either, the exit code still tells.
            let _ = writeln!(io::stderr(), "{error}");
            ExitCode::FAILURE
        }
    }
}

fn run() -> Result<(), Box<dyn Error>> {
    let args: Vec<_> = env::args_os().skip(1).collect();
    let [path, limit] = &args[..] else {
        return Err("usage: site_builder SCREENS.csv MAX_VERSIONS".into());
    };
    let limit =
        limit.to_string_lossy().parse().map_err(|error| format!("MAX_VERSIONS: {error}"))?;
    let path = Path::new(path);
    let screens = read_tally(path).map_err(|error| format!("{}: {error}", path.display()))?;

    for (name, picture) in sample_site() {
        print_plan(name, &plan(&picture, &screens, limit)?, &screens)?;
    }

    let (names, uses): (Vec<_>, Vec<_>) = sample_uses(&screens).into_iter().unzip();
    let shared = plan_uses(&Dimensions { width: 3000, height: 2000 }, &uses, limit)?;
    Ok(print_shared_plan("photo", &shared, &names, &screens)?)
}

fn fluid(fluid: Fluid) -> Rule {
    Rule::with_defaults(Slot::Fluid(fluid))
}

fn grid() -> Vec<Rule> {
    let one_column = Fluid { gaps: 32, ..Fluid::default() };
    let three_columns = Fluid { max_width: Some(1200), gaps: 96, columns: 3, ..Fluid::default() };
    vec![Rule { max_screen: Some(767), ..fluid(one_column) }, fluid(three_columns)]
}

fn sample_site() -> [(&'static str, Picture); 3] {
    let badge = vec![Rule::with_defaults(Slot::Fixed(96))];
    [
        ("hero", Picture { width: 3200, height: 1800, layout: vec![fluid(Fluid::default())] }),
        ("card", Picture { width: 2400, height: 1600, layout: grid() }),
        ("avatar", Picture { width: 256, height: 256, layout: badge }),
    ]
}

/// The places where one photo appears. A real site would have a tally for each.
fn sample_uses(screens: &[Screen]) -> [(&'static str, Use); 3] {
    let laid_out = |layout| Use::with_defaults(layout, screens.to_vec());
    let fixed = |width| Rule::with_defaults(Slot::Fixed(width));
    let not_on_phones = vec![Rule { max_screen: Some(767), ..fixed(0) }, fixed(160)];
    [
        ("hero", laid_out(vec![])),
        ("square card", Use { shape: Some(Shape { across: 1, down: 1 }), ..laid_out(grid()) }),
        ("thumbnail", Use { is_lazy: true, ..laid_out(not_on_phones) }),
    ]
}

fn read_tally(path: &Path) -> Result<Vec<Screen>, Box<dyn Error>> {
    let text = fs::read_to_string(path)?;
    let text = text.trim_start_matches('\u{feff}'); // Spreadsheets begin with a byte order mark.
    let mut lines = text.lines().zip(1..).filter(|(line, _)| !line.trim().is_empty());
    let header = lines.next().map_or("", |(line, _)| line);
    if fields(header) != ["width", "density", "visits"] {
        return Err("the first line has to be width,density,visits".into());
    }
    lines
        .map(|(line, number)| parse_screen(line).map_err(|e| format!("line {number}: {e}").into()))
        .collect()
}

fn fields(line: &str) -> Vec<&str> {
    line.split(',').map(str::trim).collect()
}

fn parse_screen(line: &str) -> Result<Screen, Box<dyn Error>> {
    let [width, density, visits] = fields(line)[..] else {
        return Err("expected three fields".into());
    };
    let screen =
        Screen { width: width.parse()?, density: parse_density(density)?, visits: visits.parse()? };

    // Any call checks a screen's ranges. Making one here lets the error name the line.
    shown_width(&[], &screen)?;
    Ok(screen)
}

/// Rounds what a browser reports to six places, and then drops the last two. A negative density
/// comes out as 0 or less, which the library refuses when `parse_screen` has it check the screen.
fn parse_density(text: &str) -> Result<Density, Box<dyn Error>> {
    // Reading it as a float allows each way of writing one, such as `.5` or `2625e-3`.
    let reported: f64 = text.parse()?;
    let seven_places = in_ten_millionths(reported)?;
    let rounds_up = seven_places % 10 >= 5;
    let six_places = seven_places / 10 + i64::from(rounds_up);
    let four_places = six_places / 100;
    Ok(Density::from_units(four_places))
}

/// Moves a number's point seven places to the right and drops the rest, so 2.625 gives 26,250,000.
/// It works on the decimal digits, since multiplying the float could turn a half into just under.
fn in_ten_millionths(number: f64) -> Result<i64, ParseIntError> {
    let printed = number.to_string(); // This never has an exponent.
    let (whole, fraction) = printed.split_once('.').unwrap_or((&printed, ""));
    let places = fraction.chars().chain(iter::repeat('0')).take(7);
    let digits: String = whole.chars().chain(places).collect();

    // This refuses NaN and infinity, which print as letters, and any number too long for an i64.
    digits.parse()
}

fn print_plan(name: &str, plan: &Plan, screens: &[Screen]) -> io::Result<()> {
    let mut out = io::stdout().lock();
    writeln!(out, "{name}: {} pixels wasted per visit", plan.expected_waste)?;
    for version in &plan.versions {
        writeln!(out, "  generate {}", describe(version, screens))?;
    }
    writeln!(out, "  original {}", describe(&plan.original, screens))
}

fn print_shared_plan(
    name: &str,
    shared: &SharedPlan,
    use_names: &[&str],
    screens: &[Screen],
) -> io::Result<()> {
    let mut out = io::stdout().lock();
    writeln!(out, "{name}: {} pixels wasted per visit", shared.expected_waste)?;
    for version in &shared.versions {
        writeln!(out, "  generate {}x{}", version.width, version.height)?;
    }
    for (name, part) in use_names.iter().zip(&shared.uses) {
        writeln!(out, "  as {name}: {} pixels wasted per visit", part.plan.expected_waste)?;
        writeln!(out, "    sizes=\"{}\"", part.sizes)?;
        for version in &part.plan.versions {
            writeln!(out, "    version {}", describe(version, screens))?;
        }
        writeln!(out, "    original {}", describe(&part.plan.original, screens))?;
    }
    Ok(())
}

fn describe(file: &Version, screens: &[Screen]) -> String {
    let served: Vec<String> = file.screens.iter().map(|&index| label(&screens[index])).collect();
    let served = if served.is_empty() { "no listed screen".into() } else { served.join(" ") };
    format!("{}x{} for {served}", file.width, file.height)
}

fn label(screen: &Screen) -> String {
    let density = screen.density.to_string();
    format!("{}@{}x", screen.width, density.trim_end_matches('0').trim_end_matches('.'))
}
