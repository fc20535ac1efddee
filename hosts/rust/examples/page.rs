use stet_srcset::{plan_uses, Dimensions, Fluid, Rule, Screen, Slot, Use};

fn main() -> Result<(), Box<dyn std::error::Error>> {
    let original = Dimensions { width: 3000, height: 2000 };

    // The photo fills a phone's screen, and from 768 pixels up it's one of three columns.
    let column = Slot::Fluid(Fluid { columns: 3, ..Fluid::default() });
    let layout = vec![Rule { slot: column, min_screen: 768, max_screen: None }];

    // These are the screens that have visited the page.
    let tally = vec![
        Screen { width: 390, density: "3".parse()?, visits: 500 },
        Screen { width: 412, density: "2.625".parse()?, visits: 200 },
        Screen { width: 1920, density: "1".parse()?, visits: 300 },
    ];

    // The photo appears in one place, and may have up to two versions.
    let made = plan_uses(&original, &[Use::with_defaults(layout, tally)], 2)?;

    let mut srcset = String::new();
    for version in &made.versions {
        println!("Resize the photo to {}x{}.", version.width, version.height);
        srcset += &format!("photo-{0}.jpg {0}w, ", version.width);
    }
    println!("An average visit wastes {} pixels.", made.expected_waste);
    println!("<img srcset=\"{srcset}photo.jpg {}w\"", original.width);
    println!("     sizes=\"{}\">", made.uses[0].sizes);
    Ok(())
}
