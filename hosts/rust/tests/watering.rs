//! Watering every plant of a garden with many pots, one call each, doesn't freeze the app.

use std::time::{Duration, Instant};
use stet_garden::Gardener::Child;
use stet_garden::Species::{Daisy, Sunflower, Tulip, Vine};
use stet_garden::{Action, Bed, Color, Deed, Garden, Origin, PlantId, Seed};

type Outcome<T = ()> = Result<T, Box<dyn std::error::Error>>;

fn bed_number(number: u32) -> Bed {
    Bed { column: (number % 6).into(), row: (number / 6 % 4).into() }
}

/// For two years, the child plants a seed a day, and waters each planting every third day.
fn a_seed_a_day() -> Outcome<Garden> {
    let mut actions = Vec::new();
    for day in 0..730 {
        let species = [Daisy, Tulip, Sunflower, Vine][day as usize % 4];
        let (bed, seed) = (bed_number(day), Seed { species, color: Color::Red });
        let id = PlantId { day, origin: Origin::Sown { gardener: Child, turn: 0 }, bed, seed };
        actions.push(Action { day, turn: 0, gardener: Child, deed: Deed::Plant { bed, seed } });
        for later in (day + 3..730).step_by(3) {
            let deed = Deed::Water(id.clone());
            actions.push(Action { day: later, turn: day + 1, gardener: Child, deed });
        }
    }
    assert_eq!(actions.len(), 89_182);

    let mut garden = Garden::new()?;
    garden.receive(&actions)?;
    Ok(garden)
}

/// The limit leaves room for a busy machine, but not for a replay of the history for each plant.
fn expect_quick_visit(garden: &mut Garden, today: u32) -> Outcome {
    let start = Instant::now();
    let plants = garden.plants(today)?;
    let limit = 20 * start.elapsed() + Duration::from_secs(1);

    let start = Instant::now();
    for (turn, plant) in (0..).zip(plants) {
        let action = garden.water(Child, today, &plant.id)?;
        let deed = Deed::Water(plant.id);
        assert_eq!(action, Action { day: today, turn, gardener: Child, deed });
        assert!(start.elapsed() < limit, "only {turn} plants were watered in {limit:?}");
    }

    assert!(garden.plants(today)?.iter().all(|plant| plant.is_damp));
    Ok(())
}

#[test]
fn after_two_years_of_a_seed_a_day() -> Outcome {
    let mut garden = a_seed_a_day()?;
    assert_eq!(garden.plants(733)?.len(), 737);
    expect_quick_visit(&mut garden, 733)
}
