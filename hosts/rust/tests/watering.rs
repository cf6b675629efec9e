//! Watering every plant of a garden with many pots, one call each, doesn't freeze the app.

mod common;

use common::{bed_number, garden_of, moving, planting, sown_by, watering, Outcome};
use std::time::{Duration, Instant};
use stet_garden::Gardener::{Child, Parent};
use stet_garden::Species::{Daisy, Sunflower, Tulip, Vine};
use stet_garden::{Color, Destination, Garden, Seed};

/// For two years, the child plants a seed a day, and waters each planting every third day.
fn a_seed_a_day() -> Outcome<Garden> {
    let mut actions = Vec::new();
    for day in 0..730 {
        let species = [Daisy, Tulip, Sunflower, Vine][day as usize % 4];
        let sowing = planting(Child, day, bed_number(day), Seed { species, color: Color::Red });
        let plant = sown_by(&sowing);
        actions.push(sowing);
        for later in (day + 3..730).step_by(3) {
            actions.push(watering(Child, later, day + 1, &plant));
        }
    }
    assert_eq!(actions.len(), 89_182);
    garden_of(&actions)
}

/// For a year, the child waters two rows of vines, and pots each runner on the day that it comes up.
fn potted_runners() -> Outcome<Garden> {
    let mut garden = Garden::new()?;
    for number in (0..6).chain(18..24) {
        garden.plant(Child, 0, &bed_number(number), &Seed { species: Vine, color: Color::Blue })?;
    }

    for day in (3..365).step_by(3) {
        garden.water_row(Child, day, 0)?;
        garden.water_row(Child, day, 3)?;
        let runners = garden.plants(day)?.into_iter().filter(|plant| plant.id.day == day);
        for (turn, runner) in (2..).zip(runners) {
            garden.receive(&[moving(Child, day, turn, &runner.id, Destination::Pot)])?;
        }
    }
    Ok(garden)
}

/// The limit leaves room for a busy machine, but not for a replay of the history for each plant.
fn expect_quick_visit(garden: &mut Garden, today: u32) -> Outcome {
    let known = garden.actions()?;
    let first_turn =
        known.iter().rfind(|action| action.day == today).map_or(0, |last| last.turn + 1);
    let start = Instant::now();
    let plants = garden.plants(today)?;
    let limit = 20 * start.elapsed() + Duration::from_secs(1);

    let start = Instant::now();
    for (turn, plant) in (first_turn..).zip(plants) {
        let action = garden.water(Child, today, &plant.id)?;
        assert_eq!(action, watering(Child, today, turn, &plant.id));
        assert!(start.elapsed() < limit, "only {turn} plants were watered in {limit:?}");

        // Nor may mail that brings nothing new slow it down.
        garden.receive(&known[..1])?;
    }

    assert!(garden.plants(today)?.iter().all(|plant| plant.is_damp));
    Ok(())
}

#[test]
fn after_two_years_of_a_seed_a_day() -> Outcome {
    let mut garden = a_seed_a_day()?;
    assert_eq!(garden.plants(733)?.len(), 737);
    expect_quick_visit(&mut garden, 733)
}

#[test]
fn whatever_is_in_the_pots_and_whatever_the_date() -> Outcome {
    for history in [a_seed_a_day()?.actions()?, potted_runners()?.actions()?] {
        for (today, sown_today) in [(360, 0), (360, 100), (800, 0), (u32::MAX, 500)] {
            let mut garden = garden_of(&history)?;
            for number in 0..sown_today {
                let seed = Seed { species: Tulip, color: Color::White };
                garden.plant(Parent, today, &bed_number(number), &seed)?;
            }
            expect_quick_visit(&mut garden, today)?;
        }
    }
    Ok(())
}
