//! The library's calls, answers and refusals, as a Rust app sees them.

mod common;

use common::{bed_number, garden_of, moving, picking, planting, row_watering, sown_by, watering};
use common::{Outcome, CORNER, RED_TULIP};
use std::mem::discriminant;
use stet_garden::Gardener::{Child, Parent};
use stet_garden::{
    stet, Bed, Color, Deed, Destination, Garden, Origin, Place, PlantId, Refusal, Seed, Species,
};

#[test]
fn order_and_duplicates_change_nothing() -> Outcome {
    let actions = [planting(Parent, 1, CORNER, RED_TULIP), planting(Child, 2, CORNER, RED_TULIP)];
    let mut garden = Garden::new()?;
    garden.receive(&actions[1..])?;
    garden.receive(&actions)?;
    assert_eq!(garden.actions()?, actions);
    Ok(())
}

#[test]
fn a_bed_outside_the_garden_rejects_its_whole_message() -> Outcome {
    let good = planting(Child, 1, CORNER, RED_TULIP);
    let bad = planting(Child, 2, Bed { column: 6, row: 0 }, RED_TULIP);
    let mut garden = Garden::new()?;
    assert!(garden.receive(&[good, bad]).is_err());
    assert_eq!(garden.actions()?, []);
    Ok(())
}

#[test]
fn a_row_that_names_a_plant_outside_the_garden_rejects_its_whole_message() -> Outcome {
    let mut garden = Garden::new()?;
    let first = garden.plant(Child, 0, &CORNER, &RED_TULIP)?;
    let tulip = garden.plants(0)?.remove(0).id;
    let outside = PlantId { bed: Bed { column: 6, row: 0 }, ..tulip.clone() };
    let bad = row_watering(Parent, 3, 0, &[tulip.clone(), outside]);

    assert!(garden
        .receive(&[planting(Parent, 1, Bed { column: 5, row: 3 }, RED_TULIP), bad])
        .is_err());
    assert_eq!(garden.actions()?, [first]);
    assert!(!garden.plants(3)?[0].is_damp);
    assert_eq!(garden.water(Child, 3, &tulip)?.turn, 0);
    Ok(())
}

#[test]
fn both_plantings_of_one_spot_are_kept() -> Outcome {
    let (mut home, mut away) = (Garden::new()?, Garden::new()?);
    let from_parent = away.plant(Parent, 1, &CORNER, &RED_TULIP)?;
    let from_child = home.plant(Child, 2, &CORNER, &RED_TULIP)?;
    home.receive(&[from_parent])?;
    away.receive(&[from_child])?;

    let places: Vec<_> = home.plants(20)?.into_iter().map(|plant| plant.place).collect();
    assert_eq!(places, [Place::Bed(CORNER), Place::Bed(Bed { column: 1, row: 0 })]);
    assert_eq!(home.plants(20)?, away.plants(20)?);
    Ok(())
}

#[test]
fn a_flower_is_kept_though_the_other_had_picked_it_first() -> Outcome {
    let (mut home, mut away) = (Garden::new()?, Garden::new()?);
    away.receive(&[home.plant(Child, 0, &CORNER, &RED_TULIP)?])?;
    let tulip = away.plants(3)?.remove(0).id;
    home.receive(&[away.water(Parent, 3, &tulip)?])?;
    let too_soon = home.pick(Child, 4, &tulip);
    assert!(matches!(too_soon, Err(stet::Error::Failed(Refusal::NotOpen))));

    home.pick(Child, 20, &tulip)?;
    home.receive(&[away.pick(Parent, 6, &tulip)?])?;
    assert_eq!(home.basket(Child)?[0].plant, tulip);
    assert_eq!(home.basket(Parent)?[0].plant, tulip);
    assert_eq!(
        home.diary(Child, 20)?[0].to_string(),
        "The red tulip opened. Your parent kept it watered for 2 nights."
    );
    Ok(())
}

#[test]
fn a_runner_keeps_its_water_and_answers_to_its_old_name_when_late_news_moves_it() -> Outcome {
    let (mut home, mut away) = (Garden::new()?, Garden::new()?);
    home.plant(Child, 0, &CORNER, &Seed { species: Species::Vine, color: Color::Blue })?;
    let vine = home.plants(3)?.remove(0).id;
    home.water(Child, 3, &vine)?;
    let runner = home.plants(6)?.remove(1).id;
    home.water(Child, 6, &runner)?;

    away.plant(Parent, 1, &runner.bed, &RED_TULIP)?;
    away.receive(&home.actions()?)?;
    let moved = away.plants(6)?.remove(2);
    assert_eq!(moved.place, Place::Bed(Bed { column: 0, row: 1 }));
    assert_eq!(moved.id.origin, runner.origin);
    assert!(moved.is_damp);
    assert_eq!(away.water(Parent, 7, &runner)?.deed, Deed::Water(moved.id));
    Ok(())
}

#[test]
fn a_plant_goes_to_a_pot_and_back_but_only_for_its_owner() -> Outcome {
    let (mut home, mut away) = (Garden::new()?, Garden::new()?);
    let bed = Bed { column: 3, row: 2 };
    home.plant(Child, 0, &CORNER, &RED_TULIP)?;
    let tulip = home.plants(0)?.remove(0).id;
    home.move_plant(Child, 1, &tulip, &Destination::Pot)?;
    home.move_plant(Child, 2, &tulip, &Destination::Bed(bed))?;

    away.receive(&home.actions()?)?;
    assert_eq!(away.plants(1)?[0].place, Place::Pot(0));
    assert_eq!(away.plants(2)?[0].place, Place::Bed(bed));
    assert_eq!(away.plants(2)?[0].owner, Some(Child));
    let not_theirs = away.move_plant(Parent, 3, &tulip, &Destination::Pot);
    assert!(matches!(not_theirs, Err(stet::Error::Failed(Refusal::OthersPlant))));
    Ok(())
}

#[test]
fn a_move_to_a_bed_outside_the_garden_is_rejected_as_a_planting_is() -> Outcome {
    let mut garden = Garden::new()?;
    let first = garden.plant(Child, 0, &CORNER, &RED_TULIP)?;
    let plant = garden.plants(0)?.remove(0).id;
    let outside = Bed { column: 0, row: 4 };
    let to = Destination::Bed(outside);

    let for_planting = garden.plant(Child, 1, &outside, &RED_TULIP).unwrap_err();
    let for_move = garden.move_plant(Child, 1, &plant, &to).unwrap_err();
    assert_eq!(discriminant(&for_move), discriminant(&for_planting));

    let bad = moving(Child, 1, 0, &plant, to);
    assert!(garden.receive(&[planting(Parent, 1, CORNER, RED_TULIP), bad]).is_err());
    assert_eq!(garden.actions()?, [first]);
    Ok(())
}

#[test]
fn a_full_garden_is_watered_by_four_actions() -> Outcome {
    let (mut home, mut away) = (Garden::new()?, Garden::new()?);
    for at in 0..24 {
        home.plant(Child, 0, &Bed { column: at % 6, row: at / 6 }, &RED_TULIP)?;
    }
    away.receive(&home.actions()?)?;

    for row in 0..4 {
        home.receive(&[away.water_row(Parent, 3, row)?])?;
        assert!(home.plants(3)?.iter().all(|plant| plant.is_damp == (plant.id.bed.row <= row)));
    }
    assert_eq!(home.actions()?.len(), 24 + 4);
    assert_eq!(home.actions()?, away.actions()?);
    Ok(())
}

#[test]
fn an_empty_row_is_refused_and_one_outside_the_garden_is_rejected_as_a_bed_is() -> Outcome {
    let mut garden = Garden::new()?;
    let first = garden.plant(Child, 0, &CORNER, &RED_TULIP)?;
    let empty = garden.water_row(Child, 4, 3);
    assert!(matches!(empty, Err(stet::Error::Failed(Refusal::EmptyRow))));

    for row in [-1, 4, i64::MAX] {
        let for_bed = garden.plant(Child, 4, &Bed { column: 0, row }, &RED_TULIP).unwrap_err();
        let for_row = garden.water_row(Child, 4, row).unwrap_err();
        assert_eq!(discriminant(&for_row), discriminant(&for_bed));
    }
    assert_eq!(garden.actions()?, [first]);
    Ok(())
}

/// Each gardener plants a tulip every day, waters it for eight days and then picks it.
#[test]
fn three_busy_years_arrive_backward() -> Outcome {
    const DAYS: u32 = 3 * 365;
    let mut actions = Vec::new();
    for day in 0..DAYS {
        for gardener in [Child, Parent] {
            let sowing = planting(gardener, day, bed_number(day), RED_TULIP);
            let tulip = sown_by(&sowing);
            actions.push(sowing);
            actions.extend((1..9).map(|age| watering(gardener, day + age, age, &tulip)));
            actions.push(picking(gardener, day + 9, 9, &tulip));
        }
    }
    actions.reverse();

    let garden = garden_of(&actions)?;
    let plants = garden.plants(u32::MAX)?;
    let sown = plants.iter().filter(|plant| matches!(plant.id.origin, Origin::Sown { .. })).count();
    assert_eq!(sown, 2 * DAYS as usize);
    assert_eq!(garden.basket(Child)?.len(), DAYS as usize);
    Ok(())
}
