//! Builds actions by hand, as they would come from a save or from the other device.

// Each test file is a crate of its own, and uses only some of these.
#![allow(dead_code)]

use stet_garden::{
    Action, Bed, Color, Deed, Destination, Garden, Gardener, Origin, PlantId, Seed, Species,
};

pub type Outcome<T = ()> = Result<T, Box<dyn std::error::Error>>;

pub const CORNER: Bed = Bed { column: 0, row: 0 };
pub const RED_TULIP: Seed = Seed { species: Species::Tulip, color: Color::Red };

/// Counts the beds in reading order, and starts again after the last.
pub fn bed_number(number: u32) -> Bed {
    Bed { column: (number % 6).into(), row: (number / 6 % 4).into() }
}

pub fn garden_of(actions: &[Action]) -> Outcome<Garden> {
    let mut garden = Garden::new()?;
    garden.receive(actions)?;
    Ok(garden)
}

/// A planting that has its day's first turn.
pub fn planting(gardener: Gardener, day: u32, bed: Bed, seed: Seed) -> Action {
    Action { day, turn: 0, gardener, deed: Deed::Plant { bed, seed } }
}

/// The name of the plant that a planting sows.
pub fn sown_by(planting: &Action) -> PlantId {
    let &Action { day, turn, gardener, deed: Deed::Plant { bed, seed } } = planting else {
        panic!("{planting:?} isn't a planting");
    };
    PlantId { day, origin: Origin::Sown { gardener, turn }, bed, seed }
}

pub fn watering(gardener: Gardener, day: u32, turn: u32, plant: &PlantId) -> Action {
    Action { day, turn, gardener, deed: Deed::Water(plant.clone()) }
}

pub fn row_watering(gardener: Gardener, day: u32, turn: u32, plants: &[PlantId]) -> Action {
    Action { day, turn, gardener, deed: Deed::WaterRow(plants.to_vec()) }
}

pub fn picking(gardener: Gardener, day: u32, turn: u32, plant: &PlantId) -> Action {
    Action { day, turn, gardener, deed: Deed::Pick(plant.clone()) }
}

pub fn moving(gardener: Gardener, day: u32, turn: u32, plant: &PlantId, to: Destination) -> Action {
    Action { day, turn, gardener, deed: Deed::Move { plant: plant.clone(), to } }
}
