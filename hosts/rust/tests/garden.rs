use stet_garden::{Action, Bed, Color, Deed, Garden, Gardener, Seed, Species};
use Gardener::{Child, Parent};

type Outcome = Result<(), Box<dyn std::error::Error>>;

const CORNER: Bed = Bed { column: 0, row: 0 };
const RED_TULIP: Seed = Seed { species: Species::Tulip, color: Color::Red };

fn planting(gardener: Gardener, day: u32, bed: Bed) -> Action {
    let deed = Deed::Plant { bed, seed: RED_TULIP };
    Action { day, turn: 0, gardener, deed }
}

#[test]
fn order_and_duplicates_change_nothing() -> Outcome {
    let actions = [planting(Parent, 1, CORNER), planting(Child, 2, CORNER)];
    let mut garden = Garden::new()?;
    garden.receive(&actions[1..])?;
    garden.receive(&actions)?;
    assert_eq!(garden.actions()?, actions);
    Ok(())
}

#[test]
fn a_bed_outside_the_garden_rejects_its_whole_message() -> Outcome {
    let good = planting(Child, 1, CORNER);
    let bad = planting(Child, 2, Bed { column: 6, row: 0 });
    let mut garden = Garden::new()?;
    assert!(garden.receive(&[good, bad]).is_err());
    assert_eq!(garden.actions()?, []);
    Ok(())
}
