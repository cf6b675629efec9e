//! Four weeks in a garden, with mail that only gets through every two.

use stet_garden::Color::{Blue, Red, White, Yellow};
use stet_garden::Gardener::{Child, Parent};
use stet_garden::Species::{Daisy, Sunflower, Tulip, Vine};
use stet_garden::{Action, Bed, Color, Garden, Gardener, Place, Plant, Seed, Species, Stage};
use stet_garden::{Destination, COLUMNS, ROWS};

type Outcome<T = ()> = Result<T, Box<dyn std::error::Error>>;

/// Who plants what, on which day, and in which column and row.
const PLANTINGS: [(Gardener, Color, Species, u32, i64, i64); 6] = [
    (Parent, Red, Tulip, 1, 2, 1),
    (Child, Yellow, Daisy, 2, 2, 1), // The same spot.
    (Parent, Blue, Vine, 8, 5, 3),
    (Child, White, Sunflower, 10, 1, 1),
    (Child, Blue, Daisy, 16, 0, 1),
    (Parent, Red, Sunflower, 22, 0, 2),
];

struct Phone {
    owner: Gardener,
    garden: Garden,
    outbox: Vec<Action>,
}

impl Phone {
    fn new(owner: Gardener) -> Outcome<Phone> {
        Ok(Phone { owner, garden: Garden::new()?, outbox: Vec::new() })
    }

    fn spend(&mut self, today: u32) -> Outcome {
        for (gardener, color, species, day, column, row) in PLANTINGS {
            if gardener == self.owner && day == today {
                let (bed, seed) = (Bed { column, row }, Seed { species, color });
                self.outbox.push(self.garden.plant(gardener, today, &bed, &seed)?);
            }
        }

        if self.owner == Parent && today == 9 {
            self.move_newest_plant(today, Bed { column: 4, row: 1 })?;
        }

        let days_between_visits = if self.owner == Child { 5 } else { 7 };
        if today % days_between_visits == 4 {
            self.visit(today)?;
        }
        Ok(())
    }

    fn move_newest_plant(&mut self, today: u32, bed: Bed) -> Outcome {
        let plants = self.garden.plants(today)?;
        if let Some(plant) = plants.iter().rfind(|plant| plant.owner == Some(self.owner)) {
            let to = Destination::Bed(bed);
            self.outbox.push(self.garden.move_plant(self.owner, today, &plant.id, &to)?);
            let (who, seed) = (self.owner, plant.id.seed);
            println!("\nDay {today}: {who:?} moves the {seed} to ({}, {}).", bed.column, bed.row);
        }
        Ok(())
    }

    /// Waters whatever is dry, and picks from the newest plant that's open.
    fn visit(&mut self, today: u32) -> Outcome {
        if self.owner == Parent {
            self.water_dry_rows(today)?;
        }

        let plants = self.garden.plants(today)?;
        for plant in plants.iter().filter(|plant| !plant.is_damp) {
            self.outbox.push(self.garden.water(self.owner, today, &plant.id)?);
        }
        if let Some(plant) = plants.iter().rfind(|plant| plant.stage == Stage::Open) {
            self.outbox.push(self.garden.pick(self.owner, today, &plant.id)?);
        }
        Ok(())
    }

    fn water_dry_rows(&mut self, today: u32) -> Outcome {
        let plants = self.garden.plants(today)?;
        for row in 0..ROWS {
            let is_in_row =
                |plant: &Plant| matches!(plant.place, Place::Bed(bed) if bed.row == row);
            if plants.iter().any(|plant| is_in_row(plant) && !plant.is_damp) {
                self.outbox.push(self.garden.water_row(self.owner, today, row)?);
                println!("\nDay {today}: {:?} waters row {row}.", self.owner);
            }
        }
        Ok(())
    }

    fn send_to(&mut self, other: &mut Phone) -> Outcome {
        other.garden.receive(&self.outbox)?;
        self.outbox.clear();
        Ok(())
    }
}

fn label(plant: &Plant) -> String {
    let mark = match plant.stage {
        Stage::Seed => '.',
        Stage::Sprout => ',',
        Stage::Leafy => 'Y',
        Stage::Open => '*',
    };
    format!("{mark} {}", plant.id.seed)
}

fn draw(title: &str, plants: &[Plant]) {
    println!("\n{title}");
    for row in 0..ROWS {
        for column in 0..COLUMNS {
            let place = Place::Bed(Bed { column, row });
            let plant = plants.iter().find(|plant| plant.place == place);
            print!("|{:20}", plant.map(label).unwrap_or_default());
        }
        println!("|");
    }
    for plant in plants.iter().filter(|plant| matches!(plant.place, Place::Pot(_))) {
        println!("In a pot: {}", label(plant));
    }
}

fn main() -> Outcome {
    let (mut home, mut away) = (Phone::new(Child)?, Phone::new(Parent)?);
    let mut already_read = Vec::new();
    println!(". seed   , sprout   Y leafy   * open");

    for today in 1..=28 {
        home.spend(today)?;
        away.spend(today)?;
        if today % 14 != 0 {
            continue;
        }

        draw(&format!("Day {today}, at home, before the mail:"), &home.garden.plants(today)?);
        home.send_to(&mut away)?;
        away.send_to(&mut home)?;
        assert_eq!(home.garden.plants(today)?, away.garden.plants(today)?);
        draw("On both phones, after it:", &home.garden.plants(today)?);

        println!("\nNew in the child's diary:");
        let diary = home.garden.diary(Child, today)?;
        for entry in diary.iter().filter(|entry| !already_read.contains(*entry)) {
            println!("  Day {}: {entry}", entry.day);
        }
        already_read = diary;
    }

    for gardener in [Child, Parent] {
        let basket = home.garden.basket(gardener)?;
        let names: Vec<_> = basket.iter().map(|flower| flower.plant.seed.to_string()).collect();
        println!("\n{gardener:?}'s basket: {}", names.join(", "));
    }
    Ok(())
}
