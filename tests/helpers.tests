import ../garden { Garden }
import ../src/action { Action }
import ../src/bed { Bed, Column, Row }
import ../src/seed { Seed }

pub const red_tulip = Seed { species: :tulip, color: :red }
pub const yellow_daisy = Seed { species: :daisy, color: :yellow }

pub fn bed_at(column: Column, row: Row) -> Bed { Bed { column, row } }

pub fn garden_of(actions: [Action]) -> Garden {
  var garden = Garden.new()
  garden.receive(actions)
  garden
}
