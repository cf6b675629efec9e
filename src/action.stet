// What the gardeners do and send each other, and the one order in which both devices replay it.

import ./bed { Bed }
import ./seed { Seed }

pub type Gardener = child | parent

pub fn Gardener.other(self) -> Gardener {
  if self == :child { :parent } else { :child }
}

// A date, as a count of days from any start that both devices agree on.
pub type Day = u32

// Orders the actions of one day.
pub type Turn = u32

pub type Origin = sown(gardener: Gardener, turn: Turn) | wild

// Names a plant by how it began. `bed` is where it was meant to grow, which may not be where it is.
pub data PlantId { day: Day, origin: Origin, bed: Bed, seed: Seed }

// Watering and picking name a plant and not a bed, so that they follow it if late news moves it.
pub type Deed = plant(bed: Bed, seed: Seed) | water(PlantId) | pick(PlantId)

// One thing that a gardener did. Two actions are duplicates only if all of their fields are equal.
pub data Action { day: Day, turn: Turn, gardener: Gardener, deed: Deed }

// True if `a` is replayed before `b`.
pub fn comes_before(a: Action, b: Action) -> Bool { a.key() < b.key() }

type PlantKey = (Int, Int, Int, Int, Int, Int, Int)

// A key has every field, since a device that's restored from a backup may use a turn again, and a
// tie would then be settled by which action arrived first.
fn Action.key(self) -> (Int, Int, Int, Int, PlantKey) {
  (rank, plant) = match @deed {
    :plant(bed, seed) => (0, @sown(bed, seed))
    :water(id) => (1, id)
    :pick(id) => (2, id)
  }

  (@day, @turn, Int(@gardener), rank, plant.key())
}

fn PlantId.key(self) -> PlantKey {
  (sower, turn) = match @origin {
    :sown(gardener, sown_turn) => (Int(gardener), Int(sown_turn))
    :wild => (-1, 0)
  }

  (@day, sower, turn, @bed.row, @bed.column, Int(@seed.species), Int(@seed.color))
}

// The name of the plant that this action sows.
pub fn Action.sown(self, bed: Bed, seed: Seed) -> PlantId {
  PlantId { day: @day, origin: :sown(@gardener, @turn), bed, seed }
}
