// What the claims say about a plot, and about how a step may change it. This file is here only to
// be proved.

part of plot

pub spec fn Plot.holds(self, id: PlantId) -> Bool { @plants.any(plant => plant.id == id) }

pub spec fn Plot.names(self) -> [PlantId] { @plants.map(plant => plant.id) }

pub spec fn Plot.has_wild_of(self, other: Plot) -> Bool {
  every id: PlantId {
    if id.origin is :wild(_) { @holds(id) == other.holds(id) }
  }
}

pub spec fn Plot.pots_only_when_full(self) -> Bool {
  is_full(@plants) or @plants.all(plant => plant.place is :bed(_))
}

// No plant is from after that day, and none of that day's is this mother's.
pub spec fn Plot.can_bear(self, mother: PlantId, day: Day) -> Bool {
  every plant in @plants {
    plant.id.day < day or (plant.id.day == day and not descends_from(plant.id, mother))
  }
}

// Every plant of the other person's is where it was, and is placed as it was.
pub spec fn Plot.respects(self, before: Plot, gardener: Gardener) -> Bool {
  @plants.size >= before.plants.size and every at, plant in before.plants {
    if plant.belongs_to(gardener.other()) {
      @plants[at].place == plant.place and @plants[at].placed_by == plant.placed_by
    }
  }
}

// It has the plants that it had before, and any others are wild.
pub spec fn Plot.follows(self, before: Plot) -> Bool {
  @plants.size >= before.plants.size and every at, plant in @plants {
    if at < before.plants.size {
      plant.id == before.plants[at].id
    } else {
      plant.id.origin is :wild(_)
    }
  }
}

// Each plant that's named has been watered, and nothing else has changed.
pub spec fn Plot.is_watering_of(self, before: Plot, gardener: Gardener, ids: [PlantId]) -> Bool {
  @plants.size == before.plants.size and every at, plant in before.plants {
    if ids.any(id => is_meant(id, plant.id, before.names())) {
      @plants[at] == Occupant { ..plant, growth: @plants[at].growth }
        and @plants[at].growth.is_watering_of(plant.growth, gardener)
    } else {
      @plants[at] == plant
    }
  }
}
