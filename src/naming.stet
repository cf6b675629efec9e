// How a wild plant gets its name, and how a plant is recognized by a name from before late news.

import ./action { Birth, Origin, PlantId }
import ./occupant { Occupant }
import ./seed { Color }
import ./spec/identity { is_meant, is_same_lineage, is_same_start }

// The lineage of a mother's next young. Each color is counted apart, so late news that adds or
// undoes a seedling renames no other color's.
pub fn next_origin(plants: [Occupant], mother: PlantId, color: Color) -> Origin {
  var number = 0
  loop {
    // Each pass leaves behind the plant that has this number.
    decreases plants.count(
      plant => plant.id.origin is :wild(taken)
        and taken.births.last() is some(birth)
        and birth.number >= number
    )

    origin: Origin = :wild(mother.lineage().then(Birth { color, number }))
    if plants.all(plant => plant.id.origin != origin) { return origin }
    number += 1
  }
}

// The plant that a gardener saw as `id`. Late news can change a wild plant's bed, birthday and
// birth order. The birthday counts first, since adding or undoing a sibling leaves that alone.
pub fn recognize(plants: [Occupant], id: PlantId) -> Int? {
  proved require is_oldest_first(plants) and can_be_told_apart(plants)

  claim if result is some(at) { 0 <= at < plants.size }
  claim every at, plant in plants {
    (result == at) == is_meant(id, plant.id, plants.map(other => other.id))
  }

  // Care never passes over a plant with the chosen one's mother, color and birthday, and never goes
  // to one that came up later.
  claim every at, plant in plants {
    if is_same_start(id, plant.id) { result == at }
  }

  claim if result is some(at) { plants[at].id.day <= id.day }

  older = plants.partition_point(plant => plant.id.day < id.day)
  if id.origin is :sown(_, _) {
    return older + try plants[older..].find_where(plant => plant.id == id)
  }

  for at in older..plants.size {
    if plants[at].id.day > id.day { break }
    if plants[at].id.is_sibling_of(id) { return at }
  }

  plants[..older].find_where(plant => plant.id.origin == id.origin)
}

pub spec fn is_oldest_first(plants: [Occupant]) -> Bool {
  every j in 0..plants.size {
    every i in 0..j { plants[i].id.day <= plants[j].id.day }
  }
}

// Neither a birthday nor a place in the birth order can fit two plants, and each wild plant has a
// mother to be found by.
pub spec fn can_be_told_apart(plants: [Occupant]) -> Bool {
  (every j in 0..plants.size {
    every i in 0..j {
      not is_same_start(plants[i].id, plants[j].id)
        and not is_same_lineage(plants[i].id, plants[j].id)
    }
  })
    and every plant in plants {
      if plant.id.origin is :wild(lineage) { lineage.births.size > 0 }
    }
}
