// The rule of which_plant.tests, in random games.

import random
import ../garden { Garden }
import ../src/action { Day, Gardener, PlantId }
import ../src/bed { all_beds }
import ../src/diary { Entry }
import ./helpers { blue_vine, exchange, red_tulip, yellow_daisy }

// Both gardeners draw on the same three kinds, so that their wild plants look alike.
fn tended_alone(edit rng: random.Rng, gardener: Gardener, days: Day) -> Garden {
  var garden = Garden.new()
  for day in 0..days {
    if day < 6 {
      seed = [blue_vine, red_tulip, yellow_daisy][rng.below(3)]
      _ = garden.plant(gardener, day, all_beds[rng.below(all_beds.size)], seed)
    }

    for plant in garden.plants(day) {
      if plant.stage == :open and rng.below(4) == 0 { _ = garden.pick(gardener, day, plant.id) }
      if not plant.is_damp and rng.below(2) == 0 { _ = garden.water(gardener, day, plant.id) }
    }
  }

  garden
}

// Whose planting a plant descends from. It goes by the births in the diaries, and not by its name.
fn family_of(id: PlantId, entries: [Entry]) -> Gardener {
  if id.origin is :sown(sower, _) { return sower }
  for entry in entries {
    if entry.happening is :spread(mother, young) | :crossed(mother, _, young) and young == id {
      return family_of(mother, entries)
    }
  }

  panic("the plant's birth is in neither diary")
}

test "someone who had no mail has watered and picked only what grew from their own seeds" {
  var rng = random.new(u32(each(0..25)))
  var home = tended_alone(edit rng, :child, 30), away = tended_alone(edit rng, :parent, 30)
  exchange(edit home, edit away)

  entries = home.diary(:child, 40) + home.diary(:parent, 40)
  expect not entries.is_empty()
  for entry in entries {
    if entry.happening is :picked(picker, id) { expect family_of(id, entries) == picker }
    for care in entry.care {
      if care is :watered(id, _) { expect family_of(id, entries) == entry.helper }
    }
  }
}
