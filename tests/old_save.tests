// A save from before plants could be moved. The answers are those that the library gave then.

import ../garden { Plant }
import ../src/action { Action, PlantId }
import ../src/bed { all_beds }
import ./helpers { bed_at, blue_vine, born_of, garden_of, red_tulip, yellow_daisy }

const tulip = PlantId { day: 0, origin: :sown(:child, 0), bed: bed_at(0, 0), seed: red_tulip }
const daisy = PlantId { day: 0, origin: :sown(:parent, 0), bed: bed_at(0, 0), seed: yellow_daisy }
const vine = PlantId { day: 0, origin: :sown(:parent, 1), bed: bed_at(5, 3), seed: blue_vine }

fn old_save() -> List<Action> {
  runner = PlantId { day: 6, origin: born_of(vine, :blue, 0), bed: bed_at(5, 2), seed: blue_vine }
  first_weeks: List<Action> = [
    Action { day: 0, turn: 0, gardener: :child, deed: :plant(tulip.bed, red_tulip) },
    Action { day: 0, turn: 0, gardener: :parent, deed: :plant(daisy.bed, yellow_daisy) },
    Action { day: 0, turn: 1, gardener: :parent, deed: :plant(vine.bed, blue_vine) },
    Action { day: 3, turn: 0, gardener: :parent, deed: :water(tulip) },
    Action { day: 3, turn: 1, gardener: :parent, deed: :water(daisy) },
    Action { day: 3, turn: 2, gardener: :child, deed: :water(vine) },
    Action { day: 6, turn: 0, gardener: :child, deed: :pick(tulip) },
    Action { day: 6, turn: 1, gardener: :child, deed: :water(runner) },
    Action { day: 9, turn: 0, gardener: :child, deed: :water(runner) },
  ]

  // The child then plants in every bed, so that some plants end up in pots.
  first_weeks + List.filled_by(all_beds.size, at => Action {
    day: 13,
    turn: u32(at),
    gardener: :child,
    deed: :plant(all_beds[at], red_tulip),
  })
}

fn summary(plant: Plant) -> Text {
  place = match plant.place {
    :bed(bed) => "({bed.column}, {bed.row})"
    :pot(number) => "pot {number}"
  }

  "{plant.id.seed} of day {plant.id.day}, {plant.stage.name}, in {place}"
}

test "an old save has the plants that it had" {
  plants = garden_of(old_save()).plants(13)
  expect plants.size == 30
  expect plants.filter(plant => plant.place != :bed(plant.id.bed)).map(summary) == [
    "red tulip of day 0, leafy, in pot 1",
    "yellow daisy of day 0, open, in (1, 0)",
    "orange tulip of day 5, seed, in pot 2",
    "blue vine of day 6, open, in pot 0",
    "blue vine of day 12, seed, in pot 4",
    "red tulip of day 13, seed, in pot 3",
    "red tulip of day 13, seed, in pot 5",
  ]
}

test "an old save has the baskets and the diary that it had" {
  garden = garden_of(old_save())
  expect garden.basket(:child).map(flower => flower.plant) == [tulip]
  expect garden.basket(:parent).is_empty()
  expect garden.diary(:parent, 13).map(entry => "{entry.day}: {entry}") == [
    "5: The red tulip opened. Your child planted it and kept it watered for 3 nights.",
    "5: The red tulip crossed with the yellow daisy beside it, and a new orange tulip came up. "
      + "Your child planted the red tulip and kept it watered for 3 nights.",
    "6: The blue vine opened. Your child kept it watered for 3 nights.",
    "6: The blue vine spread to the next bed. Your child kept it watered for 3 nights.",
    "12: The blue vine opened. Your child helped it come up and kept it watered for 6 nights.",
    "12: The blue vine spread to the next bed. "
      + "Your child helped it come up and kept it watered for 6 nights.",
  ]
}
