// Care for a wild plant stays with that plant, whatever late news does to its start.

import random
import ../garden { Garden }
import ../src/action { Day, Gardener, PlantId }
import ../src/bed { all_beds }
import ../src/diary { Entry }
import ../src/seed { Seed }
import ./helpers {
  bed_at, blue_vine, exchange, look_at, raise, red_tulip, sow, tend, wild_plants, yellow_daisy,
}

// Each has a vine in a corner, with a runner from day 6, and has had no mail. The child has planted
// on both sides of the parent's vine, so it will turn out never to have spread.
data FarCorners { home: Garden, away: Garden, childs_runner: PlantId, parents_runner: PlantId }

fn far_corners() -> FarCorners {
  var home = Garden.new(), away = Garden.new()
  _ = raise(edit home, :child, 0, bed_at(0, 0), blue_vine)
  _ = raise(edit away, :parent, 0, bed_at(5, 3), blue_vine)
  for bed in [bed_at(5, 2), bed_at(4, 3)] { _ = sow(edit home, :child, 1, bed, red_tulip) }

  // These keep the child's runner from spreading.
  for bed in [bed_at(2, 0), bed_at(1, 1)] { _ = sow(edit home, :child, 1, bed, red_tulip) }

  childs_runner = wild_plants(home, 6)[0]
  parents_runner = wild_plants(away, 6)[0]
  FarCorners { home, away, childs_runner, parents_runner }
}

test "water for a runner that never came up earns no thanks for another vine's" {
  var FarCorners { home, away, childs_runner, parents_runner } = far_corners()
  tend(edit away, :parent, parents_runner, 6, 9)
  exchange(edit home, edit away)
  expect home.diary(:child, 12).all(entry => entry.happening != :opened(childs_runner))
  expect look_at(home, 12, childs_runner).stage == :seed
}

test "a pick from a runner that never came up doesn't cut the flower of another vine's" {
  var FarCorners { home, away, childs_runner, parents_runner } = far_corners()
  tend(edit home, :child, childs_runner, 6, 9)
  tend(edit away, :parent, parents_runner, 6, 9)
  _ = away.pick(:parent, 12, parents_runner)
  exchange(edit home, edit away)
  expect look_at(home, 12, childs_runner).stage == :open
  expect home.diary(:parent, 12).all(entry => entry.happening is not :picked(_, _))
  expect home.basket(:parent).map(flower => flower.plant) == [parents_runner]
}

fn water_everything(edit garden: Garden, gardener: Gardener, day: Day) {
  for plant in garden.plants(day) { _ = garden.water(gardener, day, plant.id) }
}

test "a runner keeps its water when late news puts an older one in its bed" {
  var home = Garden.new(), away = Garden.new()
  _ = sow(edit home, :child, 0, bed_at(2, 1), blue_vine)
  for day in 1..18 { water_everything(edit home, :child, u32(day)) }
  _ = sow(edit away, :parent, 1, bed_at(2, 0), red_tulip)
  exchange(edit home, edit away)
  expect wild_plants(home, 12).map(id => look_at(home, 18, id).stage) == [:open, :open, :open]
}

test "a picked flower isn't back on its runner when a younger one comes up nearer its old bed" {
  var home = Garden.new(), away = Garden.new()
  _ = raise(edit home, :child, 0, bed_at(2, 1), blue_vine)
  runner = wild_plants(home, 6)[0]
  tend(edit home, :child, runner, 6, 9)
  _ = home.pick(:child, 12, runner)
  _ = sow(edit away, :parent, 1, runner.bed, red_tulip)
  exchange(edit home, edit away)
  expect look_at(home, 12, wild_plants(home, 6)[0]).stage == :leafy
}

// Both gardeners draw on the same three kinds, so that their wild plants look alike.
fn tended_alone(edit rng: random.Rng, gardener: Gardener, days: Day) -> Garden {
  var garden = Garden.new()
  for day in 0..days {
    if day < 6 {
      seed = [blue_vine, red_tulip, yellow_daisy][rng.below(3)]
      _ = garden.plant(gardener, day, all_beds[rng.below(all_beds.size)], seed)
    }

    for plant in garden.plants(day) {
      if plant.stage == :open and rng.below(4) == 0 { _ = garden.pick(gardener, day, plant.id) }
      if not plant.is_damp and rng.below(2) == 0 { _ = garden.water(gardener, day, plant.id) }
    }
  }

  garden
}

// Whose planting a plant descends from. It goes by the births in the diaries, and not by its name.
fn family_of(id: PlantId, entries: [Entry]) -> Gardener {
  if id.origin is :sown(sower, _) { return sower }
  for entry in entries {
    if entry.happening is :spread(mother, young) | :crossed(mother, _, young) and young == id {
      return family_of(mother, entries)
    }
  }

  panic("the plant's birth is in neither diary")
}

test "someone who had no mail has watered and picked only what grew from their own seeds" {
  var rng = random.new(u32(each(0..25)))
  var home = tended_alone(edit rng, :child, 30), away = tended_alone(edit rng, :parent, 30)
  exchange(edit home, edit away)

  entries = home.diary(:child, 40) + home.diary(:parent, 40)
  expect not entries.is_empty()
  for entry in entries {
    if entry.happening is :picked(picker, id) { expect family_of(id, entries) == picker }
    for care in entry.care {
      if care is :watered(id, _) { expect family_of(id, entries) == entry.helper }
    }
  }
}

test "a seedling keeps its water when late news adds an older one of another color" {
  var home = Garden.new(), away = Garden.new()
  tulip = raise(edit home, :child, 0, bed_at(2, 1), red_tulip)
  _ = raise(edit home, :child, 8, bed_at(1, 1), Seed { species: :daisy, color: :blue })
  _ = home.pick(:child, 10, tulip)
  tend(edit home, :child, tulip, 10, 12)
  tend(edit home, :child, wild_plants(home, 15)[0], 15, 15)

  // This one is open only for the tulip's first flower.
  daisy = raise(edit away, :parent, 0, bed_at(3, 1), yellow_daisy)
  _ = away.pick(:parent, 9, daisy)
  exchange(edit home, edit away)
  expect wild_plants(home, 15).map(id => (id.seed.color, look_at(home, 15, id).is_damp))
    == [(:orange, false), (:purple, true)]
}
