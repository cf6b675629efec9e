import ../garden { Garden }
import ../src/seed { Seed, Species }
import ./helpers { bed_at, exchange, garden_of, look_at, red_tulip, sow, yellow_daisy }

test "a plant that's kept damp goes through each stage" {
  var garden = Garden.new()
  tulip = sow(edit garden, :child, 0, bed_at(0, 0), red_tulip)
  _ = garden.water(:child, 3, tulip)
  stages = List.filled_by(7, day => look_at(garden, u32(day), tulip).stage)
  expect stages == [:seed, :sprout, :sprout, :leafy, :leafy, :open, :open]
}

test "each species takes its own time, however often it's watered" {
  (species, nights) =
    each((Species.daisy, 4), (Species.tulip, 5), (Species.vine, 6), (Species.sunflower, 8))
  var garden = Garden.new()
  id = sow(edit garden, :child, 0, bed_at(0, 0), Seed { species, color: :white })
  for day in 0..9 {
    _ = garden.water(:child, u32(day), id)
    _ = garden.water(:parent, u32(day), id)
  }

  expect look_at(garden, u32(nights - 1), id).stage == :leafy
  expect look_at(garden, u32(nights), id).stage == :open
}

test "a dry plant waits, even until the last days that there are" {
  var garden = Garden.new()
  tulip = sow(edit garden, :child, 0, bed_at(0, 0), red_tulip)
  expect look_at(garden, 2, tulip).is_damp and not look_at(garden, 3, tulip).is_damp

  last_day = u32.max_value()
  expect look_at(garden, last_day, tulip).stage == :leafy
  _ = garden.water(:parent, last_day - 2, tulip)
  expect look_at(garden, last_day, tulip).stage == :open
}

test "late news of a watering rewrites the days since" {
  var home = Garden.new(), away = Garden.new()
  tulip = sow(edit home, :child, 0, bed_at(0, 0), red_tulip)
  exchange(edit home, edit away)
  letter = away.water(:parent, 3, tulip)
  expect look_at(home, 30, tulip).stage == :leafy

  home.receive([letter])
  expect look_at(home, 5, tulip).stage == :open
}

test "water follows a plant that late news moves" {
  var home = Garden.new(), away = Garden.new()
  tulip = sow(edit away, :parent, 0, bed_at(0, 0), red_tulip)
  daisy = sow(edit home, :child, 1, bed_at(0, 0), yellow_daisy)
  _ = home.water(:child, 4, daisy)
  exchange(edit home, edit away)
  expect look_at(home, 9, daisy).stage == :open and look_at(home, 9, tulip).stage == :leafy
}

test "a watering that arrives ahead of its planting counts once that comes" {
  var home = Garden.new()
  tulip = sow(edit home, :child, 0, bed_at(0, 0), red_tulip)
  var away = garden_of([home.water(:child, 3, tulip)])
  expect away.plants(9).is_empty()

  exchange(edit home, edit away)
  expect look_at(away, 9, tulip).stage == :open
}

test "a plant that isn't there yet can't be watered" {
  var garden = Garden.new()
  tulip = sow(edit garden, :child, 5, bed_at(0, 0), red_tulip)
  expect garden.water(:child, 4, tulip) fails :no_such_plant
  expect garden.actions().size == 1
}
