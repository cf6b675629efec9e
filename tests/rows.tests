import ../garden { Garden }
import ../src/action { Action, Day, PlantId }
import ../src/seed { Seed }
import ./helpers {
  bed_at, blue_vine, exchange, garden_of, in_bed, look_at, month, move_to, opening_day, places, pot,
  red_tulip, sow, wild_plants, yellow_daisy,
}

fn damp_days(garden: Garden, id: PlantId) -> List<Day> {
  month.filter(day => garden.plants(day).any(plant => plant.id == id and plant.is_damp))
}

test "one action waters every plant in a row for three nights, and no other" {
  var garden = Garden.new()
  tulip = sow(edit garden, :child, 0, bed_at(0, 1), red_tulip)
  daisy = sow(edit garden, :child, 0, bed_at(5, 1), yellow_daisy)
  below = sow(edit garden, :child, 0, bed_at(2, 2), Seed { species: :daisy, color: :blue })
  watering = garden.water_row(:child, 3, 1)

  expect garden.actions().size == 4 and garden.actions().last() == watering
  for id in [tulip, daisy] { expect damp_days(garden, id) == [0, 1, 2, 3, 4, 5] }
  expect opening_day(garden, daisy) == 4 and opening_day(garden, tulip) == 5
  expect damp_days(garden, below) == [0, 1, 2] and opening_day(garden, below) is none
}

test "watering the other person's row earns the usual thanks, unless they watered it too" {
  var home = Garden.new()
  _ = sow(edit home, :child, 0, bed_at(0, 2), red_tulip)
  _ = sow(edit home, :child, 0, bed_at(3, 2), yellow_daisy)
  var away = garden_of(home.actions())
  _ = away.water_row(:parent, 3, 2)
  expect garden_of(away.actions()).diary(:child, 30).map(entry => "{entry.day}: {entry}") == [
    "4: The yellow daisy opened. Your parent kept it watered for 1 night.",
    "5: The red tulip opened. Your parent kept it watered for 2 nights.",
  ]

  _ = home.water_row(:child, 3, 2)
  exchange(edit home, edit away)
  expect home.diary(:child, 30).is_empty()
}

test "a row's water reaches a runner that came up that morning, and doesn't add up" {
  var garden = Garden.new()
  vine = sow(edit garden, :child, 0, bed_at(0, 0), blue_vine)
  for day in [3, 6, 7] { _ = garden.water_row(:child, Day(day), 0) }

  expect places(garden, 6) == [in_bed(0, 0), in_bed(1, 0)]
  expect damp_days(garden, vine) == month[..10]
  expect damp_days(garden, wild_plants(garden, 6)[0]) == [6, 7, 8, 9]
}

test "a plant that's moved out afterwards keeps its water, and one that's moved in gets none" {
  var garden = Garden.new()
  leaving = sow(edit garden, :child, 0, bed_at(0, 0), red_tulip)
  arriving = sow(edit garden, :child, 0, bed_at(0, 1), red_tulip)
  _ = garden.water_row(:child, 4, 0)

  // It's the same if the clock is turned back for the moves.
  day: Day = each(4, 3)
  move_to(edit garden, :child, day, leaving, bed_at(3, 3))
  move_to(edit garden, :child, day, arriving, bed_at(1, 0))
  expect look_at(garden, 4, leaving).is_damp and not look_at(garden, 4, arriving).is_damp
}

test "a potted plant is in no row, and an empty row is refused" {
  var garden = Garden.new()
  first = sow(edit garden, :child, 0, bed_at(0, 0), red_tulip)
  second = sow(edit garden, :child, 0, bed_at(1, 0), red_tulip)
  pot(edit garden, :child, 4, first)
  _ = garden.water_row(:child, 4, 0)
  expect look_at(garden, 4, second).is_damp and not look_at(garden, 4, first).is_damp

  pot(edit garden, :child, 4, second)
  expect garden.water_row(:child, 4, 0) fails :empty_row
  expect garden.actions().size == 5
}

test "a row is refused for being empty before it's refused for the turn" {
  planting = Action {
    day: 0,
    turn: u32.max_value(),
    gardener: :parent,
    deed: :plant(bed_at(0, 0), red_tulip),
  }

  var garden = garden_of([planting])
  expect garden.water_row(:child, 0, 0) fails :no_turns_left
  expect garden.water_row(:child, 0, 1) fails :empty_row
  expect garden.actions() == [planting]

  watering = garden.water_row(:child, 1, 0)
  expect garden.actions() == [planting, watering]
}

test "a row's water follows a plant that late news shifts out, and misses one that it puts in" {
  var home = Garden.new(), away = Garden.new()
  daisy = sow(edit home, :child, 0, bed_at(2, 1), yellow_daisy)
  tulip = sow(edit away, :parent, 1, bed_at(2, 1), red_tulip)
  _ = away.water_row(:parent, 5, 1)
  exchange(edit home, edit away)

  expect places(home, 5) == [in_bed(2, 1), in_bed(2, 0)]
  expect damp_days(home, tulip) == [1, 2, 3, 5, 6, 7]
  expect damp_days(home, daisy) == [0, 1, 2]
  expect home.diary(:child, 30).map(entry => entry.happening) == [:opened(tulip)]
}

test "a row's water reaches a plant that the other person had already potted" {
  var home = Garden.new()
  tulip = sow(edit home, :child, 0, bed_at(0, 0), red_tulip)
  var away = garden_of(home.actions())
  pot(edit home, :child, 1, tulip)
  home.receive([away.water_row(:parent, 4, 0)])
  expect damp_days(home, tulip) == [0, 1, 2, 4, 5, 6]
}
