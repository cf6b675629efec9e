import ../garden { Garden }
import ../src/action { Day, Gardener }
import ../src/diary { Care, Entry }
import ./helpers {
  bed_at, blue_vine, exchange, garden_of, in_bed, look_at, move_to, opening_day, raise, red_tulip,
  sow, tend, vine_and_runner, wild_plants, yellow_daisy,
}

test "the diary counts the nights that only the other's water covered" {
  var garden = Garden.new()
  tulip = sow(edit garden, :child, 0, bed_at(0, 0), red_tulip)
  _ = garden.water(:parent, 2, tulip)
  _ = garden.pick(:child, 9, tulip)

  opened = Entry { day: 5, happening: :opened(tulip), helper: :parent, care: [:watered(tulip, 2)] }
  picked = Entry { ..opened, day: 9, happening: :picked(:child, tulip) }
  expect garden.diary(:child, 4).is_empty()
  expect garden.diary(:child, 9) == [opened, picked]
  expect garden.diary(:parent, 9)
    == [Entry { ..opened, helper: :child, care: [:planted(tulip), :watered(tulip, 2)] }]
}

test "water that wasn't needed isn't in the diary" {
  var garden = Garden.new()
  tulip = raise(edit garden, :child, 0, bed_at(0, 0), red_tulip)
  tend(edit garden, :parent, tulip, 0, 9)
  expect garden.diary(:child, 30).is_empty()
}

test "care for one flower isn't counted for the next" {
  var garden = Garden.new()
  tulip = sow(edit garden, :child, 0, bed_at(0, 0), red_tulip)
  _ = garden.water(:parent, 3, tulip)
  _ = garden.pick(:child, 9, tulip)
  tend(edit garden, :child, tulip, 9, 14)
  _ = garden.pick(:child, 14, tulip)
  expect garden.diary(:child, 30).map(entry => entry.day) == [5, 9]
}

test "each runner has its own thanks" {
  var garden = Garden.new()
  vine = raise(edit garden, :child, 0, bed_at(0, 0), blue_vine)
  tend(edit garden, :parent, vine, 8, 11)
  _ = garden.pick(:child, 13, vine)  // This flower opened before the parent helped.

  second = wild_plants(garden, 13)[1]
  expect garden.diary(:child, 13) == [
    Entry { day: 12, happening: :spread(vine, second), helper: :parent, care: [:watered(vine, 4)] },
  ]
}

test "thanks for a cross carry on to its seedling" {
  var garden = Garden.new()
  daisy = raise(edit garden, :parent, 0, bed_at(1, 0), yellow_daisy)
  tulip = raise(edit garden, :child, 0, bed_at(0, 0), red_tulip)
  seedling = wild_plants(garden, 5)[0]
  tend(edit garden, :child, seedling, 5, 9)

  opened = Entry {
    day: 4,
    happening: :opened(daisy),
    helper: :parent,
    care: [:planted(daisy), :watered(daisy, 4)],
  }

  second = Entry {
    ..opened,
    day: 10,
    happening: :opened(seedling),
    care: [:brought_about(seedling)],
  }

  expect garden.diary(:child, 10) == [
    opened,
    Entry { ..opened, day: 5, happening: :crossed(tulip, daisy, seedling) },
    second,
    Entry { ..second, happening: :crossed(seedling, tulip, wild_plants(garden, 10)[1]) },
  ]
}

test "either gardener is thanked for a runner that came from their vine" {
  helper = each(Gardener.all)
  var garden = Garden.new()
  _ = raise(edit garden, helper, 0, bed_at(0, 0), blue_vine)
  runner = wild_plants(garden, 6)[0]
  tend(edit garden, helper.other(), runner, 6, 9)

  expect garden.diary(helper.other(), 12).first_where(entry => entry.day == 12)
    == Entry { day: 12, happening: :opened(runner), helper, care: [:brought_about(runner)] }
  expect garden.diary(helper, 12).first()?.care == [Care.watered(runner, 6)]
}

test "each thanks the other for a seedling that they both helped to come up" {
  var garden = Garden.new()
  _ = raise(edit garden, :parent, 0, bed_at(1, 0), yellow_daisy)
  _ = raise(edit garden, :child, 0, bed_at(0, 0), red_tulip)
  seedling = wild_plants(garden, 5)[0]
  for gardener in Gardener.all { tend(edit garden, gardener, seedling, 5, 9) }

  helper = each(Gardener.all)
  expect garden.diary(helper.other(), 10).first_where(entry => entry.day == 10)
    == Entry { day: 10, happening: :opened(seedling), helper, care: [:brought_about(seedling)] }
}

test "entries read as sentences" {
  var garden = Garden.new()
  _ = raise(edit garden, :parent, 0, bed_at(1, 0), yellow_daisy)
  tulip = sow(edit garden, :child, 0, bed_at(0, 0), red_tulip)
  _ = garden.water(:child, 1, tulip)
  _ = garden.water(:parent, 4, tulip)
  _ = garden.pick(:child, 5, tulip)
  vine = sow(edit garden, :parent, 0, bed_at(5, 3), blue_vine)
  tend(edit garden, :child, vine, 0, 3)
  tend(edit garden, :child, wild_plants(garden, 6)[1], 6, 9)

  expect garden.diary(:child, 12).map(entry => "{entry}") == [
    "The yellow daisy opened. Your parent planted it and kept it watered for 4 nights.",
    "The red tulip opened. Your parent kept it watered for 1 night.",
    "The red tulip crossed with the yellow daisy beside it, and a new orange tulip came up. "
      + "Your parent kept the red tulip watered for 1 night, "
      + "and planted the yellow daisy and kept it watered for 4 nights.",
    "You picked the red tulip. Your parent kept it watered for 1 night.",
    "The blue vine opened. Your parent planted it.",
    "The blue vine spread to the next bed. Your parent planted it.",
    "The blue vine opened. Your parent helped it come up.",
    "The blue vine spread to the next bed. Your parent helped it come up.",
  ]
}

test "the parent's diary thanks the child, for each of two flowers that look the same" {
  var garden = Garden.new()
  _ = raise(edit garden, :child, 0, bed_at(0, 0), red_tulip)
  second = sow(edit garden, :parent, 1, bed_at(1, 0), red_tulip)
  _ = garden.water(:child, 4, second)

  expect garden.diary(:parent, 6).map(entry => "{entry}") == [
    "The red tulip opened. Your child planted it and kept it watered for 5 nights.",
    "The red tulip opened. Your child kept it watered for 2 nights.",
    "The red tulip crossed with the red tulip beside it, and a new red tulip came up. "
      + "Your child kept the red tulip watered for 2 nights, "
      + "and planted the red tulip and kept it watered for 5 nights.",
  ]
}

// The tulip opens on day 5, and the daisy, which the parent brings beside it, on day 4.
fn garden_with_daisy_moved_on(day: Day) -> Garden {
  var home = Garden.new(), away = Garden.new()
  tulip = sow(edit home, :child, 0, bed_at(2, 1), red_tulip)
  daisy = sow(edit away, :parent, 0, bed_at(5, 3), yellow_daisy)
  _ = home.water(:child, 3, tulip)
  _ = away.water(:parent, 3, daisy)
  move_to(edit away, :parent, day, daisy, bed_at(3, 1))
  exchange(edit home, edit away)
  home
}

test "a cross thanks the other for moving a flower into place" {
  garden = garden_with_daisy_moved_on(4)
  seedling = wild_plants(garden, 5)[0]
  expect "{seedling.seed}" == "orange tulip" and seedling.day == 5
  expect look_at(garden, 5, seedling).place == in_bed(2, 0)
  expect garden.diary(:child, 5).filter(entry => entry.day == 5).map(entry => "{entry}") == [
    "The red tulip crossed with the yellow daisy beside it, and a new orange tulip came up. "
      + "Your parent planted the yellow daisy and moved it into place "
      + "and kept it watered for 4 nights.",
  ]

  expect wild_plants(garden_with_daisy_moved_on(5), 30).is_empty()
}

test "a move alone earns thanks for a runner and what it does next, but not for a flower or a pick" {
  var garden = Garden.new()
  (_, runner) = vine_and_runner(edit garden, :child, bed_at(0, 0))
  move_to(edit garden, :parent, 6, runner, bed_at(4, 2))
  tend(edit garden, :child, runner, 6, 9)
  _ = garden.pick(:child, 12, runner)
  tend(edit garden, :child, wild_plants(garden, 12)[1], 12, 15)

  expect garden.diary(:child, 18).map(entry => "{entry.day}: {entry}") == [
    "12: The blue vine spread to the next bed. Your parent moved it into place.",
    "18: The blue vine opened. Your parent helped it come up.",
    "18: The blue vine spread to the next bed. Your parent helped it come up.",
  ]
}

test "a move earns no thanks once the plant has been shifted, even back to the same bed" {
  var garden = Garden.new()
  (_, runner) = vine_and_runner(edit garden, :child, bed_at(0, 0))
  move_to(edit garden, :parent, 6, runner, bed_at(4, 2))
  tend(edit garden, :child, runner, 6, 9)
  tulip = sow(edit garden, :parent, 7, bed_at(4, 2), red_tulip)
  move_to(edit garden, :parent, 8, tulip, bed_at(4, 1))

  expect look_at(garden, 12, runner).place == in_bed(4, 2) and wild_plants(garden, 12).size == 2
  expect garden.diary(:child, 12).is_empty()
}

test "the diary is the same wherever the app starts counting days" {
  start: Day = each(0, 20_000, u32.max_value() - 6)
  var garden = Garden.new()
  vine = raise(edit garden, :parent, start, bed_at(0, 0), blue_vine)
  _ = garden.pick(:child, start + 6, vine)

  runner = wild_plants(garden, start + 6)[0]
  care: List<Care> = [:planted(vine), :watered(vine, 6)]
  opened = Entry { day: start + 6, happening: :opened(vine), helper: :parent, care }
  expect garden.diary(:child, start + 6) == [
    opened,
    Entry { ..opened, happening: :spread(vine, runner) },
    Entry { ..opened, happening: :picked(:child, vine) },
  ]
}

type EarlyDay = Day where it <= 15

test "a flower is in the diary just when it would have opened later, or never, without the other" (
  waterings: List<(Gardener, EarlyDay)>,
) {
  var together = Garden.new()
  tulip = sow(edit together, :child, 0, bed_at(0, 0), red_tulip)
  for (gardener, day) in waterings { _ = together.water(gardener, day, tulip) }

  alone = garden_of(together.actions().filter(action => action.gardener == :child))
  expect together.diary(:child, 20).is_empty()
    == (opening_day(together, tulip) == opening_day(alone, tulip))
}
