// What has to hold of the whole garden, in the random games of games.tests.

import random
import ../garden { Garden }
import ../src/action { Day, Gardener }
import ./games {
  any_of, flowers_picked, last_day, play, try_row, unruly_garden, with_and_without_moves,
}
import ./helpers { garden_of }
import ./model { expect_plain_rules }

test "both gardens end up alike, with every planting and every picked flower" {
  extras = each(with_and_without_moves)
  season = play(u32(each(0..25)), extras)
  [home, away] = season.gardens
  plants = home.plants(last_day)
  expect plants == away.plants(last_day)
  expect plants.count(plant => plant.id.origin is not :wild(_))
    == season.done.count(action => action.deed is :plant(_, _))
  expect Set.of(plants.map(plant => plant.id)).size == plants.size
  expect Set.of(plants.map(plant => plant.place)).size == plants.size
  expect extras.has(:moves) or plants.count(plant => plant.place is :bed(_)) == min(plants.size, 24)
  for gardener in Gardener.all {
    expect home.diary(gardener, last_day) == away.diary(gardener, last_day)
    for garden in season.gardens {
      expect garden.basket(gardener) == flowers_picked(season.done, gardener)
    }
  }
}

test "a season's plants and diaries are those of the plain rules, on every day" {
  expect_plain_rules(play(u32(each(0..25)), each(with_and_without_moves)).gardens[0], last_day)
}

test "a season with watered rows follows the plain rules" {
  expect_plain_rules(play(u32(each(0..25)), [:moves, :rows]).gardens[0], last_day)
}

test "a crowded garden follows the plain rules, with wrong clocks and care for made-up plants" {
  garden = unruly_garden(u32(each(0..25)), each(with_and_without_moves))
  expect_plain_rules(garden, garden.actions().last()?.day else 0)
}

test "once all the mail is in, nobody's action has shifted or taken a plant of the other's" {
  var garden = Garden.new()
  for action in play(u32(each(0..25)), [:moves]).gardens[0].actions() {
    before = garden.plants(action.day)
    garden.receive([action])
    after = garden.plants(action.day)
    for at, plant in before {
      if plant.owner == action.gardener.other() {
        expect after[at].place == plant.place and after[at].owner == plant.owner
      }
    }
  }
}

test "watering a row on any date does just what watering each of its plants does" {
  seed = u32(each(0..25))
  var by_row = unruly_garden(seed, [:moves]), rng = random.new(seed)
  var by_plant = garden_of(by_row.actions())
  for _ in 0..20 {
    (gardener, day) = (any_of(edit rng, Gardener.all), Day(rng.below(last_day)))
    action = try_row(edit by_row, edit rng, gardener, day) else continue
    :water_row(ids) = action.deed else panic("it recorded another deed")
    for id in ids { _ = by_plant.water(gardener, day, id) }

    expect by_row.plants(last_day) == by_plant.plants(last_day)
    for reader in Gardener.all {
      expect by_row.diary(reader, last_day) == by_plant.diary(reader, last_day)
    }
  }
}
