// Two gardeners play at random on their own devices, while their messages come late, out of order
// and more than once.

import random
import ../garden { Flower, Garden, Plant, Refusal }
import ../src/action { Action, Day, Deed, Gardener, PlantId }
import ../src/bed { Destination, Row, all_beds, rows }
import ../src/diary { Care, Entry }
import ../src/seed { Color, Seed, Species }
import ./helpers { born_of, exchange, garden_of }
import ./model { expect_plain_rules, meant_among }

const last_day: Day = 50

data Season { gardens: [Garden; 2], done: List<Action> }

fn any_of<T: Copy>(edit rng: random.Rng, choices: [T]) -> T { choices[rng.below(choices.size)] }

fn take_turn(edit garden: Garden, edit rng: random.Rng, gardener: Gardener, day: Day) -> Action {
  plants = garden.plants(day)
  if plants.is_empty() or rng.below(12) == 0 {
    seed = Seed { species: any_of(edit rng, Species.all), color: any_of(edit rng, Color.all) }
    return garden.plant(gardener, day, any_of(edit rng, all_beds[..9]), seed)
  }

  plant = any_of(edit rng, plants)
  if plant.stage == :open {
    garden.pick(gardener, day, plant.id)
  } else {
    garden.water(gardener, day, plant.id)
  }
}

fn any_destination(edit rng: random.Rng) -> Destination {
  if rng.below(4) == 0 { :pot } else { :bed(any_of(edit rng, all_beds[..12])) }
}

// Tries to move any plant anywhere. Its own phone refuses, or else does just what was asked.
fn try_move(edit garden: Garden, edit rng: random.Rng, gardener: Gardener, day: Day) -> Action? {
  before = garden.plants(day)
  (at, to) = (rng.below(before.size), any_destination(edit rng))
  theirs = before.filter(plant => plant.owner == gardener.other())
  if theirs.any(plant => plant == before[at] or (to is :bed(bed) and plant.place == :bed(bed))) {
    expect garden.move_plant(gardener, day, before[at].id, to) fails :others_plant | :others_bed
    return none
  }

  action = garden.move_plant(gardener, day, before[at].id, to)
  after = garden.plants(day)
  expect match to {
    :bed(bed) => after[at].place == :bed(bed)
    :pot => after[at].place is :pot(_)
  }

  expect after.filter(plant => plant.owner == gardener.other()) == theirs
  expect after.map(without_place) == before.map(without_place)
  action
}

// Tries to water any row. Its own phone refuses, or else shows it damp and nothing else changed.
fn try_row(edit garden: Garden, edit rng: random.Rng, gardener: Gardener, day: Day) -> Action? {
  (before, row) = (garden.plants(day), Row(rng.below(rows)))
  in_row = before.filter(plant => plant.place is :bed(bed) and bed.row == row)
  if in_row.is_empty() {
    expect garden.water_row(gardener, day, row) fails :empty_row
    return none
  }

  action = garden.water_row(gardener, day, row)
  expect garden.plants(day)
    == before.map(plant => Plant { ..plant, is_damp: plant.is_damp or in_row.has(plant) })
  action
}

fn without_place(plant: Plant) -> Plant { Plant { ..plant, place: :pot(0), owner: none } }

fn flowers_picked(done: [Action], gardener: Gardener) -> List<Flower> {
  var flowers = List<Flower>()
  for action in done {
    if action.gardener == gardener and action.deed is :pick(plant) {
      flowers.push(Flower { day: action.day, turn: action.turn, plant })
    }
  }

  flowers
}

fn play(seed: u32, has_moves: Bool, has_rows: Bool = false) -> Season {
  var rng = random.new(seed), gardens = [Garden.new(), Garden.new()], done = List<Action>()
  for day in 0..=last_day {
    for gardener in Gardener.all {
      edit garden = gardens[Int(gardener)]
      if rng.below(10) == 0 {
        var letter = done.filter(_ => rng.below(4) > 0)
        rng.shuffle(edit letter)
        garden.receive(letter)
        expect garden.basket(gardener) == flowers_picked(done, gardener)
      }

      for _ in 0..3 { done.push(take_turn(edit garden, edit rng, gardener, day)) }
      if has_moves and try_move(edit garden, edit rng, gardener, day) is some(action) {
        done.push(action)
      }

      if has_rows and try_row(edit garden, edit rng, gardener, day) is some(action) {
        done.push(action)
      }
    }
  }

  exchange(edit gardens[0], edit gardens[1])
  Season { gardens, done }
}

test "both gardens end up alike, with every planting and every picked flower" {
  has_moves = each(false, true)
  season = play(u32(each(0..25)), has_moves)
  [home, away] = season.gardens
  plants = home.plants(last_day)
  expect plants == away.plants(last_day)
  expect plants.count(plant => plant.id.origin is not :wild(_))
    == season.done.count(action => action.deed is :plant(_, _))
  expect Set.of(plants.map(plant => plant.id)).size == plants.size
  expect Set.of(plants.map(plant => plant.place)).size == plants.size
  expect has_moves or plants.count(plant => plant.place is :bed(_)) == min(plants.size, 24)
  for gardener in Gardener.all {
    expect home.diary(gardener, last_day) == away.diary(gardener, last_day)
    for garden in season.gardens {
      expect garden.basket(gardener) == flowers_picked(season.done, gardener)
    }
  }
}

test "a season's plants and diaries are those of the plain rules, on every day" {
  expect_plain_rules(play(u32(each(0..25)), each(false, true)).gardens[0], last_day)
}

test "a season with watered rows follows the plain rules too" {
  expect_plain_rules(play(u32(each(0..25)), true, has_rows: true).gardens[0], last_day)
}

test "once all the mail is in, nobody's action has shifted or taken a plant of the other's" {
  var garden = Garden.new()
  for action in play(u32(each(0..25)), true).gardens[0].actions() {
    before = garden.plants(action.day)
    garden.receive([action])
    after = garden.plants(action.day)
    for at, plant in before {
      if plant.owner == action.gardener.other() {
        expect after[at].place == plant.place and after[at].owner == plant.owner
      }
    }
  }
}

// Few kinds and much water, so that the beds fill up with wild plants that look alike. The clock
// goes back as well as forward, and some actions are ones that no phone would have allowed.
fn unruly_garden(seed: u32, has_moves: Bool) -> Garden {
  var rng = random.new(seed), garden = Garden.new(), today: Day = 0
  for _ in 0..40 {
    today = u32(max(0, Int(today) + any_of(edit rng, [-2, 0, 1, 1, 2, 2, 2, 5])))
    var news = List<Action>()
    for plant in garden.plants(today) {
      elsewhere = PlantId { ..plant.id, bed: any_of(edit rng, all_beds) }
      later = PlantId { ..plant.id, day: plant.id.day + u32(rng.below(9)) }
      unborn = PlantId { ..plant.id, origin: born_of(plant.id, plant.id.seed.color, rng.below(3)) }
      id = any_of(edit rng, [plant.id, plant.id, plant.id, elsewhere, later, unborn])
      deed: Deed = if rng.below(5) == 0 { :pick(id) } else { :water(id) }
      news.push(any_action(edit rng, today, deed))
      if has_moves and rng.below(5) == 0 {
        news.push(any_action(edit rng, today, :move(id, any_destination(edit rng))))
      }
    }

    if rng.below(3) == 0 {
      color = any_of(edit rng, [Color.red, :yellow, :purple])
      kind = Seed { species: any_of(edit rng, Species.all), color }
      news.push(any_action(edit rng, today, :plant(any_of(edit rng, all_beds[..9]), kind)))
    }

    garden.receive(news)
  }

  garden
}

fn any_action(edit rng: random.Rng, day: Day, deed: Deed) -> Action {
  Action { day, turn: u32(rng.below(3)), gardener: any_of(edit rng, Gardener.all), deed }
}

test "so are those of a crowded garden, with wrong clocks and care for plants that never were" {
  garden = unruly_garden(u32(each(0..25)), each(false, true))
  expect_plain_rules(garden, garden.actions().last()?.day else 0)
}

test "watering a row on any date does just what watering each of its plants does" {
  seed = u32(each(0..25))
  var by_row = unruly_garden(seed, true), rng = random.new(seed)
  var by_plant = garden_of(by_row.actions())
  for _ in 0..20 {
    (gardener, day) = (any_of(edit rng, Gardener.all), Day(rng.below(last_day)))
    action = try_row(edit by_row, edit rng, gardener, day) else continue
    :water_row(ids) = action.deed else panic("it recorded another deed")
    for id in ids { _ = by_plant.water(gardener, day, id) }

    expect by_row.plants(last_day) == by_plant.plants(last_day)
    for reader in Gardener.all {
      expect by_row.diary(reader, last_day) == by_plant.diary(reader, last_day)
    }
  }
}

fn attempt(edit garden: Garden, gardener: Gardener, day: Day, deed: Deed) -> (Action?, Refusal?) {
  action = match deed {
    :water(id) => garden.water(gardener, day, id)
    :pick(id) => garden.pick(gardener, day, id)
    :move(id, to) => garden.move_plant(gardener, day, id, to)
    :plant(_, _) | :water_row(_) => panic("its call takes no name")
  } catch refusal {
    return (none, refusal)
  }

  (action, none)
}

test "a call with a name from before the mail does just what it would with today's name" {
  seed = u32(each(0..25))
  season = play(seed, true)
  var garden = copy season.gardens[0], rng = random.new(seed)
  for gardener in Gardener.all {
    before_mail = season.done.filter(action => action.gardener == gardener or action.day < 20)
    for kept in garden_of(before_mail).plants(last_day) {
      day = Day(30 + rng.below(last_day - 29))
      deeds: List<Deed> = [
        :water(kept.id),
        :pick(kept.id),
        :move(kept.id, any_destination(edit rng)),
      ]
      for deed in deeds {
        var loaded = garden_of(garden.actions())
        names = loaded.plants(day).map(plant => plant.id)
        outcome = attempt(edit garden, gardener, day, deed)
        if as_meant(deed, names) is some(renamed) {
          expect outcome == attempt(edit loaded, gardener, day, renamed)
        } else {
          expect outcome.1 == :no_such_plant
        }

        expect garden.actions() == loaded.actions()
      }
    }
  }
}

// The same deed, with the names that its plants have now. Late news may have left it none.
fn as_meant(deed: Deed, names: [PlantId]) -> Deed? {
  match deed {
    :plant(_, _) => deed
    :water(id) => :water(names[try meant_among(names, id)])
    :pick(id) => :pick(names[try meant_among(names, id)])
    :move(id, to) => :move(names[try meant_among(names, id)], to)
    :water_row(ids) => :water_row(ids.filter_map(id => names[try meant_among(names, id)]))
  }
}

// Planting counts as watering.
fn could_have_watered(action: Action, plant: PlantId) -> Bool {
  match action.deed {
    :plant(bed, seed) => action.sown(bed, seed) == plant
    :water(id) => id == plant
    :water_row(ids) => ids.has(plant)
    :pick(_) | :move(_, _) => false
  }
}

// The nights before `day` that the helper's water may have covered, and that the reader's didn't.
fn nights_owed(done: [Action], helper: Gardener, plant: PlantId, day: Day) -> Int {
  var theirs = Set<Day>(), ours = Set<Day>()
  for action in done.filter(action => could_have_watered(action, plant)) {
    nights = [action.day, action.day + 1, action.day + 2].filter(night => plant.day <= night < day)
    if action.gardener == helper {
      theirs.extend(nights)
    } else if action.day >= plant.day {
      ours.extend(nights)
    }
  }

  theirs.difference(ours).size
}

fn is_earned(care: Care, entry: Entry, done: [Action], diary: [Entry]) -> Bool {
  match care {
    :planted(plant) => done.any(
      action => action.gardener == entry.helper
        and action.deed is :plant(bed, seed)
        and action.sown(bed, seed) == plant
    )
    :watered(plant, nights) => 1 <= nights <= plant.seed.species.nights_to_flower
      and nights <= nights_owed(done, entry.helper, plant, entry.day)
    :moved(plant) => done.any(
      action => action.gardener == entry.helper
        and action.deed is :move(id, :bed(_))
        and id == plant
    )
    :brought_about(plant) => diary.any(
      birth => birth.happening is :spread(_, young) | :crossed(_, _, young) and young == plant
    )
  }
}

test "the diary thanks the other person only for what they had done by then" {
  season = play(u32(each(0..25)), each(false, true))
  names = season.gardens[0].plants(last_day).map(plant => plant.id)
  actions =
    season.done.filter_map(action => Action { ..action, deed: try as_meant(action.deed, names) })
  for reader in Gardener.all {
    diary = season.gardens[0].diary(reader, last_day)
    expect not diary.is_empty()
    for entry in diary {
      done = actions.filter(action => action.day < entry.day)
      expect entry.helper != reader
      expect entry.care.all(care => is_earned(care, entry, done, diary))
    }

    alone = garden_of(season.done.filter(action => action.gardener == reader))
    expect alone.diary(reader, last_day).is_empty()
  }
}
