// Random games for other tests to check. A seed always gives the same game.

import random
import ../garden { Flower, Garden, Plant }
import ../src/action { Action, Day, Deed, Gardener, PlantId }
import ../src/bed { Destination, Row, all_beds, rows }
import ../src/seed { Color, Seed, Species }
import ./helpers { blue_vine, born_of, exchange, red_tulip, yellow_daisy }

pub const last_day: Day = 50

// What gardeners do in a game besides planting, watering and picking.
pub type Extra = moves | rows

pub const with_and_without_moves: List<List<Extra>> = [[], [:moves]]

pub data Season { gardens: [Garden; 2], done: List<Action> }

// Two gardeners play on their own devices, while their messages come late, out of order and more
// than once. All of the mail is delivered at the end.
pub fn play(seed: u32, extras: [Extra]) -> Season {
  var rng = random.new(seed), gardens = [Garden.new(), Garden.new()], done = List<Action>()
  for day in 0..=last_day {
    for gardener in Gardener.all {
      edit garden = gardens[Int(gardener)]
      if rng.below(10) == 0 {
        var letter = done.filter(_ => rng.below(4) > 0)
        rng.shuffle(edit letter)
        garden.receive(letter)
        expect garden.basket(gardener) == flowers_picked(done, gardener)
      }

      for _ in 0..3 { done.push(take_turn(edit garden, edit rng, gardener, day)) }
      for extra in extras {
        outcome = match extra {
          :moves => try_move(edit garden, edit rng, gardener, day)
          :rows => try_row(edit garden, edit rng, gardener, day)
        }

        if outcome is some(action) { done.push(action) }
      }
    }
  }

  exchange(edit gardens[0], edit gardens[1])
  Season { gardens, done }
}

fn take_turn(edit garden: Garden, edit rng: random.Rng, gardener: Gardener, day: Day) -> Action {
  plants = garden.plants(day)
  if plants.is_empty() or rng.below(12) == 0 {
    seed = Seed { species: any_of(edit rng, Species.all), color: any_of(edit rng, Color.all) }
    return garden.plant(gardener, day, any_of(edit rng, all_beds[..9]), seed)
  }

  plant = any_of(edit rng, plants)
  if plant.stage == :open {
    garden.pick(gardener, day, plant.id)
  } else {
    garden.water(gardener, day, plant.id)
  }
}

// Tries to move any plant anywhere. Its own phone refuses, or else does just what was asked.
fn try_move(edit garden: Garden, edit rng: random.Rng, gardener: Gardener, day: Day) -> Action? {
  before = garden.plants(day)
  (at, to) = (rng.below(before.size), any_destination(edit rng))
  theirs = before.filter(plant => plant.owner == gardener.other())
  if theirs.any(plant => plant == before[at] or (to is :bed(bed) and plant.place == :bed(bed))) {
    expect garden.move_plant(gardener, day, before[at].id, to) fails :others_plant | :others_bed
    return none
  }

  action = garden.move_plant(gardener, day, before[at].id, to)
  after = garden.plants(day)
  expect match to {
    :bed(bed) => after[at].place == :bed(bed)
    :pot => after[at].place is :pot(_)
  }

  expect after.filter(plant => plant.owner == gardener.other()) == theirs
  expect after.map(without_place) == before.map(without_place)
  action
}

// Tries to water any row. Its own phone refuses, or else shows it damp and nothing else changed.
pub fn try_row(edit garden: Garden, edit rng: random.Rng, gardener: Gardener, day: Day) -> Action? {
  (before, row) = (garden.plants(day), Row(rng.below(rows)))
  in_row = before.filter(plant => plant.place is :bed(bed) and bed.row == row)
  if in_row.is_empty() {
    expect garden.water_row(gardener, day, row) fails :empty_row
    return none
  }

  action = garden.water_row(gardener, day, row)
  expect garden.plants(day)
    == before.map(plant => Plant { ..plant, is_damp: plant.is_damp or in_row.has(plant) })
  action
}

fn without_place(plant: Plant) -> Plant { Plant { ..plant, place: :pot(0), owner: none } }

pub fn flowers_picked(done: [Action], gardener: Gardener) -> List<Flower> {
  var flowers = List<Flower>()
  for action in done {
    if action.gardener == gardener and action.deed is :pick(plant) {
      flowers.push(Flower { day: action.day, turn: action.turn, plant })
    }
  }

  flowers
}

// Few kinds and much water, so that the beds fill up with wild plants that look alike. The clock
// goes back as well as forward, and some actions are ones that no phone would have allowed.
pub fn unruly_garden(seed: u32, extras: [Extra]) -> Garden {
  require not extras.has(:rows)

  var rng = random.new(seed), garden = Garden.new(), today: Day = 0
  for _ in 0..40 {
    today = u32(max(0, Int(today) + any_of(edit rng, [-2, 0, 1, 1, 2, 2, 2, 5])))
    var news = List<Action>()
    for plant in garden.plants(today) {
      elsewhere = PlantId { ..plant.id, bed: any_of(edit rng, all_beds) }
      later = PlantId { ..plant.id, day: plant.id.day + u32(rng.below(9)) }
      unborn = PlantId { ..plant.id, origin: born_of(plant.id, plant.id.seed.color, rng.below(3)) }
      id = any_of(edit rng, [plant.id, plant.id, plant.id, elsewhere, later, unborn])
      deed: Deed = if rng.below(5) == 0 { :pick(id) } else { :water(id) }
      news.push(any_action(edit rng, today, deed))
      if extras.has(:moves) and rng.below(5) == 0 {
        news.push(any_action(edit rng, today, :move(id, any_destination(edit rng))))
      }
    }

    if rng.below(3) == 0 {
      color = any_of(edit rng, [Color.red, :yellow, :purple])
      kind = Seed { species: any_of(edit rng, Species.all), color }
      news.push(any_action(edit rng, today, :plant(any_of(edit rng, all_beds[..9]), kind)))
    }

    garden.receive(news)
  }

  garden
}

// Both gardeners draw on the same three kinds, so that their wild plants look alike.
pub fn tended_alone(edit rng: random.Rng, gardener: Gardener, days: Day) -> Garden {
  var garden = Garden.new()
  for day in 0..days {
    if day < 6 {
      seed = [blue_vine, red_tulip, yellow_daisy][rng.below(3)]
      _ = garden.plant(gardener, day, all_beds[rng.below(all_beds.size)], seed)
    }

    for plant in garden.plants(day) {
      if plant.stage == :open and rng.below(4) == 0 { _ = garden.pick(gardener, day, plant.id) }
      if not plant.is_damp and rng.below(2) == 0 { _ = garden.water(gardener, day, plant.id) }
    }
  }

  garden
}

pub fn any_of<T: Copy>(edit rng: random.Rng, choices: [T]) -> T { choices[rng.below(choices.size)] }

pub fn any_destination(edit rng: random.Rng) -> Destination {
  if rng.below(4) == 0 { :pot } else { :bed(any_of(edit rng, all_beds[..12])) }
}

fn any_action(edit rng: random.Rng, day: Day, deed: Deed) -> Action {
  Action { day, turn: u32(rng.below(3)), gardener: any_of(edit rng, Gardener.all), deed }
}
