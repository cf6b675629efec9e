import ../garden { Flower, Garden, Refusal }
import ../src/action { Action, PlantId }
import ./helpers {
  bed_at, blue_vine, exchange, garden_of, look_at, red_tulip, sow, tend, water_on, yellow_daisy,
}

// The tulip opens on day 5, and is dry from day 6.
fn garden_with_tulip() -> (Garden, PlantId) {
  var garden = Garden.new()
  tulip = sow(edit garden, :child, 0, bed_at(0, 0), red_tulip)
  _ = garden.water(:child, 3, tulip)
  (garden, tulip)
}

test "a picked flower goes in the picker's basket, and its plant can flower again" {
  var (garden, tulip) = garden_with_tulip()
  _ = garden.pick(:parent, 7, tulip)
  expect garden.basket(:parent) == [Flower { day: 7, turn: 0, plant: tulip }]
  expect garden.basket(:child).is_empty()

  tend(edit garden, :child, tulip, 7, 9)
  expect look_at(garden, 11, tulip).stage == :leafy and look_at(garden, 12, tulip).stage == :open
}

test "only an open flower can be picked, and only once" {
  var (garden, tulip) = garden_with_tulip()
  expect garden.pick(:child, 4, tulip) fails :not_open
  expect garden.pick(:child, 5, PlantId { ..tulip, day: 1 }) fails :no_such_plant
  _ = garden.pick(:child, 5, tulip)
  expect garden.pick(:child, 5, tulip) fails :not_open
  expect garden.basket(:child).size == 1
}

test "a refusal says why" {
  expect "{Refusal.no_such_plant}" == "that plant isn't in the garden"
  expect "{Refusal.not_open}" == "that plant has no open flower"
  expect "{Refusal.no_turns_left}" == "that day's last turn has been used"
  expect "{Refusal.others_plant}" == "that plant is the other person's"
  expect "{Refusal.others_bed}" == "that bed holds a plant of the other person's"
  expect "{Refusal.empty_row}" == "that row has no plant in it"
}

test "when both pick the same flower, both keep it" {
  var (home, tulip) = garden_with_tulip()
  var away = garden_of(home.actions())
  _ = away.pick(:parent, 6, tulip)
  _ = home.pick(:child, 20, tulip)
  exchange(edit home, edit away)
  for garden in [home, away] {
    expect garden.basket(:parent) == [Flower { day: 6, turn: 0, plant: tulip }]
    expect garden.basket(:child) == [Flower { day: 20, turn: 0, plant: tulip }]
  }
}

test "turning the clock back can pick a flower again" {
  var (garden, tulip) = garden_with_tulip()
  for day in [7, 6, 5] { _ = garden.pick(:child, u32(day), tulip) }
  expect garden.basket(:child).map(flower => flower.day) == [5, 6, 7]
}

test "the second pick of one flower doesn't set back the next" {
  var (home, tulip) = garden_with_tulip()
  var away = garden_of(home.actions())
  _ = away.pick(:parent, 6, tulip)
  tend(edit away, :parent, tulip, 6, 8)
  _ = home.pick(:child, 10, tulip)
  exchange(edit home, edit away)
  expect look_at(home, 11, tulip).stage == :open
}

test "a pick cuts whichever flower its plant has that day, even a later one than the picker saw" {
  var (home, tulip) = garden_with_tulip()
  var away = garden_of(home.actions())
  _ = away.pick(:parent, 6, tulip)
  water_on(edit away, :parent, tulip, [6, 9])
  _ = home.pick(:child, 12, tulip)

  exchange(edit home, edit away)
  expect look_at(home, 11, tulip).stage == :open and look_at(home, 12, tulip).stage == :leafy
  expect home.basket(:child).size == 1 and home.basket(:parent).size == 1
}

test "a pick is kept even if its planting never arrives" {
  var (home, tulip) = garden_with_tulip()
  away = garden_of([home.pick(:child, 5, tulip)])
  expect away.basket(:child) == [Flower { day: 5, turn: 0, plant: tulip }]
}

test "a pick that's dated far ahead is in its basket at once, but cuts the flower only on its day" {
  var (home, tulip) = garden_with_tulip()
  var away = garden_of(home.actions())
  home.receive([away.pick(:parent, 1000, tulip)])

  expect home.basket(:parent) == [Flower { day: 1000, turn: 0, plant: tulip }]
  expect look_at(home, 5, tulip).stage == :open and look_at(home, 999, tulip).stage == :open
  expect look_at(home, 1000, tulip).stage == :leafy
  expect home.diary(:parent, 999).map(entry => entry.happening) == [:opened(tulip)]
  expect home.diary(:parent, 1000).map(entry => (entry.day, entry.happening))
    == [(5, :opened(tulip)), (1000, :picked(:parent, tulip))]
}

test "a watering or a pick is refused for the first reason that holds, and records nothing" {
  var (garden, tulip) = garden_with_tulip()
  daisy = sow(edit garden, :child, 0, bed_at(5, 3), yellow_daisy)
  vine = sow(edit garden, :child, 9, bed_at(3, 1), blue_vine)
  garden.receive([Action { day: 5, turn: u32.max_value(), gardener: :parent, deed: :water(tulip) }])
  known = garden.actions()

  expect garden.water(:child, 5, vine) fails :no_such_plant
  expect garden.pick(:child, 5, vine) fails :no_such_plant
  expect garden.pick(:child, 5, daisy) fails :not_open
  expect garden.water(:child, 5, daisy) fails :no_turns_left
  expect garden.pick(:child, 5, tulip) fails :no_turns_left
  expect garden.actions() == known

  expect garden.pick(:child, 6, tulip)
    == Action { day: 6, turn: 0, gardener: :child, deed: :pick(tulip) }
}
