import ../garden { Garden }
import ../src/action { Action, PlantId }
import ../src/bed { all_beds }
import ./helpers {
  bed_at, blue_vine, born_of, exchange, garden_of, look_at, red_tulip, sow, tend, wild_plants,
}

test "a damp vine sends a runner to a free bed beside it every six nights" {
  var garden = Garden.new()
  vine = sow(edit garden, :child, 0, bed_at(0, 0), blue_vine)
  tend(edit garden, :child, vine, 1, 30)

  // The corner has two neighbors, and nobody waters the runners.
  expect wild_plants(garden, 40) == [
    PlantId { day: 6, origin: born_of(vine, :blue, 0), bed: bed_at(1, 0), seed: blue_vine },
    PlantId { day: 12, origin: born_of(vine, :blue, 1), bed: bed_at(0, 1), seed: blue_vine },
  ]
}

// The runner comes up on day 13, and is then watered until it opens and spreads on day 19.
fn garden_with_runner() -> (Garden, PlantId, PlantId) {
  var garden = Garden.new()
  vine = sow(edit garden, :child, 0, bed_at(0, 0), blue_vine)
  _ = garden.water(:child, 10, vine)
  runner = wild_plants(garden, 13)[0]
  tend(edit garden, :child, runner, 13, 16)
  (garden, vine, runner)
}

test "a watered runner spreads in its turn" {
  (garden, _, _) = garden_with_runner()
  expect wild_plants(garden, 19).map(id => id.bed) == [bed_at(1, 0), bed_at(2, 0)]
}

test "a runner makes room for a planting, and is kept" {
  var (garden, _, runner) = garden_with_runner()
  tulip = sow(edit garden, :parent, 14, runner.bed, red_tulip)
  expect look_at(garden, 14, tulip).place == :bed(bed_at(1, 0))
  expect look_at(garden, 14, runner).place == :bed(bed_at(2, 0))
}

test "care follows a runner that late news makes earlier, and in another bed" {
  var (home, vine, runner) = garden_with_runner()
  var away = garden_of(home.actions()[..1])
  _ = sow(edit away, :parent, 1, runner.bed, red_tulip)
  _ = away.water(:parent, 3, vine)
  exchange(edit home, edit away)
  expect look_at(home, 19, PlantId { ..runner, day: 6, bed: bed_at(0, 1) }).stage == :open
}

test "a picked flower is kept when late news means that its plant never grew" {
  var (home, _, runner) = garden_with_runner()
  _ = home.pick(:child, 19, runner)

  var away = Garden.new()
  for bed in [bed_at(1, 0), bed_at(0, 1)] { _ = sow(edit away, :parent, 1, bed, red_tulip) }
  exchange(edit home, edit away)
  for garden in [home, away] {
    expect wild_plants(garden, 30).is_empty()
    expect garden.basket(:child).map(flower => flower.plant) == [runner]
  }
}

test "of runners that look the same, care goes to the one that it was for" {
  var (home, vine, runner) = garden_with_runner()
  var away = garden_of(home.actions()[..1])
  far_vine = sow(edit away, :parent, 7, bed_at(5, 3), blue_vine)
  _ = away.water(:parent, 3, vine)
  _ = away.water(:parent, 10, far_vine)
  exchange(edit home, edit away)
  far_runner = PlantId { ..runner, origin: born_of(far_vine, :blue, 0), bed: bed_at(5, 2) }
  expect look_at(home, 19, PlantId { ..runner, day: 6 }).stage == :open
  expect look_at(home, 19, far_runner).stage == :seed
}

test "a vine's runners are told apart by birthday and then by order, whatever bed they were seen in" {
  var garden = Garden.new()
  vine = sow(edit garden, :child, 0, bed_at(0, 0), blue_vine)
  tend(edit garden, :child, vine, 1, 9)

  // The runners came up in (1, 0) on day 6, and in (0, 1) on day 12.
  (bed, day) = (each(bed_at(1, 0), bed_at(0, 1), bed_at(1, 1), bed_at(2, 0)), each(5..14))
  number = each(0..3)
  expected = match (day, number) {
    (6, _) => [true, false]
    (12, _) | (13, 1) => [false, true]
    (7..=13, 0) => [true, false]
    else => [false, false]
  }

  rewritten = PlantId { day: u32(day), origin: born_of(vine, :blue, number), bed, seed: blue_vine }
  garden.receive([Action { day: 14, turn: 0, gardener: :parent, deed: :water(rewritten) }])
  expect garden.plants(14)[1..].map(plant => plant.is_damp) == expected
}

test "a picked vine flowers again with its next runner" {
  var garden = Garden.new()
  vine = sow(edit garden, :child, 0, bed_at(0, 0), blue_vine)
  tend(edit garden, :child, vine, 1, 11)
  _ = garden.pick(:child, 11, vine)
  expect look_at(garden, 11, vine).stage == :leafy and look_at(garden, 12, vine).stage == :open
}

test "a vine in a pot flowers, but doesn't spread" {
  var garden = Garden.new()
  for bed in all_beds { _ = sow(edit garden, :parent, 0, bed, red_tulip) }
  vine = sow(edit garden, :child, 1, bed_at(0, 0), blue_vine)
  tend(edit garden, :child, vine, 2, 20)
  expect look_at(garden, 20, vine).stage == :open and wild_plants(garden, 20).is_empty()
}

test "a picked vine with no room flowers when its runner is due, and skips that runner" {
  var garden = Garden.new()
  vine = sow(edit garden, :child, 0, bed_at(0, 0), blue_vine)
  _ = sow(edit garden, :child, 0, bed_at(1, 0), red_tulip)
  below = sow(edit garden, :child, 0, bed_at(0, 1), red_tulip)
  for day in [3, 6, 9, 12, 15] { _ = garden.water(:child, u32(day), vine) }
  _ = garden.pick(:child, 7, vine)
  _ = garden.move_plant(:child, 13, below, :pot)

  expect look_at(garden, 11, vine).stage == :leafy and look_at(garden, 12, vine).stage == :open
  expect wild_plants(garden, 17).is_empty()
  expect wild_plants(garden, 18).map(id => (id.day, look_at(garden, 18, id).place))
    == [(18, :bed(bed_at(0, 1)))]
}
