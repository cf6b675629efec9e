import ../garden { Garden }
import ../src/action { PlantId }
import ../src/bed { all_beds }
import ./helpers {
  bed_at, blue_vine, born_of, garden_with_runner, in_bed, look_at, pot, red_tulip, sow, tend,
  water_on, wild_plants,
}

test "a damp vine sends a runner to a free bed beside it every six nights" {
  var garden = Garden.new()
  vine = sow(edit garden, :child, 0, bed_at(0, 0), blue_vine)
  tend(edit garden, :child, vine, 1, 30)

  // The corner has two neighbors, and nobody waters the runners.
  expect wild_plants(garden, 40) == [
    PlantId { day: 6, origin: born_of(vine, :blue, 0), bed: bed_at(1, 0), seed: blue_vine },
    PlantId { day: 12, origin: born_of(vine, :blue, 1), bed: bed_at(0, 1), seed: blue_vine },
  ]
}

test "a watered runner spreads in its turn" {
  (garden, _, _) = garden_with_runner()
  expect wild_plants(garden, 19).map(id => id.bed) == [bed_at(1, 0), bed_at(2, 0)]
}

test "a runner makes room for a planting, and is kept" {
  var (garden, _, runner) = garden_with_runner()
  tulip = sow(edit garden, :parent, 14, runner.bed, red_tulip)
  expect look_at(garden, 14, tulip).place == in_bed(1, 0)
  expect look_at(garden, 14, runner).place == in_bed(2, 0)
}

test "a picked vine flowers again with its next runner" {
  var garden = Garden.new()
  vine = sow(edit garden, :child, 0, bed_at(0, 0), blue_vine)
  tend(edit garden, :child, vine, 1, 11)
  _ = garden.pick(:child, 11, vine)
  expect look_at(garden, 11, vine).stage == :leafy and look_at(garden, 12, vine).stage == :open
}

test "a vine in a pot flowers, but doesn't spread" {
  var garden = Garden.new()
  for bed in all_beds { _ = sow(edit garden, :parent, 0, bed, red_tulip) }
  vine = sow(edit garden, :child, 1, bed_at(0, 0), blue_vine)
  tend(edit garden, :child, vine, 2, 20)
  expect look_at(garden, 20, vine).stage == :open and wild_plants(garden, 20).is_empty()
}

test "a picked vine with no room flowers when its runner is due, and skips that runner" {
  var garden = Garden.new()
  vine = sow(edit garden, :child, 0, bed_at(0, 0), blue_vine)
  _ = sow(edit garden, :child, 0, bed_at(1, 0), red_tulip)
  below = sow(edit garden, :child, 0, bed_at(0, 1), red_tulip)
  water_on(edit garden, :child, vine, [3, 6, 9, 12, 15])
  _ = garden.pick(:child, 7, vine)
  pot(edit garden, :child, 13, below)

  expect look_at(garden, 11, vine).stage == :leafy and look_at(garden, 12, vine).stage == :open
  expect wild_plants(garden, 17).is_empty()
  expect wild_plants(garden, 18).map(id => (id.day, look_at(garden, 18, id).place))
    == [(18, in_bed(0, 1))]
}
