import ../garden { Garden }
import ../src/action { Action }
import ../src/bed { all_beds }
import ./helpers { bed_at, exchange, garden_of, in_bed, look_at, red_tulip, sow, yellow_daisy }

test "a planting is in its bed from its day on" {
  var garden = Garden.new()
  tulip = sow(edit garden, :child, 5, bed_at(2, 1), red_tulip)
  expect garden.plants(4).is_empty()
  expect look_at(garden, 5, tulip).place == in_bed(2, 1)
}

test "when both plant one spot, the later planting moves to the nearest free bed" {
  var home = Garden.new(), away = Garden.new()
  tulip = sow(edit away, :parent, 1, bed_at(2, 1), red_tulip)
  daisy = sow(edit home, :child, 9, bed_at(2, 1), yellow_daisy)
  expect look_at(home, 9, daisy).place == in_bed(2, 1)

  exchange(edit home, edit away)
  expect look_at(home, 9, tulip).place == in_bed(2, 1)
  expect look_at(home, 9, daisy).place == in_bed(2, 0)
  expect home.plants(9) == away.plants(9)
}

test "the same seed in the same spot on the same day is still two plants" {
  var home = Garden.new(), away = Garden.new()
  _ = sow(edit away, :parent, 1, bed_at(0, 0), red_tulip)
  _ = sow(edit home, :child, 1, bed_at(0, 0), red_tulip)
  exchange(edit home, edit away)
  expect home.plants(1).map(plant => plant.place) == [in_bed(0, 0), :bed(bed_at(1, 0))]
}

test "a gardener's own plant makes room for their new one" {
  var garden = Garden.new()
  first = sow(edit garden, :child, 1, bed_at(5, 3), red_tulip)
  second = sow(edit garden, :child, 1, bed_at(5, 3), red_tulip)
  expect look_at(garden, 1, first).place == in_bed(5, 2)
  expect look_at(garden, 1, second).place == in_bed(5, 3)
}

test "with every bed taken, plants go into pots" {
  var garden = Garden.new()
  tulips = all_beds.map(bed => sow(edit garden, :parent, 1, bed, red_tulip))
  childs = sow(edit garden, :child, 2, bed_at(0, 0), yellow_daisy)
  parents = sow(edit garden, :parent, 3, bed_at(0, 0), yellow_daisy)
  expect look_at(garden, 3, childs).place == :pot(0)
  expect look_at(garden, 3, tulips[0]).place == :pot(1)
  expect look_at(garden, 3, parents).place == in_bed(0, 0)
}

test "turns don't wrap around" {
  last = Action {
    day: 1,
    turn: u32.max_value(),
    gardener: :parent,
    deed: :plant(bed_at(0, 0), red_tulip),
  }

  var garden = garden_of([last])
  expect garden.plant(:child, 1, bed_at(1, 1), red_tulip) fails :no_turns_left
  expect garden.actions() == [last]
  expect garden.plant(:child, 2, bed_at(1, 1), red_tulip).turn == 0
}
