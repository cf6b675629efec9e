import ../garden { Garden, Plant }
import ../src/action { Action, PlantId }
import ./helpers {
  bed_at, exchange, garden_of, in_bed, look_at, move_to, places, raise, red_tulip, sow,
  vine_and_runner, yellow_daisy,
}

test "a moved plant is in its new bed from that day on, and grows as it would have" {
  var garden = Garden.new()
  tulip = sow(edit garden, :child, 0, bed_at(0, 0), red_tulip)
  before = look_at(garden, 1, tulip)
  move_to(edit garden, :child, 1, tulip, bed_at(3, 2))
  _ = garden.water(:child, 3, tulip)

  expect places(garden, 0) == [in_bed(0, 0)]
  expect garden.plants(1) == [Plant { ..before, place: in_bed(3, 2) }]
  expect look_at(garden, 4, tulip).stage == :leafy and look_at(garden, 5, tulip).stage == :open
}

test "a moved flower stays open, and makes no cross by being moved" {
  var garden = Garden.new()
  _ = raise(edit garden, :child, 0, bed_at(0, 0), red_tulip)
  daisy = raise(edit garden, :child, 0, bed_at(5, 3), yellow_daisy)
  move_to(edit garden, :child, 5, daisy, bed_at(1, 0))
  expect garden.plants(30).map(plant => plant.stage) == [:open, :open]
}

test "a wild plant is nobody's until a move puts it in a different bed" {
  var garden = Garden.new()
  (vine, runner) = vine_and_runner(edit garden, :child, bed_at(0, 0))
  move_to(edit garden, :parent, 6, runner, bed_at(1, 0))
  expect garden.actions().size == 3
  expect look_at(garden, 6, vine).owner == :child and look_at(garden, 6, runner).owner is none

  for day in [7, 8] {
    move_to(edit garden, :parent, u32(day), runner, bed_at(4, 2))
  }

  expect look_at(garden, 7, runner).owner == :parent and garden.plants(8) == garden.plants(7)
}

test "in a swap, only the named plant is placed" {
  var garden = Garden.new()
  (vine, runner) = vine_and_runner(edit garden, :child, bed_at(0, 0))
  move_to(edit garden, :child, 6, vine, bed_at(1, 0))
  expect places(garden, 6) == [in_bed(1, 0), in_bed(0, 0)]
    and look_at(garden, 6, runner).owner is none

  move_to(edit garden, :child, 7, runner, bed_at(1, 0))
  expect places(garden, 7) == [in_bed(0, 0), in_bed(1, 0)]
    and look_at(garden, 7, runner).owner == :child

  move_to(edit garden, :child, 8, vine, bed_at(1, 0))
  expect garden.plants(8) == garden.plants(6)
}

test "a placed runner makes room for its owner's planting, and is then nobody's" {
  var garden = Garden.new()
  (_, runner) = vine_and_runner(edit garden, :child, bed_at(0, 0))
  move_to(edit garden, :parent, 7, runner, bed_at(4, 2))
  _ = sow(edit garden, :parent, 8, bed_at(4, 2), red_tulip)
  expect places(garden, 8) == [in_bed(0, 0), in_bed(4, 1), in_bed(4, 2)]
  expect look_at(garden, 8, runner).owner is none
}

test "a move is refused for the first reason that holds, and records nothing" {
  var garden = Garden.new()
  tulip = sow(edit garden, :child, 0, bed_at(0, 0), red_tulip)
  daisy = sow(edit garden, :parent, 0, bed_at(1, 1), yellow_daisy)
  is_out_of_turns = each(false, true)
  if is_out_of_turns {
    garden.receive([
      Action { day: 1, turn: u32.max_value(), gardener: :child, deed: :water(tulip) },
    ])
    expect garden.move_plant(:child, 1, tulip, :bed(bed_at(4, 0))) fails :no_turns_left
  }

  known = garden.actions()
  expect garden.move_plant(
    :child,
    1,
    PlantId { ..daisy, day: 1 },
    :bed(daisy.bed),
  ) fails :no_such_plant
  expect garden.move_plant(:child, 1, daisy, :bed(bed_at(4, 0))) fails :others_plant
  expect garden.move_plant(:child, 1, daisy, :pot) fails :others_plant
  expect garden.move_plant(:child, 1, daisy, :bed(daisy.bed)) fails :others_plant
  expect garden.move_plant(:child, 1, tulip, :bed(daisy.bed)) fails :others_bed
  expect garden.actions() == known
}

test "a wild plant that the other person placed is theirs, and so is its bed" {
  var garden = Garden.new()
  (vine, runner) = vine_and_runner(edit garden, :child, bed_at(0, 0))
  move_to(edit garden, :parent, 7, runner, bed_at(4, 2))
  expect garden.move_plant(:child, 7, runner, :bed(bed_at(4, 0))) fails :others_plant
  expect garden.move_plant(:child, 7, vine, :bed(bed_at(4, 2))) fails :others_bed
}

test "when a move and a planting want one bed, the later goes to the nearest free one" {
  (day, expected) = each((1, [in_bed(2, 0), in_bed(2, 1)]), (3, [in_bed(2, 1), in_bed(2, 0)]))
  var home = Garden.new(), away = Garden.new()
  tulip = sow(edit home, :child, 0, bed_at(0, 0), red_tulip)
  move_to(edit home, :child, 2, tulip, bed_at(2, 1))
  _ = sow(edit away, :parent, u32(day), bed_at(2, 1), yellow_daisy)
  exchange(edit home, edit away)
  expect places(home, 3) == expected and places(away, 3) == expected
}

test "a move that's turned aside counts its own bed as free, and places only if it leaves that" {
  (wanted, place, is_placed) =
    each((bed_at(2, 0), in_bed(1, 0), false), (bed_at(4, 2), in_bed(4, 1), true))

  var home = Garden.new(), away = Garden.new()
  (_, runner) = vine_and_runner(edit home, :child, bed_at(0, 0))
  move_to(edit home, :child, 7, runner, wanted)
  _ = sow(edit away, :parent, 1, wanted, yellow_daisy)
  exchange(edit home, edit away)
  expect look_at(home, 7, runner).place == place
  expect (look_at(home, 7, runner).owner == :child) == is_placed
}

test "a runner that both move is the first mover's, and the other's planting goes around it" {
  var home = Garden.new()
  (_, runner) = vine_and_runner(edit home, :child, bed_at(0, 0))
  expect look_at(home, 6, runner).place == in_bed(1, 0) and look_at(home, 6, runner).owner is none

  var away = garden_of(home.actions())
  move_to(edit away, :parent, 7, runner, bed_at(4, 2))
  move_to(edit home, :child, 8, runner, bed_at(0, 3))
  _ = sow(edit home, :child, 8, bed_at(4, 2), red_tulip)
  exchange(edit home, edit away)
  expect places(home, 8) == [in_bed(0, 0), in_bed(4, 2), in_bed(4, 1)]
  expect look_at(home, 8, runner).owner == :parent

  // In a pot it's nobody's again, so the child can have it.
  home.receive([away.move_plant(:parent, 9, runner, :pot)])
  expect look_at(home, 9, runner).place == :pot(0) and look_at(home, 9, runner).owner is none
  move_to(edit home, :child, 10, runner, bed_at(0, 3))
  expect look_at(home, 10, runner).place == in_bed(0, 3)
    and look_at(home, 10, runner).owner == :child
}

test "turning the clock back can take a wild plant before the other person placed it" {
  var garden = Garden.new()
  (_, runner) = vine_and_runner(edit garden, :child, bed_at(0, 0))
  move_to(edit garden, :parent, 8, runner, bed_at(4, 2))
  move_to(edit garden, :child, 7, runner, bed_at(0, 3))
  taken = look_at(garden, 8, runner)
  expect taken.place == in_bed(0, 3) and taken.owner == :child
}
