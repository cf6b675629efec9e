import ../garden { Garden }
import ../src/action { PlantId }
import ../src/bed { all_beds }
import ../src/seed { Seed }
import ./helpers {
  bed_at, exchange, in_bed, look_at, move_to, places, pot, raise, red_tulip, sow, vine_and_runner,
  wild_plants, yellow_daisy,
}

// The child's tulips, in the first `count` beds.
fn tulips(edit garden: Garden, count: Int) -> List<PlantId> {
  all_beds[..count].map(bed => sow(edit garden, :child, 0, bed, red_tulip))
}

test "a plant takes the lowest empty pot, swaps with one in a bed, and never comes back by itself" {
  var garden = Garden.new()
  [a, b, c] = tulips(edit garden, 3) else panic("there are three")
  pot(edit garden, :child, 1, a)
  pot(edit garden, :child, 1, b)
  expect places(garden, 1) == [:pot(0), :pot(1), in_bed(2, 0)]

  move_to(edit garden, :child, 1, a, bed_at(5, 3))
  pot(edit garden, :child, 1, c)
  expect places(garden, 1) == [in_bed(5, 3), :pot(1), :pot(0)]

  move_to(edit garden, :child, 1, b, bed_at(5, 3))
  for day in [1, 30] {
    expect places(garden, u32(day)) == [:pot(1), in_bed(5, 3), :pot(0)]
  }
}

test "a move from a pot to a pot is recorded, and changes nothing, though a lower one is empty" {
  var garden = Garden.new()
  plants = tulips(edit garden, 2)
  for id in plants { pot(edit garden, :child, 1, id) }
  move_to(edit garden, :child, 1, plants[0], bed_at(0, 0))
  pot(edit garden, :child, 2, plants[1])
  expect garden.actions().size == 6 and places(garden, 2) == [in_bed(0, 0), :pot(1)]
}

test "seedlings and plantings with no bed take the lowest empty pots too" {
  var garden = Garden.new()
  _ = raise(edit garden, :child, 0, bed_at(0, 0), red_tulip)
  _ = raise(edit garden, :child, 0, bed_at(1, 0), yellow_daisy)
  others = all_beds[2..].map(bed => sow(edit garden, :child, 0, bed, red_tulip))
  for id in others[..4] { pot(edit garden, :child, 1, id) }
  for id in [others[3], others[0], others[2]] { move_to(edit garden, :child, 2, id, id.bed) }
  _ = sow(edit garden, :parent, 2, others[1].bed, red_tulip)

  // The beds are full again, and only pot 1 is in use. The seedling comes up on day 5.
  for _ in 0..3 { _ = sow(edit garden, :parent, 6, bed_at(0, 0), red_tulip) }
  expect places(garden, 6)[25..] == [:pot(0), :pot(2), :pot(3), :pot(4)]
  expect wild_plants(garden, 6) == [garden.plants(6)[25].id]
}

test "a bed that's left empty is free for a runner" {
  var garden = Garden.new()
  blockers = [bed_at(1, 0), bed_at(0, 1)].map(bed => sow(edit garden, :child, 0, bed, red_tulip))
  pot(edit garden, :child, 5, blockers[1])
  (_, runner) = vine_and_runner(edit garden, :child, bed_at(0, 0))
  expect look_at(garden, 6, runner).place == in_bed(0, 1)
}

test "a potted plant stays in its pot if late news fills its bed, and no other is free" {
  var home = Garden.new(), away = Garden.new()
  tulip = tulips(edit home, all_beds.size)[0]
  pot(edit home, :child, 1, tulip)
  move_to(edit home, :child, 3, tulip, bed_at(0, 0))
  daisy = sow(edit away, :parent, 2, bed_at(0, 0), yellow_daisy)
  exchange(edit home, edit away)
  expect look_at(home, 3, daisy).place == in_bed(0, 0) and look_at(home, 3, tulip).place == :pot(0)
}

test "late news can turn a move from a pot into a swap, which pots another plant" {
  var home = Garden.new(), away = Garden.new()
  _ = sow(edit away, :parent, 0, bed_at(0, 0), yellow_daisy)
  tulip = sow(edit home, :child, 1, bed_at(0, 0), red_tulip)
  sunflower = sow(edit home, :child, 1, bed_at(5, 3), Seed { species: :sunflower, color: :red })
  pot(edit home, :child, 2, sunflower)
  move_to(edit home, :child, 3, sunflower, bed_at(1, 0))

  exchange(edit home, edit away)
  expect look_at(home, 3, sunflower).place == in_bed(1, 0)
  expect look_at(home, 3, tulip).place == :pot(0)
}
