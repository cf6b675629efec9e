// Which plant gets care after late news, in the order of README.md's rule, and then its limits.

import ../garden { Garden }
import ../src/action { Action, Day, PlantId }
import ../src/bed { Place }
import ../src/growth { Stage }
import ../src/seed { Seed }
import ./helpers {
  bed_at, blue_vine, born_of, exchange, garden_of, garden_with_runner, in_bed, look_at, move_to,
  places, pot, raise, red_tulip, sow, tend, vine_and_runner, water_everything, water_on,
  wild_plants, yellow_daisy,
}

// Each wild plant's birthday, place and stage, and whether it's damp.
fn young(garden: Garden, day: Day) -> List<(Day, Place, Stage, Bool)> {
  wild = garden.plants(day).filter(plant => plant.id.origin is :wild(_))
  wild.map(plant => (plant.id.day, plant.place, plant.stage, plant.is_damp))
}

// 1. Care goes to the young of the same mother and color that has the same birthday.

test "a vine's runners are told apart by birthday and then by order, whatever bed they were seen in" {
  var garden = Garden.new()
  vine = sow(edit garden, :child, 0, bed_at(0, 0), blue_vine)
  tend(edit garden, :child, vine, 1, 9)

  // The runners came up in (1, 0) on day 6, and in (0, 1) on day 12.
  (bed, day) = (each(bed_at(1, 0), bed_at(0, 1), bed_at(1, 1), bed_at(2, 0)), each(5..14))
  number = each(0..3)
  expected = match (day, number) {
    (6, _) => [true, false]
    (12, _) | (13, 1) => [false, true]
    (7..=13, 0) => [true, false]
    else => [false, false]
  }

  rewritten = PlantId { day: u32(day), origin: born_of(vine, :blue, number), bed, seed: blue_vine }
  garden.receive([Action { day: 14, turn: 0, gardener: :parent, deed: :water(rewritten) }])
  expect garden.plants(14)[1..].map(plant => plant.is_damp) == expected
}

test "water and a pick stay with a runner when late news adds an older one" {
  var home = Garden.new()
  vine = sow(edit home, :child, 0, bed_at(0, 0), blue_vine)
  tulip = sow(edit home, :child, 0, bed_at(0, 1), red_tulip)
  daisy = sow(edit home, :parent, 0, bed_at(1, 0), yellow_daisy)
  _ = home.water(:child, 3, vine)

  var away = garden_of(home.actions())
  move_to(edit away, :parent, 1, daisy, bed_at(5, 3))
  older = wild_plants(away, 6)[0]
  move_to(edit away, :parent, 7, older, bed_at(5, 0))
  water_on(edit away, :parent, older, [7, 10])

  water_on(edit home, :child, vine, [6, 9])
  pot(edit home, :child, 7, tulip)
  chosen = wild_plants(home, 12)[0]
  water_on(edit home, :child, chosen, [12, 15])
  _ = home.pick(:child, 18, chosen)

  exchange(edit home, edit away)
  for garden in [home, away] {
    expect young(garden, 18)[..2]
      == [(6, in_bed(5, 0), :open, false), (12, in_bed(1, 0), :leafy, false)]
    expect garden.basket(:child).map(flower => flower.plant) == [chosen]
    expect garden.diary(:child, 18).all(entry => entry.happening is not :picked(_, _))
  }
}

test "a runner keeps its row's water, and isn't potted, when late news undoes an older one" {
  var home = Garden.new(), away = Garden.new()
  vine = sow(edit away, :parent, 0, bed_at(0, 0), blue_vine)
  water_on(edit away, :parent, vine, [3, 6, 9])
  pot(edit away, :parent, 12, wild_plants(away, 12)[0])
  for day in [12, 15] { _ = away.water_row(:parent, Day(day), 1) }

  _ = sow(edit home, :child, 1, bed_at(1, 0), red_tulip)
  daisy = sow(edit home, :child, 1, bed_at(0, 1), yellow_daisy)
  move_to(edit home, :child, 7, daisy, bed_at(5, 3))

  exchange(edit home, edit away)
  for garden in [home, away] {
    expect young(garden, 12) == [(12, in_bed(0, 1), :seed, true)]
    expect young(garden, 17) == [(12, in_bed(0, 1), :leafy, true)]
    expect young(garden, 18)[0] == (12, in_bed(0, 1), :open, false)
  }
}

test "a seedling keeps its row's water when late news adds an older one of its color" {
  var home = Garden.new(), away = Garden.new()
  tulip = sow(edit home, :child, 0, bed_at(2, 1), red_tulip)
  _ = home.water(:child, 3, tulip)
  _ = sow(edit home, :child, 6, bed_at(1, 1), yellow_daisy)
  _ = home.pick(:child, 6, tulip)
  for day in [6, 9] { _ = home.water_row(:child, Day(day), 1) }
  _ = home.water_row(:child, 11, 0)
  expect young(home, 11) == [(11, in_bed(2, 0), :seed, true)]

  _ = sow(edit away, :parent, 0, bed_at(3, 1), yellow_daisy)
  _ = away.water_row(:parent, 3, 1)

  exchange(edit home, edit away)
  for garden in [home, away] {
    expect young(garden, 11) == [(5, in_bed(2, 0), :seed, false), (11, in_bed(2, 2), :seed, true)]
  }
}

test "a seedling keeps its water when late news adds an older one of another color" {
  var home = Garden.new(), away = Garden.new()
  tulip = raise(edit home, :child, 0, bed_at(2, 1), red_tulip)
  _ = raise(edit home, :child, 8, bed_at(1, 1), Seed { species: :daisy, color: :blue })
  _ = home.pick(:child, 10, tulip)
  tend(edit home, :child, tulip, 10, 12)
  tend(edit home, :child, wild_plants(home, 15)[0], 15, 15)

  // This one is open only for the tulip's first flower.
  daisy = raise(edit away, :parent, 0, bed_at(3, 1), yellow_daisy)
  _ = away.pick(:parent, 9, daisy)
  exchange(edit home, edit away)
  expect wild_plants(home, 15).map(id => (id.seed.color, look_at(home, 15, id).is_damp))
    == [(:orange, false), (:purple, true)]
}

test "a runner keeps its water when late news puts an older one in its bed" {
  var home = Garden.new(), away = Garden.new()
  _ = sow(edit home, :child, 0, bed_at(2, 1), blue_vine)
  for day in 1..18 { water_everything(edit home, :child, u32(day)) }
  _ = sow(edit away, :parent, 1, bed_at(2, 0), red_tulip)
  exchange(edit home, edit away)
  expect wild_plants(home, 12).map(id => look_at(home, 18, id).stage) == [:open, :open, :open]
}

test "a picked flower isn't back on its runner when a younger one comes up nearer its old bed" {
  var home = Garden.new(), away = Garden.new()
  _ = raise(edit home, :child, 0, bed_at(2, 1), blue_vine)
  runner = wild_plants(home, 6)[0]
  tend(edit home, :child, runner, 6, 9)
  _ = home.pick(:child, 12, runner)
  _ = sow(edit away, :parent, 1, runner.bed, red_tulip)
  exchange(edit home, edit away)
  expect look_at(home, 12, wild_plants(home, 6)[0]).stage == :leafy
}

// 2. Or else it goes to the one in the same place in their birth order, if that's older.

test "with no runner of its birthday, water goes to the same one in order, if that's older" {
  var home = Garden.new()
  vine = sow(edit home, :child, 0, bed_at(0, 0), blue_vine)
  var away = garden_of(home.actions())
  _ = home.water(:child, 10, vine)
  _ = home.water(:child, 13, wild_plants(home, 13)[0])
  home.receive([away.water(:parent, 3, vine)])
  expect young(home, 13) == [(6, in_bed(1, 0), :seed, true)]
}

test "care follows a runner that late news makes earlier, and in another bed" {
  var (home, vine, runner) = garden_with_runner()
  var away = garden_of(home.actions()[..1])
  _ = sow(edit away, :parent, 1, runner.bed, red_tulip)
  _ = away.water(:parent, 3, vine)
  exchange(edit home, edit away)
  expect look_at(home, 19, PlantId { ..runner, day: 6, bed: bed_at(0, 1) }).stage == :open
}

test "of runners that look the same, care goes to the one that it was for" {
  var (home, vine, runner) = garden_with_runner()
  var away = garden_of(home.actions()[..1])
  far_vine = sow(edit away, :parent, 7, bed_at(5, 3), blue_vine)
  _ = away.water(:parent, 3, vine)
  _ = away.water(:parent, 10, far_vine)
  exchange(edit home, edit away)
  far_runner = PlantId { ..runner, origin: born_of(far_vine, :blue, 0), bed: bed_at(5, 2) }
  expect look_at(home, 19, PlantId { ..runner, day: 6 }).stage == :open
  expect look_at(home, 19, far_runner).stage == :seed
}

// 3. Or else it goes to none, and a pick stays in the basket.

test "a picked flower is kept when late news means that its plant never grew" {
  var (home, _, runner) = garden_with_runner()
  _ = home.pick(:child, 19, runner)

  var away = Garden.new()
  for bed in [bed_at(1, 0), bed_at(0, 1)] { _ = sow(edit away, :parent, 1, bed, red_tulip) }
  exchange(edit home, edit away)
  for garden in [home, away] {
    expect wild_plants(garden, 30).is_empty()
    expect garden.basket(:child).map(flower => flower.plant) == [runner]
  }
}

test "a move follows a runner that late news shifts, and does nothing if that undoes it" {
  var home = Garden.new(), away = Garden.new()
  (_, runner) = vine_and_runner(edit away, :parent, bed_at(5, 3))
  expect look_at(away, 6, runner).place == in_bed(5, 2)
  move_to(edit away, :parent, 7, runner, bed_at(0, 0))

  _ = sow(edit home, :child, 1, bed_at(5, 2), red_tulip)
  away.receive(home.actions())
  expect places(away, 6) == [in_bed(5, 3), in_bed(5, 2), in_bed(4, 3)]
  expect places(away, 7) == [in_bed(5, 3), in_bed(5, 2), in_bed(0, 0)]

  _ = sow(edit home, :child, 1, bed_at(4, 3), red_tulip)
  away.receive(home.actions())
  expect wild_plants(away, 7).is_empty() and away.plants(7) == away.plants(6)
}

test "a row's water follows a shifted runner, and reaches the rest if late news undoes that" {
  var home = Garden.new(), away = Garden.new()
  _ = vine_and_runner(edit home, :child, bed_at(0, 0))
  _ = sow(edit home, :child, 6, bed_at(5, 0), yellow_daisy)
  _ = home.water_row(:child, 10, 0)

  home.receive([away.plant(:parent, 1, bed_at(1, 0), red_tulip)])
  expect home.plants(10).filter(plant => plant.is_damp).map(plant => plant.place)
    == [in_bed(0, 0), in_bed(0, 1), in_bed(5, 0)]

  home.receive([away.plant(:parent, 1, bed_at(0, 1), red_tulip)])
  expect home.plants(10).filter(plant => plant.is_damp).map(plant => plant.place)
    == [in_bed(0, 0), in_bed(5, 0)]
}

// Each has a vine in a corner, with a runner from day 6, and has had no mail. The child has planted
// on both sides of the parent's vine, so it will turn out never to have spread.
data FarCorners { home: Garden, away: Garden, childs_runner: PlantId, parents_runner: PlantId }

fn far_corners() -> FarCorners {
  var home = Garden.new(), away = Garden.new()
  _ = raise(edit home, :child, 0, bed_at(0, 0), blue_vine)
  _ = raise(edit away, :parent, 0, bed_at(5, 3), blue_vine)
  for bed in [bed_at(5, 2), bed_at(4, 3)] { _ = sow(edit home, :child, 1, bed, red_tulip) }

  // These keep the child's runner from spreading.
  for bed in [bed_at(2, 0), bed_at(1, 1)] { _ = sow(edit home, :child, 1, bed, red_tulip) }

  childs_runner = wild_plants(home, 6)[0]
  parents_runner = wild_plants(away, 6)[0]
  FarCorners { home, away, childs_runner, parents_runner }
}

test "water for a runner that never came up earns no thanks for another vine's" {
  var FarCorners { home, away, childs_runner, parents_runner } = far_corners()
  tend(edit away, :parent, parents_runner, 6, 9)
  exchange(edit home, edit away)
  expect home.diary(:child, 12).all(entry => entry.happening != :opened(childs_runner))
  expect look_at(home, 12, childs_runner).stage == :seed
}

test "a pick from a runner that never came up doesn't cut the flower of another vine's" {
  var FarCorners { home, away, childs_runner, parents_runner } = far_corners()
  tend(edit home, :child, childs_runner, 6, 9)
  tend(edit away, :parent, parents_runner, 6, 9)
  _ = away.pick(:parent, 12, parents_runner)
  exchange(edit home, edit away)
  expect look_at(home, 12, childs_runner).stage == :open
  expect home.diary(:parent, 12).all(entry => entry.happening is not :picked(_, _))
  expect home.basket(:parent).map(flower => flower.plant) == [parents_runner]
}

// The rule's limits.

test "a runner that late news delays gets none of the care from before the mail" {
  var home = Garden.new(), away = Garden.new()
  vine = sow(edit home, :child, 0, bed_at(0, 0), blue_vine)
  water_on(edit home, :child, vine, [3, 6, 9])
  _ = home.water(:child, 13, wild_plants(home, 6)[0])

  for bed in [bed_at(1, 0), bed_at(0, 1)] { _ = sow(edit away, :parent, 1, bed, red_tulip) }
  pot(edit away, :parent, 7, away.plants(7)[0].id)
  exchange(edit home, edit away)
  expect young(home, 13) == [(12, in_bed(1, 0), :seed, false)]
}

test "a wild mother is known by her birth order alone" {
  var garden = Garden.new()
  _ = sow(edit garden, :child, 0, bed_at(0, 0), blue_vine)
  for day in 3..18 { water_everything(edit garden, :child, Day(day)) }

  // The vine's runners of days 6 and 12 each have one of their own on day 18.
  watered: List<List<Place>> = [[in_bed(1, 1)], [in_bed(0, 2)], []]
  number = each(0..3)
  vine = garden.plants(0)[0].id
  mother = PlantId { ..vine, origin: born_of(vine, :blue, number) }
  named = PlantId { ..vine, day: 18, origin: born_of(mother, :blue, 0) }
  garden.receive([Action { day: 30, turn: 0, gardener: :child, deed: :water(named) }])
  expect garden.plants(30).filter(plant => plant.is_damp).map(plant => plant.place)
    == watered[number]
}

// Care for a planting goes to that planting alone.

test "a planting answers only to its whole name" {
  var garden = Garden.new()
  tulip = sow(edit garden, :child, 1, bed_at(0, 0), red_tulip)
  wrong = each(
    PlantId { ..tulip, day: 2 },
    PlantId { ..tulip, origin: :sown(:parent, 0) },
    PlantId { ..tulip, origin: :sown(:child, 1) },
    PlantId { ..tulip, origin: :wild(tulip.lineage()) },
    PlantId { ..tulip, bed: bed_at(1, 0) },
    PlantId { ..tulip, seed: blue_vine },
  )

  expect garden.water(:child, 2, wrong) fails :no_such_plant
  expect garden.water(:child, 1, tulip).deed == :water(tulip)
}

test "of two plantings whose names differ only in the day, water goes to the chosen one" {
  var garden = Garden.new()
  first = sow(edit garden, :child, 0, bed_at(0, 0), red_tulip)
  second = sow(edit garden, :child, 1, bed_at(0, 0), red_tulip)
  expect second == PlantId { ..first, day: 1 }

  _ = garden.water(:child, 5, first)
  expect garden.plants(5).map(plant => (plant.id, plant.place, plant.is_damp))
    == [(first, in_bed(1, 0), true), (second, in_bed(0, 0), false)]
}

// An app may hold a plant's name while mail arrives, and then pass it to a call.

test "a name from before the mail finds a shifted runner, but not one that's undone" {
  var home = Garden.new(), away = Garden.new()
  (_, kept) = vine_and_runner(edit home, :child, bed_at(0, 0))
  home.receive([away.plant(:parent, 1, bed_at(1, 0), red_tulip)])
  shown = wild_plants(home, 6)[0]
  expect kept.bed == bed_at(1, 0) and shown.bed == bed_at(0, 1)

  expect home.water(:child, 6, kept).deed == :water(shown)
  expect home.pick(:child, 6, kept) fails :not_open
  expect home.move_plant(:child, 6, kept, :bed(bed_at(3, 3))).deed
    == :move(shown, :bed(bed_at(3, 3)))
  expect look_at(home, 6, shown).is_damp and look_at(home, 6, shown).place == in_bed(3, 3)

  home.receive([away.plant(:parent, 1, bed_at(0, 1), red_tulip)])
  expect home.water(:child, 6, kept) fails :no_such_plant
  expect home.pick(:child, 6, kept) fails :no_such_plant
  expect home.move_plant(:child, 6, kept, :bed(bed_at(3, 3))) fails :no_such_plant
}

test "a pick by a kept name records today's, which the basket keeps when the runner is undone" {
  var home = Garden.new(), away = Garden.new()
  (_, kept) = vine_and_runner(edit home, :child, bed_at(0, 0))
  water_on(edit home, :child, kept, [6, 9])
  home.receive([away.plant(:parent, 1, bed_at(1, 0), red_tulip)])
  shown = wild_plants(home, 12)[0]
  expect kept.bed == bed_at(1, 0) and shown == PlantId { ..kept, bed: bed_at(0, 1) }

  expect home.pick(:child, 12, kept).deed == :pick(shown)
  picked = look_at(home, 12, shown)
  expect picked.place == in_bed(0, 1) and picked.stage == :leafy

  home.receive([away.plant(:parent, 1, bed_at(0, 1), red_tulip)])
  expect wild_plants(home, 12).is_empty()
  expect home.basket(:child).map(flower => flower.plant) == [shown]
}

test "between two waterings of a runner, an action with an earlier date can rename or undo it" {
  var garden = Garden.new()
  (_, kept) = vine_and_runner(edit garden, :child, bed_at(0, 0))
  expect garden.water(:child, 6, kept).deed == :water(kept)
  expect garden.water(:child, 5, kept) fails :no_such_plant

  _ = garden.plant(:child, 6, bed_at(1, 0), red_tulip)
  expect garden.water(:child, 6, kept).deed == :water(kept)

  _ = garden.plant(:child, 5, bed_at(1, 0), red_tulip)
  expect garden.water(:child, 6, kept).deed == :water(PlantId { ..kept, bed: bed_at(0, 1) })

  _ = garden.plant(:child, 5, bed_at(0, 1), red_tulip)
  expect garden.water(:child, 6, kept) fails :no_such_plant
}

test "between two waterings of a runner, a message of both old and new actions can rename it" {
  var home = Garden.new(), away = Garden.new()
  (_, kept) = vine_and_runner(edit home, :child, bed_at(0, 0))
  expect home.water(:child, 6, kept).deed == :water(kept) and kept.bed == bed_at(1, 0)

  _ = away.plant(:parent, 1, bed_at(1, 0), red_tulip)
  _ = away.plant(:parent, 6, bed_at(5, 3), yellow_daisy)
  home.receive(away.actions())

  shown = PlantId { ..kept, bed: bed_at(0, 1) }
  expect home.water(:child, 6, kept).deed == :water(shown)
  expect look_at(home, 6, shown).place == in_bed(0, 1) and look_at(home, 6, shown).is_damp
}
