// An app may hold a plant's name while mail arrives, and then pass it to a call.

import ../garden { Garden }
import ../src/action { PlantId }
import ./helpers {
  bed_at, blue_vine, in_bed, look_at, red_tulip, sow, vine_and_runner, wild_plants, yellow_daisy,
}

test "a name from before the mail finds a shifted runner, but not one that's undone" {
  var home = Garden.new(), away = Garden.new()
  (_, kept) = vine_and_runner(edit home, :child, bed_at(0, 0))
  home.receive([away.plant(:parent, 1, bed_at(1, 0), red_tulip)])
  shown = wild_plants(home, 6)[0]
  expect kept.bed == bed_at(1, 0) and shown.bed == bed_at(0, 1)

  expect home.water(:child, 6, kept).deed == :water(shown)
  expect home.pick(:child, 6, kept) fails :not_open
  expect home.move_plant(:child, 6, kept, :bed(bed_at(3, 3))).deed
    == :move(shown, :bed(bed_at(3, 3)))
  expect look_at(home, 6, shown).is_damp and look_at(home, 6, shown).place == in_bed(3, 3)

  home.receive([away.plant(:parent, 1, bed_at(0, 1), red_tulip)])
  expect home.water(:child, 6, kept) fails :no_such_plant
  expect home.pick(:child, 6, kept) fails :no_such_plant
  expect home.move_plant(:child, 6, kept, :bed(bed_at(3, 3))) fails :no_such_plant
}

test "between two waterings of a runner, an action with an earlier date can rename or undo it" {
  var garden = Garden.new()
  (_, kept) = vine_and_runner(edit garden, :child, bed_at(0, 0))
  expect garden.water(:child, 6, kept).deed == :water(kept)
  expect garden.water(:child, 5, kept) fails :no_such_plant

  _ = garden.plant(:child, 6, bed_at(1, 0), red_tulip)
  expect garden.water(:child, 6, kept).deed == :water(kept)

  _ = garden.plant(:child, 5, bed_at(1, 0), red_tulip)
  expect garden.water(:child, 6, kept).deed == :water(PlantId { ..kept, bed: bed_at(0, 1) })

  _ = garden.plant(:child, 5, bed_at(0, 1), red_tulip)
  expect garden.water(:child, 6, kept) fails :no_such_plant
}

test "a planting answers only to its whole name" {
  var garden = Garden.new()
  tulip = sow(edit garden, :child, 1, bed_at(0, 0), red_tulip)
  wrong = each(
    PlantId { ..tulip, day: 2 },
    PlantId { ..tulip, origin: :sown(:parent, 0) },
    PlantId { ..tulip, origin: :sown(:child, 1) },
    PlantId { ..tulip, origin: :wild(tulip.lineage()) },
    PlantId { ..tulip, bed: bed_at(1, 0) },
    PlantId { ..tulip, seed: blue_vine },
  )

  expect garden.water(:child, 2, wrong) fails :no_such_plant
  expect garden.water(:child, 1, tulip).deed == :water(tulip)
}

test "a pick by a kept name records today's, which the basket keeps when the runner is undone" {
  var home = Garden.new(), away = Garden.new()
  (_, kept) = vine_and_runner(edit home, :child, bed_at(0, 0))
  for day in [6, 9] { _ = home.water(:child, u32(day), kept) }
  home.receive([away.plant(:parent, 1, bed_at(1, 0), red_tulip)])
  shown = wild_plants(home, 12)[0]
  expect kept.bed == bed_at(1, 0) and shown == PlantId { ..kept, bed: bed_at(0, 1) }

  expect home.pick(:child, 12, kept).deed == :pick(shown)
  picked = look_at(home, 12, shown)
  expect picked.place == in_bed(0, 1) and picked.stage == :leafy

  home.receive([away.plant(:parent, 1, bed_at(0, 1), red_tulip)])
  expect wild_plants(home, 12).is_empty()
  expect home.basket(:child).map(flower => flower.plant) == [shown]
}

test "between two waterings of a runner, a message of both old and new actions can rename it" {
  var home = Garden.new(), away = Garden.new()
  (_, kept) = vine_and_runner(edit home, :child, bed_at(0, 0))
  expect home.water(:child, 6, kept).deed == :water(kept) and kept.bed == bed_at(1, 0)

  _ = away.plant(:parent, 1, bed_at(1, 0), red_tulip)
  _ = away.plant(:parent, 6, bed_at(5, 3), yellow_daisy)
  home.receive(away.actions())

  shown = PlantId { ..kept, bed: bed_at(0, 1) }
  expect home.water(:child, 6, kept).deed == :water(shown)
  expect look_at(home, 6, shown).place == in_bed(0, 1) and look_at(home, 6, shown).is_damp
}

test "of two plantings whose names differ only in the day, water goes to the chosen one" {
  var garden = Garden.new()
  first = sow(edit garden, :child, 0, bed_at(0, 0), red_tulip)
  second = sow(edit garden, :child, 1, bed_at(0, 0), red_tulip)
  expect second == PlantId { ..first, day: 1 }

  _ = garden.water(:child, 5, first)
  expect garden.plants(5).map(plant => (plant.id, plant.place, plant.is_damp))
    == [(first, in_bed(1, 0), true), (second, in_bed(0, 0), false)]
}
