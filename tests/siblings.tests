// Late news can add or undo a mother's older young, and so change a wild plant's birth order.

import ../garden { Garden }
import ../src/action { Action, Day, Gardener, PlantId }
import ../src/bed { Place }
import ../src/growth { Stage }
import ./helpers {
  bed_at, blue_vine, born_of, exchange, garden_of, in_bed, move_to, red_tulip, sow, wild_plants,
  yellow_daisy,
}

// Each wild plant's birthday, place and stage, and whether it's damp.
fn young(garden: Garden, day: Day) -> List<(Day, Place, Stage, Bool)> {
  wild = garden.plants(day).filter(plant => plant.id.origin is :wild(_))
  wild.map(plant => (plant.id.day, plant.place, plant.stage, plant.is_damp))
}

fn water_on(edit garden: Garden, gardener: Gardener, id: PlantId, days: [Day]) {
  for day in days { _ = garden.water(gardener, day, id) }
}

test "water and a pick stay with a runner when late news adds an older one" {
  var home = Garden.new()
  vine = sow(edit home, :child, 0, bed_at(0, 0), blue_vine)
  tulip = sow(edit home, :child, 0, bed_at(0, 1), red_tulip)
  daisy = sow(edit home, :parent, 0, bed_at(1, 0), yellow_daisy)
  _ = home.water(:child, 3, vine)

  var away = garden_of(home.actions())
  move_to(edit away, :parent, 1, daisy, bed_at(5, 3))
  older = wild_plants(away, 6)[0]
  move_to(edit away, :parent, 7, older, bed_at(5, 0))
  water_on(edit away, :parent, older, [7, 10])

  water_on(edit home, :child, vine, [6, 9])
  _ = home.move_plant(:child, 7, tulip, :pot)
  chosen = wild_plants(home, 12)[0]
  water_on(edit home, :child, chosen, [12, 15])
  _ = home.pick(:child, 18, chosen)

  exchange(edit home, edit away)
  for garden in [home, away] {
    expect young(garden, 18)[..2]
      == [(6, in_bed(5, 0), :open, false), (12, in_bed(1, 0), :leafy, false)]
    expect garden.basket(:child).map(flower => flower.plant) == [chosen]
    expect garden.diary(:child, 18).all(entry => entry.happening is not :picked(_, _))
  }
}

test "a runner keeps its row's water, and isn't potted, when late news undoes an older one" {
  var home = Garden.new(), away = Garden.new()
  vine = sow(edit away, :parent, 0, bed_at(0, 0), blue_vine)
  water_on(edit away, :parent, vine, [3, 6, 9])
  _ = away.move_plant(:parent, 12, wild_plants(away, 12)[0], :pot)
  for day in [12, 15] { _ = away.water_row(:parent, Day(day), 1) }

  _ = sow(edit home, :child, 1, bed_at(1, 0), red_tulip)
  daisy = sow(edit home, :child, 1, bed_at(0, 1), yellow_daisy)
  move_to(edit home, :child, 7, daisy, bed_at(5, 3))

  exchange(edit home, edit away)
  for garden in [home, away] {
    expect young(garden, 12) == [(12, in_bed(0, 1), :seed, true)]
    expect young(garden, 17) == [(12, in_bed(0, 1), :leafy, true)]
    expect young(garden, 18)[0] == (12, in_bed(0, 1), :open, false)
  }
}

test "a seedling keeps its row's water when late news adds an older one of its color" {
  var home = Garden.new(), away = Garden.new()
  tulip = sow(edit home, :child, 0, bed_at(2, 1), red_tulip)
  _ = home.water(:child, 3, tulip)
  _ = sow(edit home, :child, 6, bed_at(1, 1), yellow_daisy)
  _ = home.pick(:child, 6, tulip)
  for day in [6, 9] { _ = home.water_row(:child, Day(day), 1) }
  _ = home.water_row(:child, 11, 0)
  expect young(home, 11) == [(11, in_bed(2, 0), :seed, true)]

  _ = sow(edit away, :parent, 0, bed_at(3, 1), yellow_daisy)
  _ = away.water_row(:parent, 3, 1)

  exchange(edit home, edit away)
  for garden in [home, away] {
    expect young(garden, 11) == [(5, in_bed(2, 0), :seed, false), (11, in_bed(2, 2), :seed, true)]
  }
}

test "with no runner of its birthday, water goes to the same one in order, if that's older" {
  var home = Garden.new()
  vine = sow(edit home, :child, 0, bed_at(0, 0), blue_vine)
  var away = garden_of(home.actions())
  _ = home.water(:child, 10, vine)
  _ = home.water(:child, 13, wild_plants(home, 13)[0])
  home.receive([away.water(:parent, 3, vine)])
  expect young(home, 13) == [(6, in_bed(1, 0), :seed, true)]
}

test "a runner that late news delays gets none of the care from before the mail" {
  var home = Garden.new(), away = Garden.new()
  vine = sow(edit home, :child, 0, bed_at(0, 0), blue_vine)
  water_on(edit home, :child, vine, [3, 6, 9])
  _ = home.water(:child, 13, wild_plants(home, 6)[0])

  for bed in [bed_at(1, 0), bed_at(0, 1)] { _ = sow(edit away, :parent, 1, bed, red_tulip) }
  _ = away.move_plant(:parent, 7, away.plants(7)[0].id, :pot)
  exchange(edit home, edit away)
  expect young(home, 13) == [(12, in_bed(1, 0), :seed, false)]
}

test "a wild mother is known by her birth order alone" {
  var garden = Garden.new()
  _ = sow(edit garden, :child, 0, bed_at(0, 0), blue_vine)
  for day in 3..18 {
    for plant in garden.plants(Day(day)) { _ = garden.water(:child, Day(day), plant.id) }
  }

  // The vine's runners of days 6 and 12 each have one of their own on day 18.
  watered: List<List<Place>> = [[in_bed(1, 1)], [in_bed(0, 2)], []]
  number = each(0..3)
  vine = garden.plants(0)[0].id
  mother = PlantId { ..vine, origin: born_of(vine, :blue, number) }
  named = PlantId { ..vine, day: 18, origin: born_of(mother, :blue, 0) }
  garden.receive([Action { day: 30, turn: 0, gardener: :child, deed: :water(named) }])
  expect garden.plants(30).filter(plant => plant.is_damp).map(plant => plant.place)
    == watered[number]
}
