import ../garden { Garden }
import ../src/action { PlantId }
import ../src/bed { all_beds }
import ../src/seed { Color, Seed }
import ./helpers {
  bed_at, blue_vine, born_of, exchange, in_bed, look_at, pot, raise, red_tulip, sow, tend,
  wild_plants, yellow_daisy,
}

const orange_tulip = Seed { species: :tulip, color: :orange }

fn crossed(mother: Color, partner: Color) -> Color {
  Seed { ..red_tulip, color: mother }.crossed_with(Seed { ..red_tulip, color: partner }).color
}

test "colors mix as paints do" {
  expect crossed(:red, :yellow) == :orange and crossed(:yellow, :red) == :orange
  expect crossed(:blue, :yellow) == :green and crossed(:red, :blue) == :purple
  expect crossed(:white, :red) == :pink and crossed(:white, :yellow) == :cream
  expect crossed(:blue, :white) == :sky
  expect crossed(:orange, :blue) == :purple and crossed(:blue, :orange) == :green
  expect Color.all.all(color => crossed(color, color) == color)
}

test "a seed is named by its color and species" {
  expect "{orange_tulip}" == "orange tulip"
  expect "{Seed { species: :sunflower, color: :sky }}" == "sky-blue sunflower"
}

test "flowers that were raised apart have crossed, once the news comes" {
  var home = Garden.new(), away = Garden.new()
  tulip = raise(edit home, :child, 0, bed_at(2, 1), red_tulip)
  _ = raise(edit away, :parent, 0, bed_at(3, 1), yellow_daisy)
  expect wild_plants(home, 30).is_empty()

  exchange(edit home, edit away)
  origin = born_of(tulip, :orange, 0)
  expect wild_plants(home, 30)
    == [PlantId { day: 5, origin, bed: bed_at(2, 0), seed: orange_tulip }]
}

test "two flowers that open together each set a seed" {
  var garden = Garden.new()
  _ = raise(edit garden, :child, 0, bed_at(0, 0), red_tulip)
  _ = raise(edit garden, :child, 1, bed_at(1, 0), yellow_daisy)
  expect wild_plants(garden, 5).map(id => id.seed)
    == [orange_tulip, Seed { species: :daisy, color: :orange }]
}

test "a flower doesn't cross with a vine, a closed plant or one at its corner" {
  var garden = Garden.new()
  _ = raise(edit garden, :child, 0, bed_at(1, 1), yellow_daisy)
  _ = sow(edit garden, :child, 0, bed_at(0, 1), yellow_daisy)
  _ = raise(edit garden, :child, 0, bed_at(1, 0), blue_vine)
  _ = raise(edit garden, :child, 3, bed_at(0, 0), red_tulip)
  expect wild_plants(garden, 30).map(id => id.seed) == [blue_vine]
}

test "a neighbor of another color is preferred to an older one" {
  var garden = Garden.new()
  _ = raise(edit garden, :child, 0, bed_at(0, 0), red_tulip)
  _ = raise(edit garden, :child, 1, bed_at(2, 0), yellow_daisy)
  _ = raise(edit garden, :child, 2, bed_at(1, 0), red_tulip)
  expect wild_plants(garden, 30).map(id => id.seed) == [orange_tulip]
}

test "of two equally good neighbors, the older is the partner" {
  (older, newer, seedling) = each(
    (Color.yellow, Color.blue, Color.orange),
    (Color.blue, Color.yellow, Color.purple),
    (Color.red, Color.red, Color.red),
  )

  // The older one is on the right, so that the order of the beds would choose the other.
  var garden = Garden.new()
  partner = raise(edit garden, :child, 0, bed_at(2, 0), Seed { ..yellow_daisy, color: older })
  _ = raise(edit garden, :child, 1, bed_at(0, 0), Seed { ..yellow_daisy, color: newer })
  tulip = raise(edit garden, :child, 2, bed_at(1, 0), red_tulip)

  young = wild_plants(garden, 30)
  expect young.map(id => id.seed) == [Seed { ..red_tulip, color: seedling }]
  expect garden.diary(:parent, 30).last()?.happening == :crossed(tulip, partner, young[0])
}

test "in a full garden, only a new kind of seedling gets a pot, where it can be grown" {
  var garden = Garden.new()
  tulip = raise(edit garden, :child, 0, bed_at(0, 0), red_tulip)
  _ = raise(edit garden, :child, 0, bed_at(1, 0), yellow_daisy)
  for bed in all_beds[2..] { _ = sow(edit garden, :parent, 0, bed, blue_vine) }
  _ = garden.pick(:child, 6, tulip)
  tend(edit garden, :child, tulip, 6, 9)
  seedlings = wild_plants(garden, 30)
  expect look_at(garden, 30, tulip).stage == :open and seedlings.size == 1

  tend(edit garden, :parent, seedlings[0], 5, 8)
  potted = look_at(garden, 10, seedlings[0])
  expect potted.place == :pot(0) and potted.stage == :open
}

test "a kind is new to a full garden unless one plant has both its species and its color" {
  (filler, is_new) = each(
    (Seed { species: :daisy, color: :orange }, true),
    (Seed { species: :tulip, color: :blue }, true),
    (orange_tulip, false),
  )

  var garden = Garden.new()
  _ = raise(edit garden, :child, 0, bed_at(0, 0), red_tulip)
  _ = raise(edit garden, :child, 0, bed_at(1, 0), yellow_daisy)
  for bed in all_beds[2..] { _ = sow(edit garden, :parent, 0, bed, filler) }
  expect wild_plants(garden, 30).map(id => id.seed) == if is_new { [orange_tulip] } else { [] }
}

test "a potted flower opens, but is neither a mother nor a partner" {
  var garden = Garden.new()
  tulip = sow(edit garden, :child, 0, bed_at(0, 0), red_tulip)
  daisy = sow(edit garden, :child, 0, bed_at(1, 0), yellow_daisy)
  _ = garden.water_row(:child, 3, 0)
  expect garden.plants(5).map(plant => plant.stage) == [:open, :open, :seed]
  expect wild_plants(garden, 5).map(id => look_at(garden, 5, id).place) == [in_bed(0, 1)]

  pot(edit garden, :child, 4, each(tulip, daisy))
  expect garden.plants(5).map(plant => plant.stage) == [:open, :open]
  expect wild_plants(garden, 5).is_empty()
}
