import ../garden { Garden, Plant }
import ../src/action { Action, Birth, Day, Gardener, Origin, PlantId }
import ../src/bed { Bed, Column, Place, Row }
import ../src/seed { Color, Seed }

pub const red_tulip = Seed { species: :tulip, color: :red }
pub const blue_vine = Seed { species: :vine, color: :blue }
pub const yellow_daisy = Seed { species: :daisy, color: :yellow }

pub const month: List<Day> = List.filled_by(31, day => Day(day))

pub fn bed_at(column: Column, row: Row) -> Bed { Bed { column, row } }

pub fn in_bed(column: Column, row: Row) -> Place { :bed(bed_at(column, row)) }

pub fn garden_of(actions: [Action]) -> Garden {
  var garden = Garden.new()
  garden.receive(actions)
  garden
}

// Delivers everything, both ways.
pub fn exchange(edit ours: Garden, edit theirs: Garden) {
  ours.receive(theirs.actions())
  theirs.receive(ours.actions())
}

// Sows a seed, and returns its plant's name.
pub fn sow(edit garden: Garden, gardener: Gardener, day: Day, bed: Bed, seed: Seed) -> PlantId {
  garden.plant(gardener, day, bed, seed).sown(bed, seed)
}

pub fn look_at(garden: Garden, day: Day, id: PlantId) -> Plant {
  garden.plants(day).first_where(plant => plant.id == id) else panic("the plant is missing")
}

// The first day of the month on which a plant of day 0 is open.
pub fn opening_day(garden: Garden, id: PlantId) -> Day? {
  month.first_where(day => look_at(garden, day, id).stage == :open)
}

pub fn places(garden: Garden, day: Day) -> List<Place> {
  garden.plants(day).map(plant => plant.place)
}

pub fn move_to(edit garden: Garden, gardener: Gardener, day: Day, id: PlantId, bed: Bed) {
  _ = garden.move_plant(gardener, day, id, :bed(bed))
}

pub fn pot(edit garden: Garden, gardener: Gardener, day: Day, id: PlantId) {
  _ = garden.move_plant(gardener, day, id, :pot)
}

// A vine, and the runner that it sends on day 6. It's dry from then on.
pub fn vine_and_runner(edit garden: Garden, gardener: Gardener, bed: Bed) -> (PlantId, PlantId) {
  vine = sow(edit garden, gardener, 0, bed, blue_vine)
  _ = garden.water(gardener, 3, vine)
  (vine, wild_plants(garden, 6)[0])
}

// Waters a plant on each day from `first` to `last`.
pub fn tend(edit garden: Garden, gardener: Gardener, id: PlantId, first: Day, last: Day) {
  for day in first..=last { _ = garden.water(gardener, day, id) }
}

pub fn water_on(edit garden: Garden, gardener: Gardener, id: PlantId, days: [Day]) {
  for day in days { _ = garden.water(gardener, day, id) }
}

pub fn water_everything(edit garden: Garden, gardener: Gardener, day: Day) {
  for plant in garden.plants(day) { _ = garden.water(gardener, day, plant.id) }
}

pub fn wild_plants(garden: Garden, day: Day) -> List<PlantId> {
  garden.plants(day).map(plant => plant.id).filter(id => id.origin is :wild(_))
}

pub fn born_of(mother: PlantId, color: Color, number: Int) -> Origin {
  :wild(mother.lineage().then(Birth { color, number }))
}

// Sows a seed on a day, and keeps it damp until it's open.
pub fn raise(edit garden: Garden, gardener: Gardener, day: Day, bed: Bed, seed: Seed) -> PlantId {
  id = sow(edit garden, gardener, day, bed, seed)
  tend(edit garden, gardener, id, day + 1, day + 5)
  id
}

// A garden, its vine and that vine's runner. The runner comes up on day 13, and is then watered
// until it opens and spreads on day 19.
pub fn garden_with_runner() -> (Garden, PlantId, PlantId) {
  var garden = Garden.new()
  vine = sow(edit garden, :child, 0, bed_at(0, 0), blue_vine)
  _ = garden.water(:child, 10, vine)
  runner = wild_plants(garden, 13)[0]
  tend(edit garden, :child, runner, 13, 16)
  (garden, vine, runner)
}
