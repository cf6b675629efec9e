// The rules in README.md and NOTES.md, done slowly. It shares only types with the library, so that
// a slip there can't be repeated here. It goes through every night, and keeps dates where the
// library keeps counters.

import ../garden { Garden, Plant }
import ../src/action { Action, Birth, Day, Deed, Gardener, Lineage, Origin, PlantId, Planting }
import ../src/bed { Bed, Destination, Place }
import ../src/diary { Care, Entry, Happening }
import ../src/growth { Stage }
import ../src/seed { Color, Seed, Species }

// A night is named by the day that it follows.
data Specimen {
  id: PlantId,
  place: Place,
  mother: PlantId? = none,
  helpers: List<Gardener> = [],  // If it's wild, those who helped it come up.
  waterings: List<(Gardener, Day)> = [],
  nights_grown: List<Day> = [],
  flower_nights: List<Day> = [],
  is_open: Bool = false,
  journey: List<Gardener?> = [],  // For each change of place, who placed it, if anyone did.
}

table nights_needed(species: Species) -> Int {
  :daisy     => 4
  :tulip     => 5
  :vine      => 6
  :sunflower => 8
}

const pigments: List<(Color, Color, Color)> = [
  (:red, :red, :red),
  (:yellow, :yellow, :yellow),
  (:blue, :blue, :blue),
  (:white, :white, :white),
  (:orange, :red, :yellow),
  (:green, :yellow, :blue),
  (:purple, :blue, :red),
  (:pink, :red, :white),
  (:cream, :yellow, :white),
  (:sky, :blue, :white),
]

fn blend(mother: Color, partner: Color) -> Color {
  ours = pigments.filter(row => row.0 == mother)[0].1
  theirs = pigments.filter(row => row.0 == partner)[0].2
  pigments.filter(row => Set.of([row.1, row.2]) == Set.of([ours, theirs]))[0].0
}

fn steps(a: Bed, b: Bed) -> Int { (a.row - b.row).abs() + (a.column - b.column).abs() }

fn Specimen.waterers(self, night: Day) -> Set<Gardener> {
  Set.of(@waterings.filter(((_, day)) => day <= night < day + 3).map(watering => watering.0))
}

fn Specimen.stage(self) -> Stage {
  if @is_open { return :open }
  if @nights_grown.is_empty() { return :seed }
  if 2 * @nights_grown.size > nights_needed(@id.seed.species) { :leafy } else { :sprout }
}

fn Specimen.placer(self) -> Gardener? { try @journey.last() }

fn Specimen.whose(self) -> Gardener? {
  match @id.origin {
    :sown(sower, _) => sower
    :wild(_) => @placer()
  }
}

fn Specimen.is_barred_to(self, gardener: Gardener) -> Bool {
  @whose() is some(owner) and owner != gardener
}

fn Specimen.go(edit self, place: Place, placer: Gardener?) {
  if place != @place { @journey.push(placer) }
  @place = place
}

fn Specimen.care_by(
  self,
  helper: Gardener,
  nights: [Day],
  is_breeding: Bool = false,
) -> List<Care> {
  var care = List<Care>()
  if @id.origin is :sown(sower, _) and sower == helper { care.push(:planted(@id)) }
  if @helpers.has(helper) { care.push(:brought_about(@id)) }
  if is_breeding and @placer() == helper { care.push(:moved(@id)) }
  alone = nights.count(night => @waterers(night) == Set.of([helper]))
  if alone > 0 { care.push(:watered(@id, alone)) }
  care
}

data Model { plants: List<Specimen> = [], entries: List<Entry> = [] }

fn Model.nearest_free(self, near: Bed) -> Bed? {
  beds = List.filled_by(24, at => Bed { column: at / 4, row: at % 4 })
  free = beds.filter(bed => @plants.all(plant => plant.place != :bed(bed)))
  free.sorted_by(bed => (steps(bed, near), bed.row, bed.column)).first()
}

fn Model.empty_pot(self) -> Place {
  var number = 0
  while @plants.any(plant => plant.place == :pot(number)) { number += 1 }
  :pot(number)
}

fn Model.room_near(self, near: Bed) -> Place {
  bed = @nearest_free(near) else return @empty_pot()
  :bed(bed)
}

fn Model.meant_by(self, id: PlantId) -> Int? { meant_among(@plants.map(plant => plant.id), id) }

// Which of the plants that have come up, oldest first, is the one that a gardener saw as `id`.
pub fn meant_among(names: [PlantId], id: PlantId) -> Int? {
  :wild(lineage) = id.origin else return names.find(id)
  birth = try lineage.births.last()
  young = names.filter(name => mother_and_color(name) == mother_and_color(id))
  if young.first_where(name => name.day == id.day) is some(name) { return names.find(name) }

  in_its_place = try young.get(birth.number)
  if in_its_place.day < id.day { names.find(in_its_place) } else { none }
}

// The same deed, with the names that its plants have now. Late news may have left it none.
pub fn as_meant(deed: Deed, names: [PlantId]) -> Deed? {
  match deed {
    :plant(_, _) => deed
    :water(id) => :water(names[try meant_among(names, id)])
    :pick(id) => :pick(names[try meant_among(names, id)])
    :move(id, to) => :move(names[try meant_among(names, id)], to)
    :water_row(ids) => :water_row(ids.filter_map(id => names[try meant_among(names, id)]))
  }
}

fn mother_and_color(id: PlantId) -> (Lineage, Color)? {
  :wild(lineage) = id.origin else return none
  var mother = lineage
  birth = try mother.births.pop()
  (mother, birth.color)
}

fn Model.born_of(self, mother: PlantId, color: Color) -> Origin {
  number = @plants.count(plant => plant.mother == mother and plant.id.seed.color == color)
  birth = Birth { color, number }
  PlantId { day, origin, bed, seed } = mother
  match origin {
    :sown(gardener, turn) =>
      :wild(Lineage { planting: Planting { day, turn, gardener, bed, seed }, births: [birth] })
    :wild(Lineage { planting, births }) => :wild(Lineage { planting, births: births + [birth] })
  }
}

fn Model.thank(edit self, day: Day, happening: Happening, helper: Gardener, care: [Care]) {
  if not care.is_empty() { @entries.push(Entry { day, happening, helper, care }) }
}

fn Model.act(edit self, action: Action) {
  Action { day, turn, gardener, deed } = action
  match deed {
    :plant(bed, seed) => {
      var place: Place = :bed(bed)
      if @plants.find_where(plant => plant.place == :bed(bed)) is some(at) {
        if @plants[at].is_barred_to(gardener) {
          place = @room_near(bed)
        } else {
          @plants[at].go(@room_near(bed), none)
        }
      }

      id = PlantId { day, origin: :sown(gardener, turn), bed, seed }
      @plants.push(Specimen { id, place, waterings: [(gardener, day)] })
    }
    :water(id) => if @meant_by(id) is some(at) { @plants[at].waterings.push((gardener, day)) }
    :water_row(ids) => for at in ids.filter_map(id => @meant_by(id)) {
      @plants[at].waterings.push((gardener, day))
    }
    :move(id, to) => if @meant_by(id) is some(at) { @carry(gardener, at, to) }
    :pick(id) => if @meant_by(id) is some(at) and @plants[at].is_open {
      @plants[at].is_open = false
      plant = @plants[at]
      helper: Gardener = if gardener == :child { :parent } else { :child }
      @thank(day, :picked(gardener, plant.id), helper, plant.care_by(helper, plant.flower_nights))
    }
  }
}

fn Model.carry(edit self, gardener: Gardener, at: Int, to: Destination) {
  plant = @plants[at]
  if plant.is_barred_to(gardener) { return }
  :bed(bed) = to else {
    if plant.place is :bed(_) { @plants[at].go(@empty_pot(), none) }
    return
  }

  rest = Model { plants: @plants.filter(other => other.id != plant.id) }
  if rest.plants.any(other => other.place == :bed(bed) and other.is_barred_to(gardener)) {
    if rest.nearest_free(bed) is some(free) { @plants[at].go(:bed(free), gardener) }
    return
  }

  for edit other in @plants {
    if other.place == :bed(bed) { other.go(plant.place, none) }
  }

  @plants[at].go(:bed(bed), gardener)
}

// Every plant grows first, so that two which open together can cross.
fn Model.sleep(edit self, night: Day) {
  var ripe = List<(Specimen, List<Day>)>()
  for edit plant in @plants {
    species = plant.id.seed.species
    if plant.waterers(night).is_empty() or (plant.is_open and species != :vine) { continue }
    plant.nights_grown.push(night)
    if plant.nights_grown.size % nights_needed(species) != 0 { continue }

    nights = copy plant.nights_grown.last_items(nights_needed(species))
    if not plant.is_open { plant.flower_nights = nights }
    plant.is_open = true
    ripe.push((plant, nights))
  }

  for (plant, nights) in ripe {
    if plant.flower_nights == nights {
      for helper in Gardener.all {
        @thank(night + 1, :opened(plant.id), helper, plant.care_by(helper, nights))
      }
    }

    :bed(bed) = plant.place else continue
    if plant.id.seed.species == :vine {
      @send_runner(night + 1, plant, bed, nights)
    } else {
      @set_seed(night + 1, plant, bed)
    }
  }
}

fn Model.send_runner(edit self, day: Day, vine: Specimen, bed: Bed, nights: [Day]) {
  free = @nearest_free(bed) else return
  if steps(free, bed) > 1 { return }

  id = PlantId { day, origin: @born_of(vine.id, vine.id.seed.color), bed: free, seed: vine.id.seed }
  @come_up(
    id,
    vine.id,
    :bed(free),
    :spread(vine.id, id),
    helper => vine.care_by(helper, nights, is_breeding: true),
  )
}

fn Model.set_seed(edit self, day: Day, mother: Specimen, bed: Bed) {
  neighbors = @plants.filter(
    plant => plant.is_open
      and plant.id.seed.species != :vine
      and plant.place is :bed(theirs)
      and steps(bed, theirs) == 1
  )

  others = neighbors.filter(plant => plant.id.seed.color != mother.id.seed.color)
  choices = others + neighbors
  partner = choices.first() else return
  seed = Seed { ..mother.id.seed, color: blend(mother.id.seed.color, partner.id.seed.color) }
  if @nearest_free(bed) is none and @plants.map(plant => plant.id.seed).has(seed) { return }

  origin = @born_of(mother.id, seed.color)
  id = PlantId { day, origin, bed: @nearest_free(bed) else bed, seed }
  @come_up(id, mother.id, @room_near(bed), :crossed(mother.id, partner.id, id), helper => {
    mother.care_by(helper, mother.flower_nights, is_breeding: true)
      + partner.care_by(helper, partner.flower_nights, is_breeding: true)
  })
}

fn Model.come_up(
  edit self,
  id: PlantId,
  mother: PlantId,
  place: Place,
  happening: Happening,
  care_by: fn(Gardener) -> List<Care>,
) {
  helpers = Gardener.all.filter(helper => not care_by(helper).is_empty())
  @plants.push(Specimen { id, place, mother, helpers })
  for helper in helpers { @thank(id.day, happening, helper, care_by(helper)) }
}

fn Model.drawn(self, today: Day) -> List<Plant> {
  @plants.map(plant => Plant {
    id: plant.id,
    place: plant.place,
    stage: plant.stage(),
    is_damp: not plant.waterers(today).is_empty(),
    owner: plant.whose(),
  })
}

// Compares the plants and both diaries with the model's, on each day up to `last_day`.
pub fn expect_plain_rules(garden: Garden, last_day: Day) {
  actions = garden.actions()
  var model = Model {}
  for today in 0..=last_day {
    for action in actions.filter(action => action.day == today) { model.act(action) }
    expect garden.plants(today) == model.drawn(today)
    for reader in Gardener.all {
      expect garden.diary(reader, today) == model.entries.filter(entry => entry.helper != reader)
    }

    model.sleep(today)
  }
}
