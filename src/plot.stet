// The garden's plants on one day of a replay, and the rules for where they stand.

import ./action { Day, Gardener, PlantId }
import ./bed { Bed, Place, all_beds }
import ./growth { Growth }
import ./seed { Seed }

pub data Occupant { id: PlantId, place: Place, growth: Growth }

// Plants are listed oldest first, and are never removed.
pub type Plot { pub readonly plants: List<Occupant>, pots_used: Int }
  claim every j in 0..@plants.size {
    every i in 0..j { @plants[i].place != @plants[j].place }
  }
  claim every plant in @plants {
    if plant.place is :pot(number) { number < @pots_used }
  }

pub fn Plot.new() -> Plot { Plot { plants: [], pots_used: 0 } }

pub spec fn Plot.holds(self, id: PlantId) -> Bool { @plants.any(plant => plant.id == id) }

// Adds a gardener's planting, and waters it in. If its bed is taken, one of the two plants moves.
pub fn Plot.sow(edit self, gardener: Gardener, id: PlantId) {
  claim @holds(id)
  claim every plant in old @plants { @holds(plant.id) }

  var place: Place = :bed(id.bed)
  if @find_in(id.bed) is some(at) {
    spare = @spare_place(id.bed)
    if spare is :pot(_) { @pots_used += 1 }
    if gives_way(@plants[at].id, gardener) { @plants[at].place = spare } else { place = spare }
  }

  var growth = Growth.new()
  growth.water()
  @plants.push(Occupant { id, place, growth })
}

pub fn Plot.water(edit self, id: PlantId) {
  // The watering may have arrived ahead of the planting. It counts once that comes.
  if @find(id) is some(at) { @plants[at].growth.water() }
}

// Late news may leave no flower to cut. The picker keeps theirs, since baskets aren't replayed.
pub fn Plot.pick(edit self, id: PlantId) {
  if @find(id) is some(at) { @plants[at].growth.cut_flower() }
}

// Grows each plant for a night, and returns those that ripened.
pub fn Plot.grow(edit self) -> List<Occupant> {
  var ripe = List<Occupant>()
  for edit plant in @plants {
    if plant.growth.pass_night(plant.id.seed.species) { ripe.push(plant) }
  }

  ripe
}

// Adds a plant that came up by itself, in dry soil, as near to a bed as there's room.
pub fn Plot.add_wild(edit self, day: Day, near: Bed, seed: Seed) {
  place = @spare_place(near)
  if place is :pot(_) { @pots_used += 1 }
  id = PlantId { day, origin: :wild, bed: if place is :bed(bed) { bed } else { near }, seed }
  @plants.push(Occupant { id, place, growth: Growth.new() })
}

// Late news can change when and where a wild plant came up, and so its name. Care that was meant
// for it then goes to the closest wild plant that looks the same.
fn Plot.find(self, id: PlantId) -> Int? {
  meant = if id.origin == :wild { try @closest_wild(id) } else { id }
  @plants.find_where(plant => plant.id == meant)
}

fn Plot.closest_wild(self, id: PlantId) -> PlantId? {
  alike = @plants.filter(plant => plant.id.origin == :wild and plant.id.seed == id.seed)
  alike.min_by(plant => (plant.id.bed.distance(id.bed), (Int(plant.id.day) - id.day).abs()))?.id
}

// Nobody pushes out what the other person sowed. Other plants make room, or a garden whose beds had
// filled up could never change again.
fn gives_way(occupant: PlantId, gardener: Gardener) -> Bool {
  match occupant.origin {
    :sown(sower, _) => sower == gardener
    :wild => true
  }
}

// The nearest free bed, or else a new pot.
fn Plot.spare_place(self, near: Bed) -> Place {
  claim every plant in @plants { plant.place != result }

  nearest = @free_beds().min_by(bed => bed.distance(near)) else return :pot(@pots_used)
  :bed(nearest)
}

pub fn Plot.free_beds(self) -> List<Bed> { all_beds.filter(bed => @find_in(bed) is none) }

fn Plot.find_in(self, bed: Bed) -> Int? { @plants.find_where(plant => plant.place == :bed(bed)) }
