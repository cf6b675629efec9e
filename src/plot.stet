// The garden's plants on one day of a replay, and the rules for where they stand.

import ./action { Gardener, PlantId }
import ./bed { Bed, Place, all_beds }

pub data Occupant { id: PlantId, place: Place }

// Plants are listed oldest first, and are never removed.
pub type Plot { pub readonly plants: List<Occupant>, pots_used: Int }
  claim every j in 0..@plants.size {
    every i in 0..j { @plants[i].place != @plants[j].place }
  }
  claim every plant in @plants {
    if plant.place is :pot(number) { number < @pots_used }
  }

pub fn Plot.new() -> Plot { Plot { plants: [], pots_used: 0 } }

pub spec fn Plot.holds(self, id: PlantId) -> Bool { @plants.any(plant => plant.id == id) }

// Adds a gardener's planting. If its bed is taken, one of the two plants moves.
pub fn Plot.sow(edit self, gardener: Gardener, id: PlantId) {
  claim @holds(id)
  claim every plant in old @plants { @holds(plant.id) }

  var place: Place = :bed(id.bed)
  if @find_in(id.bed) is some(at) {
    spare = @spare_place(id.bed)
    if spare is :pot(_) { @pots_used += 1 }
    if gives_way(@plants[at].id, gardener) { @plants[at].place = spare } else { place = spare }
  }

  @plants.push(Occupant { id, place })
}

// Nobody pushes out what the other person sowed. Other plants make room, or a garden whose beds had
// filled up could never change again.
fn gives_way(occupant: PlantId, gardener: Gardener) -> Bool {
  match occupant.origin {
    :sown(sower, _) => sower == gardener
    :wild => true
  }
}

// The nearest free bed, or else a new pot.
fn Plot.spare_place(self, near: Bed) -> Place {
  claim every plant in @plants { plant.place != result }

  nearest = @free_beds().min_by(bed => bed.distance(near)) else return :pot(@pots_used)
  :bed(nearest)
}

fn Plot.free_beds(self) -> List<Bed> { all_beds.filter(bed => @find_in(bed) is none) }

fn Plot.find_in(self, bed: Bed) -> Int? { @plants.find_where(plant => plant.place == :bed(bed)) }
