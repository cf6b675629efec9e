// Which beds are free, and where a plant goes when it can't have the one that it wanted.

import ./action { Gardener }
import ./bed { Bed, Place, all_beds }
import ./occupant { Occupant }
import ./pots { Pots }

pub fn find_in_bed(plants: [Occupant], bed: Bed) -> Int? {
  plants.find_where(plant => plant.place == :bed(bed))
}

pub fn free_beds(plants: [Occupant]) -> List<Bed> {
  claim every bed: Bed { result.has(bed) == not is_taken(plants, bed) }
  claim result.is_empty() == is_full(plants)

  all_beds.filter(bed => find_in_bed(plants, bed) is none)
}

// The nearest free bed, or else the lowest empty pot, which is then in use.
pub fn take_spare_place(plants: [Occupant], edit pots: Pots, near: Bed) -> Place {
  proved require are_pots_of(pots, plants)

  claim every plant in plants { plant.place != result }
  claim (result is :pot(_)) == is_full(plants)

  nearest = free_beds(plants).min_by(bed => bed.distance(near)) else return :pot(pots.take_lowest())
  :bed(nearest)
}

// The bed that was asked for, unless late news has put the other person's plant in it. Then it's
// the nearest that's free, or that the moved plant would leave free.
pub fn bed_for_move(plants: [Occupant], gardener: Gardener, from: Place, wanted: Bed) -> Bed? {
  at = find_in_bed(plants, wanted) else return wanted
  if plants[at].gives_way_to(gardener) { return wanted }

  choices = all_beds.filter(bed => from == :bed(bed) or find_in_bed(plants, bed) is none)
  choices.min_by(bed => bed.distance(wanted))
}

spec fn is_taken(plants: [Occupant], bed: Bed) -> Bool {
  plants.any(plant => plant.place == :bed(bed))
}

pub spec fn is_full(plants: [Occupant]) -> Bool {
  every bed: Bed { is_taken(plants, bed) }
}

// The pots that are in use are just those that the plants stand in.
pub spec fn are_pots_of(pots: Pots, plants: [Occupant]) -> Bool {
  every number: Int {
    pots.is_in_use(number) == plants.any(plant => plant.place == :pot(number))
  }
}
