// What the garden does by itself, between one day's actions and the next's.

import ./action { Day }
import ./bed { Bed }
import ./plot { Occupant, Plot }

// Passes the night that ends on `morning`.
pub fn pass_night(edit plot: Plot, morning: Day) {
  for plant in plot.grow() {
    :bed(bed) = plant.place else continue  // A pot has no neighbors.
    if plant.id.seed.species == :vine {
      spread(edit plot, morning, plant, bed)
    } else {
      cross(edit plot, morning, plant, bed)
    }
  }
}

fn spread(edit plot: Plot, morning: Day, vine: Occupant, bed: Bed) {
  if not plot.free_beds().any(free => free.touches(bed)) { return }
  plot.add_wild(morning, bed, vine.id.seed)
}

fn cross(edit plot: Plot, morning: Day, mother: Occupant, bed: Bed) {
  // A neighbor of another color is preferred, since that can make something new.
  partners = plot.plants.filter(plant => can_pollinate(plant, bed))
  partner = partners.min_by(plant => plant.id.seed.color == mother.id.seed.color) else return
  seed = mother.id.seed.crossed_with(partner.id.seed)

  // Only a new kind earns a pot, or every flower in a full garden would add one.
  if plot.free_beds().is_empty() and plot.plants.any(plant => plant.id.seed == seed) { return }
  plot.add_wild(morning, bed, seed)
}

fn can_pollinate(plant: Occupant, target: Bed) -> Bool {
  is_open_flower = plant.growth.stage == :open and plant.id.seed.species != :vine
  is_open_flower and plant.place is :bed(bed) and bed.touches(target)
}
