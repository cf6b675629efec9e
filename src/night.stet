// What the garden does by itself, between one day's actions and the next's.

import ./action { Day }
import ./bed { Bed }
import ./plot { Occupant, Plot }

// Passes the night that ends on `morning`.
pub fn pass_night(edit plot: Plot, morning: Day) {
  for plant in plot.grow() {
    :bed(bed) = plant.place else continue  // A pot has no neighbors.
    if plant.id.seed.species == :vine { spread(edit plot, morning, plant, bed) }
  }
}

fn spread(edit plot: Plot, morning: Day, vine: Occupant, bed: Bed) {
  if not plot.free_beds().any(free => free.touches(bed)) { return }
  plot.add_wild(morning, bed, vine.id.seed)
}
