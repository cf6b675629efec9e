// Works out the garden's history from its actions, always from the beginning.

import ./action { Action, Day }
import ./plot { Plot }

// The garden after today's actions. Those that are dated later wait for their day.
pub fn replay(actions: [Action], today: Day) -> Plot {
  claim every action in actions {
    if action.day <= today and action.deed is :plant(bed, seed) {
      result.holds(action.sown(bed, seed))
    }
  }

  var plot = Plot.new()
  for action in actions {
    if action.day > today { continue }
    if action.deed is :plant(bed, seed) { plot.sow(action.gardener, action.sown(bed, seed)) }
  }

  plot
}
