// Works out the garden's history from its actions, always from the beginning.

import ./action { Action, Day }
import ./growth { damp_nights }
import ./night { pass_night }
import ./plot { Plot }

// The garden after today's actions. Those that are dated later wait for their day.
pub fn replay(actions: [Action], today: Day) -> Plot {
  claim every action in actions {
    if action.day <= today and action.deed is :plant(bed, seed) {
      result.holds(action.sown(bed, seed))
    }
  }

  var plot = Plot.new(), day: Day = 0
  for action in actions {
    if action.day > today { continue }
    pass_nights(edit plot, day, action.day)
    day = action.day
    apply(edit plot, action)
  }

  pass_nights(edit plot, day, today)
  plot
}

fn apply(edit plot: Plot, action: Action) {
  match action.deed {
    :plant(bed, seed) => plot.sow(action.gardener, action.sown(bed, seed))
    :water(id) => plot.water(id)
    :pick(id) => plot.pick(id)
  }
}

// Nothing changes once all of the soil is dry, so a long silence or a wild date costs no time.
fn pass_nights(edit plot: Plot, from: Day, to: Day) {
  for evening in Int(from)..min(Int(to), Int(from) + damp_nights) {
    pass_night(edit plot, Day(evening + 1))
  }
}
