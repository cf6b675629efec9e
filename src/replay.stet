// Works out the garden's history from its actions, always from the beginning.

import ./action { Action, Day, PlantId, comes_before }
import ./diary { Event, Happening }
import ./growth { damp_nights }
import ./night { pass_night }
import ./plot { Plot }

pub data History { plot: Plot, events: List<Event> }

spec fn was_sown(actions: [Action], id: PlantId) -> Bool {
  id.origin is :sown(gardener, turn)
    and actions.has(Action { day: id.day, turn, gardener, deed: :plant(id.bed, id.seed) })
}

// The garden after today's actions. Those that are dated later wait for their day.
pub fn replay(actions: [Action], today: Day) -> History {
  proved require actions.strictly_sorted(comes_before)

  claim every plant in result.plot.plants {
    plant.id.origin == :wild or (plant.id.day <= today and was_sown(actions, plant.id))
  }

  claim every action in actions {
    if action.day <= today and action.deed is :plant(bed, seed) {
      result.plot.holds(action.sown(bed, seed))
    }
  }

  var history = History { plot: Plot.new(), events: [] }, day: Day = 0
  for at, action in actions {
    invariant every plant in history.plot.plants {
      plant.id.origin == :wild or (plant.id.day <= today and was_sown(actions[..at], plant.id))
    }

    if action.day > today { continue }
    history.pass_nights(day, action.day)
    day = action.day
    history.apply(action)
  }

  history.pass_nights(day, today)
  history
}

fn History.apply(edit self, action: Action) {
  proved require if action.deed is :plant(bed, seed) { not @plot.holds(action.sown(bed, seed)) }

  claim every plant in old @plot.plants { @plot.holds(plant.id) }
  claim every plant in @plot.plants {
    (old @plot).holds(plant.id)
      or (action.deed is :plant(bed, seed) and plant.id == action.sown(bed, seed))
  }

  match action.deed {
    :plant(bed, seed) => @plot.sow(action.gardener, action.sown(bed, seed))
    :water(id) => @plot.water(action.gardener, id)
    :pick(id) => if @plot.pick(id) is some(plant) {
      happening: Happening = :picked(action.gardener, plant.id)
      @events.push(Event { day: action.day, happening, credits: plant.flower_credits() })
    }
  }
}

// Nothing changes once all of the soil is dry, so a long silence or a wrong clock costs no time.
fn History.pass_nights(edit self, from: Day, to: Day) {
  claim @plot.follows(old @plot)

  for evening in Int(from)..min(Int(to), Int(from) + damp_nights) {
    pass_night(edit @plot, edit @events, Day(evening + 1))
  }
}
