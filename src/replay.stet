// Works out the garden's history from its actions, always from the beginning.

import ./action { Action, Day, Gardener, PlantId, comes_before }
import ./diary { Event, Happening }
import ./growth { damp_nights }
import ./night { is_birth, pass_night }
import ./plot { Plot }
import ./thanks { cared_for, involves, is_sower, was_sown }

part fairness

pub data History { plot: Plot, events: List<Event> }

// The garden after today's actions. Those that are dated later wait for their day.
pub fn replay(actions: [Action], today: Day) -> History {
  proved require actions.strictly_sorted(comes_before)

  claim every plant in result.plot.plants {
    plant.id.origin == :wild or (plant.id.day <= today and was_sown(actions, plant.id))
  }

  claim every action in actions {
    if action.day <= today and action.deed is :plant(bed, seed) {
      result.plot.holds(action.sown(bed, seed))
    }
  }

  claim result.credits_starts_fairly(today)

  var history = History { plot: Plot.new(), events: [] }, day: Day = 0
  for at, action in actions {
    invariant every plant in history.plot.plants {
      plant.id.origin == :wild or (plant.id.day <= today and was_sown(actions[..at], plant.id))
    }

    invariant day <= today and every later in actions[at..] { day <= later.day }
    invariant history.has_fair_starts(day) and history.credits_starts_fairly(day)

    if action.day > today { continue }
    history.pass_nights(day, action.day)
    day = action.day
    history.apply(action)
  }

  history.pass_nights(day, today)
  history
}

fn History.apply(edit self, action: Action) {
  proved require if action.deed is :plant(bed, seed) { not @plot.holds(action.sown(bed, seed)) }
  proved require @has_fair_starts(action.day) and @credits_starts_fairly(action.day)

  claim @has_fair_starts(action.day) and @credits_starts_fairly(action.day)
  claim every plant in old @plot.plants { @plot.holds(plant.id) }
  claim every plant in @plot.plants {
    (old @plot).holds(plant.id)
      or (action.deed is :plant(bed, seed) and plant.id == action.sown(bed, seed))
  }

  match action.deed {
    :plant(bed, seed) => @plot.sow(action.gardener, action.sown(bed, seed))
    :water(id) => @plot.water(action.gardener, id)
    :pick(id) => if @plot.pick(id) is some(plant) {
      happening: Happening = :picked(action.gardener, plant.id)
      @events.push(Event { day: action.day, happening, credits: plant.flower_credits() })
    }
  }
}

// Nothing changes once all of the soil is dry, so a long silence or a wrong clock costs no time.
fn History.pass_nights(edit self, from: Day, to: Day) {
  proved require from <= to and @has_fair_starts(from) and @credits_starts_fairly(from)

  claim @plot.follows(old @plot)
  claim @has_fair_starts(to) and @credits_starts_fairly(to)

  for evening in Int(from)..min(Int(to), Int(from) + damp_nights) {
    invariant @has_fair_starts(Day(evening)) and @credits_starts_fairly(Day(evening))

    pass_night(edit @plot, edit @events, Day(evening + 1))
  }
}
