// Why a replay's events give only the credit that's due. This file is here only to be proved.

part of replay

// What holds all through a replay, once the first `done` actions have been applied.
spec fn History.is_fair(self, actions: [Action], done: Int, today: Day) -> Bool {
  @has_fair_starts(today)
    and @credits_starts_fairly(today)
    and @counts_water(actions, done, today)
    and @credits_water_fairly(actions)
    and @names_plants_truly(actions)
    and @credits_moves_fairly(actions, today)
}

// Whoever counts as having placed a plant, now or in an event, had really moved it by then.
pub spec fn History.credits_moves_fairly(self, actions: [Action], today: Day) -> Bool {
  (every plant in @plot.plants {
    if plant.placed_by is some(mover) { was_moved(actions, mover, plant.id, today) }
  })
    and every event in @events {
      every credit in event.credits {
        if credit.care is :moved(id) {
          has_offspring(event.happening) and was_moved(actions, credit.gardener, id, event.day - 1)
        }
      }
    }
}

// Each pick is of the plant that its picker chose, and each newborn is named after its mother.
pub spec fn History.names_plants_truly(self, actions: [Action]) -> Bool {
  every event in @events {
    if event.happening is :picked(picker, id) {
      was_picked(actions, picker, id, event.day)
    } else {
      has_true_lineage(event.happening)
    }
  }
}

// On the day that a wild plant came up, an event gave this gardener credit for that.
pub spec fn helped_up(events: [Event], gardener: Gardener, id: PlantId) -> Bool {
  events.any(event => is_birth(event, gardener, id))
}

// Each credit is for a plant that had a part in the event, and that this gardener really started.
pub spec fn History.credits_starts_fairly(self, today: Day) -> Bool {
  every event in @events {
    event.day <= today and every credit in event.credits {
      id = cared_for(credit.care)
      involves(event.happening, id) and id.day < event.day and match credit.care {
        :planted(_) => is_sower(credit.gardener, id) and @plot.holds(id)
        :brought_about(_) => helped_up(@events, credit.gardener, id)
        :watered(_, _) | :moved(_) => true
      }
    }
  }
}

// What's known of each plant, for the events that are still to come.
spec fn History.has_fair_starts(self, today: Day) -> Bool {
  every plant in @plot.plants {
    plant.id.day <= today
      and (plant.id.day < today or plant.growth.stage == :seed)
      and every gardener in plant.started_by {
        if plant.id.origin is :wild(_) {
          helped_up(@events, gardener, plant.id)
        } else {
          is_sower(gardener, plant.id)
        }
      }
  }
}

// The plant's counters agree with the actions, of which the first `done` have been replayed.
spec fn is_water_counted(
  plant: Occupant,
  gardener: Gardener,
  actions: [Action],
  done: Int,
  today: Int,
) -> Bool {
  left = plant.growth.water_left(gardener)
  plant.growth.nights_alone(gardener) <= nights_owed(actions, gardener, plant.id, today)
    and (left == 0 or any action in actions {
      action.gardener == gardener
        and may_water(action, plant.id)
        and action.day <= today
        and today + left <= action.day + 3
    })
    and every at, action in actions {
      if at < done and action.gardener == gardener and surely_waters(action, plant.id) {
        today + left >= action.day + 3
      }
    }
}

spec fn History.counts_water(self, actions: [Action], done: Int, today: Int) -> Bool {
  every plant in @plot.plants {
    every gardener: Gardener { is_water_counted(plant, gardener, actions, done, today) }
  }
}

// A plant is damp for 3 nights from each watering of it, and at no other time.
pub spec fn History.is_damp_as_watered(self, actions: [Action], today: Int) -> Bool {
  every plant in @plot.plants {
    if plant.growth.is_damp() {
      any action in actions {
        may_water(action, plant.id) and action.day <= today < action.day + 3
      }
    } else {
      not any action in actions {
        surely_waters(action, plant.id) and action.day <= today < action.day + 3
      }
    }
  }
}

pub spec fn History.credits_water_fairly(self, actions: [Action]) -> Bool {
  every event in @events {
    every credit in event.credits {
      if credit.care is :watered(id, nights) {
        1 <= nights <= id.seed.species.nights_to_flower
          and nights <= nights_owed(actions, credit.gardener, id, event.day)
      }
    }
  }
}

// The first `done` actions are dated `from` or before, and the rest `to` or after.
spec fn is_quiet(actions: [Action], done: Int, from: Int, to: Int) -> Bool {
  every at, action in actions {
    if at < done { action.day <= from } else { action.day >= to }
  }
}

spec fn History.is_dry_within(self, nights: Int) -> Bool {
  every plant in @plot.plants {
    every gardener: Gardener { plant.growth.water_left(gardener) <= nights }
  }
}

proof fn owed_only_grows(actions: [Action], helper: Gardener, id: PlantId, from: Int, to: Int) {
  require from <= to
  decreases to - from

  claim nights_owed(actions, helper, id, from) <= nights_owed(actions, helper, id, to)

  if from < to { owed_only_grows(actions, helper, id, from, to - 1) }
}

proof fn night_is_fair(evening: History, morning: History, actions: [Action], done: Int, day: Day) {
  require day > 0, is_quiet(actions, done, day - 1, day)
  require every plant in evening.plot.plants { plant.id.day < day }
  require evening.counts_water(actions, done, day - 1), evening.credits_water_fairly(actions)
  require is_night(evening.plot, evening.events, morning.plot, morning.events, day)

  claim morning.counts_water(actions, done, day)
  claim morning.credits_water_fairly(actions)

  prove every at, plant in evening.plot.plants {
    every gardener: Gardener {
      plant.growth.nights_alone_by_morning(gardener)
          <= nights_owed(actions, gardener, plant.id, day)
        and is_water_counted(morning.plot.plants[at], gardener, actions, done, day)
    }
  }
}

// This is why the replay may skip the nights after the soil has dried.
proof fn dry_nights_are_fair(history: History, actions: [Action], done: Int, from: Int, to: Int) {
  require from <= to, history.is_dry_within(0), history.counts_water(actions, done, from)

  claim history.counts_water(actions, done, to)

  prove every plant in history.plot.plants {
    every gardener: Gardener { is_water_counted(plant, gardener, actions, done, to) }
  } by {
    owed_only_grows(actions, :child, plant.id, from, to)
    owed_only_grows(actions, :parent, plant.id, from, to)
  }
}

// The replay's claim can be proved without this, but only by a long search.
proof fn counted_water_is_damp(history: History, actions: [Action], done: Int, today: Int) {
  require history.counts_water(actions, done, today), is_quiet(actions, done, today, today + 1)

  claim history.is_damp_as_watered(actions, today)
}
