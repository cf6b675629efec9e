// Why a replay's events give only the credit that's due. This file is here only to be proved.

part of replay

// What holds all through a replay, once the first `done` actions have been applied.
pub spec fn History.is_replay_of(self, actions: [Action], done: Int, today: Day) -> Bool {
  0 <= done <= actions.size
    and (every plant in @plot.plants {
      plant.id.origin is :wild(_) or was_sown(actions[..done], plant.id)
    })
    and (every action in actions[..done] {
      if action.deed is :plant(bed, seed) { @plot.holds(action.sown(bed, seed)) }
    })
    and (@plot.pots_only_when_full() or was_any_potted(actions, today))
    and @is_fair(actions, @plot.names(), done, today)
}

// The diary's claims come from this, which each night and each action keeps true.
spec fn History.is_fair(self, actions: [Action], names: [PlantId], done: Int, today: Day) -> Bool {
  @has_fair_starts(today)
    and @credits_starts_fairly(today)
    and @counts_water(actions, names, done, today)
    and @credits_water_fairly(actions, names)
    and @names_plants_truly(actions, names)
    and @credits_moves_fairly(actions, names, today)
}

// Whoever counts as having placed a plant, now or in an event, had really moved it by then.
pub spec fn History.credits_moves_fairly(
  self,
  actions: [Action],
  names: [PlantId],
  today: Day,
) -> Bool {
  (every plant in @plot.plants {
    if plant.placed_by is some(mover) { was_moved(actions, names, mover, plant.id, today) }
  })
    and every event in @events {
      every credit in event.credits {
        if credit.care is :moved(id) {
          has_offspring(event.happening)
            and was_moved(actions, names, credit.gardener, id, event.day - 1)
        }
      }
    }
}

// Each pick is of the plant that its picker chose, and each newborn is named after its mother.
pub spec fn History.names_plants_truly(self, actions: [Action], names: [PlantId]) -> Bool {
  every event in @events {
    if event.happening is :picked(picker, id) {
      was_picked(actions, names, picker, id, event.day)
    } else {
      has_true_lineage(event.happening)
    }
  }
}

// On the day that a wild plant came up, an event gave this gardener credit for that.
pub spec fn helped_up(events: [Event], gardener: Gardener, id: PlantId) -> Bool {
  events.any(event => is_birth(event, gardener, id))
}

// Each credit is for a plant that had a part in the event, and that this gardener really started.
pub spec fn History.credits_starts_fairly(self, today: Day) -> Bool {
  every event in @events {
    event.day <= today and every credit in event.credits {
      id = cared_for(credit.care)
      involves(event.happening, id) and id.day < event.day and match credit.care {
        :planted(_) => is_sower(credit.gardener, id) and @plot.holds(id)
        :brought_about(_) => helped_up(@events, credit.gardener, id)
        :watered(_, _) | :moved(_) => true
      }
    }
  }
}

// What's known of each plant, for the events that are still to come.
spec fn History.has_fair_starts(self, today: Day) -> Bool {
  every plant in @plot.plants {
    plant.id.day <= today
      and (plant.id.day < today or plant.growth.stage == :seed)
      and every gardener in plant.started_by {
        if plant.id.origin is :wild(_) {
          helped_up(@events, gardener, plant.id)
        } else {
          is_sower(gardener, plant.id)
        }
      }
  }
}

// The plant's counters agree with the actions, of which the first `done` have been replayed.
spec fn is_water_counted(
  plant: Occupant,
  gardener: Gardener,
  actions: [Action],
  names: [PlantId],
  done: Int,
  today: Int,
) -> Bool {
  left = plant.growth.water_left(gardener)
  plant.growth.nights_alone(gardener) <= nights_owed(actions, names, gardener, plant.id, today)
    and (left == 0 or any action in actions {
      action.gardener == gardener
        and may_water(action, plant.id, names)
        and action.day <= today
        and today + left <= action.day + 3
    })
    and every at, action in actions {
      if at < done and action.gardener == gardener and surely_waters(action, plant.id, names) {
        today + left >= action.day + 3
      }
    }
}

spec fn History.counts_water(
  self,
  actions: [Action],
  names: [PlantId],
  done: Int,
  today: Int,
) -> Bool {
  every plant in @plot.plants {
    every gardener: Gardener {
      is_water_counted(plant, gardener, actions, names, done, today)
    }
  }
}

// A plant is damp for 3 nights from each watering of it, and at no other time.
pub spec fn History.is_damp_as_watered(
  self,
  actions: [Action],
  names: [PlantId],
  today: Int,
) -> Bool {
  every plant in @plot.plants {
    if plant.growth.is_damp() {
      any action in actions {
        may_water(action, plant.id, names) and action.day <= today < action.day + 3
      }
    } else {
      not any action in actions {
        surely_waters(action, plant.id, names) and action.day <= today < action.day + 3
      }
    }
  }
}

pub spec fn History.credits_water_fairly(self, actions: [Action], names: [PlantId]) -> Bool {
  every event in @events {
    every credit in event.credits {
      if credit.care is :watered(id, nights) {
        1 <= nights <= id.seed.species.nights_to_flower
          and nights <= nights_owed(actions, names, credit.gardener, id, event.day)
      }
    }
  }
}

// The first `done` actions are dated `from` or before, and the rest `to` or after.
spec fn is_quiet(actions: [Action], done: Int, from: Int, to: Int) -> Bool {
  every at, action in actions {
    if at < done { action.day <= from } else { action.day >= to }
  }
}

spec fn History.is_dry_within(self, nights: Int) -> Bool {
  every plant in @plot.plants {
    every gardener: Gardener { plant.growth.water_left(gardener) <= nights }
  }
}

proof fn owed_only_grows(
  actions: [Action],
  names: [PlantId],
  helper: Gardener,
  id: PlantId,
  from: Int,
  to: Int,
) {
  require from <= to
  decreases to - from

  claim nights_owed(actions, names, helper, id, from) <= nights_owed(actions, names, helper, id, to)

  if from < to { owed_only_grows(actions, names, helper, id, from, to - 1) }
}

proof fn night_is_fair(
  evening: History,
  morning: History,
  actions: [Action],
  names: [PlantId],
  done: Int,
  day: Day,
) {
  require day > 0, is_quiet(actions, done, day - 1, day)
  require every plant in evening.plot.plants { plant.id.day < day }
  require evening.counts_water(actions, names, done, day - 1),
    evening.credits_water_fairly(actions, names)
  require is_night(evening.plot, evening.events, morning.plot, morning.events, day)

  claim morning.counts_water(actions, names, done, day)
  claim morning.credits_water_fairly(actions, names)

  prove every at, plant in evening.plot.plants {
    every gardener: Gardener {
      plant.growth.nights_alone_by_morning(gardener)
          <= nights_owed(actions, names, gardener, plant.id, day)
        and is_water_counted(morning.plot.plants[at], gardener, actions, names, done, day)
    }
  }
}

// This is why the replay may skip the nights after the soil has dried.
proof fn dry_nights_are_fair(
  history: History,
  actions: [Action],
  names: [PlantId],
  done: Int,
  from: Int,
  to: Int,
) {
  require from <= to, history.is_dry_within(0), history.counts_water(actions, names, done, from)

  claim history.counts_water(actions, names, done, to)

  prove every plant in history.plot.plants {
    every gardener: Gardener { is_water_counted(plant, gardener, actions, names, done, to) }
  } by {
    owed_only_grows(actions, names, :child, plant.id, from, to)
    owed_only_grows(actions, names, :parent, plant.id, from, to)
  }
}

// The replay's claim can be proved without this, but only by a long search.
proof fn counted_water_is_damp(
  history: History,
  actions: [Action],
  names: [PlantId],
  done: Int,
  today: Int,
) {
  require history.counts_water(actions, names, done, today),
    is_quiet(actions, done, today, today + 1)

  claim history.is_damp_as_watered(actions, names, today)
}

// The same wild plants had come up by that day.
spec fn agree_until(names: [PlantId], others: [PlantId], day: Int) -> Bool {
  (every id in names {
    if id.origin is :wild(_) and id.day <= day { others.has(id) }
  })
    and every id in others {
      if id.origin is :wild(_) and id.day <= day { names.has(id) }
    }
}

proof fn same_plants_are_meant(names: [PlantId], more: [PlantId], today: Int) {
  require agree_until(names, more, today)

  claim every named: PlantId {
    every day: Day {
      every id: PlantId {
        if day <= today {
          is_meant(named, id, present_on(names, day)) == is_meant(named, id, present_on(more, day))
        }
      }
    }
  }
}

proof fn same_plants_are_watered(names: [PlantId], more: [PlantId], today: Int) {
  require agree_until(names, more, today)

  claim every action: Action {
    every id: PlantId {
      if action.day <= today { may_water(action, id, names) == may_water(action, id, more) }
    }
  }
}

proof fn same_nights_are_owed(
  actions: [Action],
  names: [PlantId],
  more: [PlantId],
  helper: Gardener,
  id: PlantId,
  day: Int,
) {
  require agree_until(names, more, day)
  decreases day

  claim nights_owed(actions, names, helper, id, day) == nights_owed(actions, more, helper, id, day)

  if day > id.day {
    same_plants_are_watered(names, more, day)
    same_nights_are_owed(actions, names, more, helper, id, day - 1)
  }
}

// Neither a planting nor a later birth changes which plant an action was for.
proof fn new_names_are_fair(
  history: History,
  actions: [Action],
  names: [PlantId],
  more: [PlantId],
  done: Int,
  today: Day,
) {
  require history.is_fair(actions, names, done, today), agree_until(names, more, today)
  require is_quiet(actions, done, today, today)

  claim history.is_fair(actions, more, done, today)

  prove every helper: Gardener {
    every id: PlantId {
      every day: Day {
        if day <= today {
          nights_owed(actions, names, helper, id, day)
            == nights_owed(actions, more, helper, id, day)
        }
      }
    }
  } by {
    if day <= today { same_nights_are_owed(actions, names, more, helper, id, day) }
  }

  same_plants_are_meant(names, more, today)
}

spec fn is_past_of(earlier: [Action], actions: [Action], today: Int) -> Bool {
  earlier.is_prefix_of(actions) and is_quiet(actions, earlier.size, today - 1, today)
}

// This is why a morning can be worked out from the earlier days' actions alone.
proof fn later_actions_are_fair(
  history: History,
  earlier: [Action],
  actions: [Action],
  names: [PlantId],
  today: Day,
) {
  require is_past_of(earlier, actions, today), history.is_fair(earlier, names, earlier.size, today)

  claim history.is_fair(actions, names, earlier.size, today)

  prove every helper: Gardener {
    every id: PlantId {
      every day: Day {
        if day <= today {
          nights_owed(earlier, names, helper, id, day)
            == nights_owed(actions, names, helper, id, day)
        }
      }
    }
  }
}
