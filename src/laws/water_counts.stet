// Why each plant's counters of water agree with the waterings, which both its dampness and the
// diary's thanks rest on. This file is here only to be proved.

part of replay

// The plant's counters agree with the actions, of which the first `done` have been replayed.
spec fn is_water_counted(
  plant: Occupant,
  gardener: Gardener,
  evidence: Evidence,
  done: Int,
  today: Int,
) -> Bool {
  left = plant.growth.water_left(gardener)
  plant.growth.nights_alone(gardener) <= evidence.nights_owed(gardener, plant.id, today)
    and (left == 0 or any action in evidence.actions {
      action.gardener == gardener
        and evidence.may_water(action, plant.id)
        and action.day <= today
        and today + left <= action.day + 3
    })
    and every at, action in evidence.actions {
      if at < done and action.gardener == gardener and evidence.surely_waters(action, plant.id) {
        today + left >= action.day + 3
      }
    }
}

spec fn History.counts_water(self, evidence: Evidence, done: Int, today: Int) -> Bool {
  every plant in @plot.plants {
    every gardener: Gardener { is_water_counted(plant, gardener, evidence, done, today) }
  }
}

// A plant is damp for 3 nights from each watering of it, and at no other time.
pub spec fn History.is_damp_as_watered(self, evidence: Evidence, today: Int) -> Bool {
  every plant in @plot.plants {
    if plant.growth.is_damp() {
      any action in evidence.actions {
        evidence.may_water(action, plant.id) and action.day <= today < action.day + 3
      }
    } else {
      not any action in evidence.actions {
        evidence.surely_waters(action, plant.id) and action.day <= today < action.day + 3
      }
    }
  }
}

spec fn History.is_dry_within(self, nights: Int) -> Bool {
  every plant in @plot.plants {
    every gardener: Gardener { plant.growth.water_left(gardener) <= nights }
  }
}

proof fn owed_only_grows(evidence: Evidence, helper: Gardener, id: PlantId, from: Int, to: Int) {
  require from <= to
  decreases to - from

  claim evidence.nights_owed(helper, id, from) <= evidence.nights_owed(helper, id, to)

  if from < to { owed_only_grows(evidence, helper, id, from, to - 1) }
}

proof fn night_is_fair(
  evening: History,
  morning: History,
  evidence: Evidence,
  done: Int,
  day: Day,
) {
  require day > 0, is_quiet(evidence.actions, done, day - 1, day)
  require every plant in evening.plot.plants { plant.id.day < day }
  require evening.counts_water(evidence, done, day - 1), evening.credits_water_fairly(evidence)
  require is_night(evening.plot, evening.events, morning.plot, morning.events, day)

  claim morning.counts_water(evidence, done, day)
  claim morning.credits_water_fairly(evidence)

  prove every at, plant in evening.plot.plants {
    every gardener: Gardener {
      plant.growth.nights_alone_by_morning(gardener)
          <= evidence.nights_owed(gardener, plant.id, day)
        and is_water_counted(morning.plot.plants[at], gardener, evidence, done, day)
    }
  }
}

// This is why the replay may skip the nights after the soil has dried.
proof fn dry_nights_are_fair(history: History, evidence: Evidence, done: Int, from: Int, to: Int) {
  require from <= to, history.is_dry_within(0), history.counts_water(evidence, done, from)

  claim history.counts_water(evidence, done, to)

  prove every plant in history.plot.plants {
    every gardener: Gardener { is_water_counted(plant, gardener, evidence, done, to) }
  } by {
    owed_only_grows(evidence, :child, plant.id, from, to)
    owed_only_grows(evidence, :parent, plant.id, from, to)
  }
}

// The replay's claim can be proved without this, but only by a long search.
proof fn counted_water_is_damp(history: History, evidence: Evidence, done: Int, today: Int) {
  require history.counts_water(evidence, done, today),
    is_quiet(evidence.actions, done, today, today + 1)

  claim history.is_damp_as_watered(evidence, today)
}
