// Why each plant's counters of water agree with the waterings, which both its dampness and the
// diary's thanks rest on. This file is here only to be proved.

part of replay

// The plant's counters agree with the actions.
spec fn is_water_counted(
  plant: Occupant,
  gardener: Gardener,
  evidence: Evidence,
  today: Int,
) -> Bool {
  left = plant.growth.water_left(gardener)
  plant.growth.nights_alone(gardener) <= evidence.nights_owed(gardener, plant.id, today)
    and (left == 0 or any action in evidence.actions {
      action.gardener == gardener
        and evidence.may_water(action, plant.id)
        and action.day <= today
        and today + left <= action.day + 3
    })
    and every action in evidence.actions {
      if action.gardener == gardener and evidence.surely_waters(action, plant.id) {
        today + left >= action.day + 3
      }
    }
}

spec fn History.counts_water(self, evidence: Evidence, today: Int) -> Bool {
  every plant in @plot.plants {
    every gardener: Gardener { is_water_counted(plant, gardener, evidence, today) }
  }
}

// A plant is damp for 3 nights from each watering of it, and at no other time.
pub spec fn History.is_damp_as_watered(self, evidence: Evidence, today: Int) -> Bool {
  every plant in @plot.plants {
    if plant.growth.is_damp() {
      any action in evidence.actions {
        evidence.may_water(action, plant.id) and action.day <= today < action.day + 3
      }
    } else {
      not any action in evidence.actions {
        evidence.surely_waters(action, plant.id) and action.day <= today < action.day + 3
      }
    }
  }
}

spec fn History.is_dry_within(self, nights: Int) -> Bool {
  every plant in @plot.plants {
    every gardener: Gardener { plant.growth.water_left(gardener) <= nights }
  }
}

proof fn owed_only_grows(evidence: Evidence, helper: Gardener, id: PlantId, from: Int, to: Int) {
  require from <= to
  decreases to - from

  claim evidence.nights_owed(helper, id, from) <= evidence.nights_owed(helper, id, to)

  if from < to { owed_only_grows(evidence, helper, id, from, to - 1) }
}

proof fn action_counts_water(before: History, after: History, action: Action) {
  require before.is_ready_for(action), is_action(before, after, action)

  claim after.counts_water(after.evidence(after.applied), action.day)

  past_is_settled(before.evidence(before.applied), after.evidence(after.applied), action.day)
  all_are_present(before, action.day)
}

proof fn night_counts_water(evening: History, morning: History, evidence: Evidence, day: Day) {
  require every action in evidence.actions { action.day < day }
  require every plant in evening.plot.plants { plant.id.day < day }
  require evening.counts_water(evidence, day - 1), evening.credits_water_fairly(evidence)
  require is_night(evening.plot, evening.events, morning.plot, morning.events, day)

  claim morning.counts_water(evidence, day)
  claim morning.credits_water_fairly(evidence)

  prove every at, plant in evening.plot.plants {
    every gardener: Gardener {
      plant.growth.nights_alone_by_morning(gardener)
          <= evidence.nights_owed(gardener, plant.id, day)
        and is_water_counted(morning.plot.plants[at], gardener, evidence, day)
    }
  }
}

proof fn dry_nights_count_water(history: History, evidence: Evidence, from: Int, to: Int) {
  require from <= to, history.is_dry_within(0), history.counts_water(evidence, from)

  claim history.counts_water(evidence, to)

  prove every plant in history.plot.plants {
    every gardener: Gardener { is_water_counted(plant, gardener, evidence, to) }
  } by {
    owed_only_grows(evidence, :child, plant.id, from, to)
    owed_only_grows(evidence, :parent, plant.id, from, to)
  }
}
