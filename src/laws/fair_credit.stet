// What it takes for an event's credits to be due. This file is here only to be proved.

part of replay

// The diary's claims come from this.
pub spec fn History.gives_fair_credit(self, evidence: Evidence, today: Int) -> Bool {
  @credits_starts_fairly(today)
    and @credits_water_fairly(evidence)
    and @credits_moves_fairly(evidence, today)
    and @names_plants_truly(evidence)
}

// On the day that a wild plant came up, an event gave this gardener credit for that.
pub spec fn helped_up(events: [Event], gardener: Gardener, id: PlantId) -> Bool {
  events.any(event => is_birth(event, gardener, id))
}

// What's known of each plant, for the events that are still to come.
spec fn History.has_fair_starts(self, today: Int) -> Bool {
  every plant in @plot.plants {
    plant.id.day <= today
      and (plant.id.day < today or plant.growth.stage == :seed)
      and every gardener in plant.started_by {
        if plant.id.origin is :wild(_) {
          helped_up(@events, gardener, plant.id)
        } else {
          is_sower(gardener, plant.id)
        }
      }
  }
}

// Each credit is for a plant that had a part in the event, and that this gardener really started.
spec fn History.credits_starts_fairly(self, today: Int) -> Bool {
  every event in @events {
    event.day <= today and every credit in event.credits {
      id = cared_for(credit.care)
      involves(event.happening, id) and id.day < event.day and match credit.care {
        :planted(_) => is_sower(credit.gardener, id) and @plot.holds(id)
        :brought_about(_) => helped_up(@events, credit.gardener, id)
        :watered(_, _) | :moved(_) => true
      }
    }
  }
}

spec fn History.credits_water_fairly(self, evidence: Evidence) -> Bool {
  every event in @events {
    every credit in event.credits {
      if credit.care is :watered(id, nights) {
        1 <= nights <= id.seed.species.nights_to_flower
          and nights <= evidence.nights_owed(credit.gardener, id, event.day)
      }
    }
  }
}

// Whoever counts as having placed a plant, now or in an event, had really moved it by then.
spec fn History.credits_moves_fairly(self, evidence: Evidence, today: Int) -> Bool {
  (every plant in @plot.plants {
    if plant.placed_by is some(mover) { evidence.was_moved(mover, plant.id, today) }
  })
    and every event in @events {
      every credit in event.credits {
        if credit.care is :moved(id) {
          has_offspring(event.happening) and evidence.was_moved(credit.gardener, id, event.day - 1)
        }
      }
    }
}

// Each pick is of the plant that its picker chose, and each newborn is named after its mother.
spec fn History.names_plants_truly(self, evidence: Evidence) -> Bool {
  every event in @events {
    if event.happening is :picked(picker, id) {
      evidence.was_picked(picker, id, event.day)
    } else {
      has_true_lineage(event.happening)
    }
  }
}

proof fn credit_stays_fair(history: History, earlier: Evidence, later: Evidence, today: Int) {
  require history.gives_fair_credit(earlier, today), continues(later, earlier, today)

  claim history.gives_fair_credit(later, today)

  past_is_settled(earlier, later, today)
}
