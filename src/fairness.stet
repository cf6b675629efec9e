// Why a replay's events give only the credit that's due. This file is here only to be proved.

part of replay

// On the day that a wild plant came up, an event gave this gardener credit for that.
pub spec fn helped_up(events: [Event], gardener: Gardener, id: PlantId) -> Bool {
  events.any(event => is_birth(event, gardener, id))
}

// Each credit is for a plant that had a part in the event, and that this gardener really started.
pub spec fn History.credits_starts_fairly(self, today: Day) -> Bool {
  every event in @events {
    event.day <= today and every credit in event.credits {
      id = cared_for(credit.care)
      involves(event.happening, id) and id.day < event.day and match credit.care {
        :planted(_) => is_sower(credit.gardener, id) and @plot.holds(id)
        :brought_about(_) => helped_up(@events, credit.gardener, id)
        :watered(_, _) => true
      }
    }
  }
}

// What's known of each plant, for the events that are still to come.
spec fn History.has_fair_starts(self, today: Day) -> Bool {
  every plant in @plot.plants {
    plant.id.day <= today
      and (plant.id.day < today or plant.growth.stage == :seed)
      and every gardener in plant.started_by {
        if plant.id.origin == :wild {
          helped_up(@events, gardener, plant.id)
        } else {
          is_sower(gardener, plant.id)
        }
      }
  }
}
