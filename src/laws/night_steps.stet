// What a night may do, as the proofs about the diary need it. This file is here only to be proved.

part of night

pub spec fn is_birth(event: Event, gardener: Gardener, id: PlantId) -> Bool {
  event.day == id.day
    and gave_rise_to(event.happening, id)
    and event.credits.any(credit => credit.gardener == gardener)
}

// All of an event's credits are for plants that had a part in it, and were there the day before.
spec fn stems_from(event: Event, evening: Plot) -> Bool {
  every credit in event.credits {
    has_part_in(event, credit)
      and evening.plants.any(
        plant => accounts_for(plant, credit) and is_owed_by_morning(plant, credit)
      )
  }
}

// A move has a part only in a runner or a cross.
spec fn has_part_in(event: Event, credit: Credit) -> Bool {
  involves(event.happening, cared_for(credit.care))
    and (credit.care is not :moved(_) or has_offspring(event.happening))
}

spec fn is_owed_by_morning(plant: Occupant, credit: Credit) -> Bool {
  :watered(_, nights) = credit.care else return true
  1 <= nights <= plant.id.seed.species.nights_to_flower
    and nights <= plant.growth.nights_alone_by_morning(credit.gardener)
}

spec fn is_overnight(event: Event, day: Day) -> Bool {
  event.day == day and event.happening is not :picked(_, _) and has_true_lineage(event.happening)
}

// What a night may do to the plants and the events.
pub spec fn is_night(
  evening: Plot,
  earlier: [Event],
  morning: Plot,
  events: [Event],
  day: Day,
) -> Bool {
  morning.plants.size >= evening.plants.size
    and events.size >= earlier.size
    and (every at, plant in morning.plants {
      if at < evening.plants.size {
        plant.id == evening.plants[at].id
          and plant.place == evening.plants[at].place
          and plant.placed_by == evening.plants[at].placed_by
          and plant.started_by == evening.plants[at].started_by
          and plant.growth.is_night_after(evening.plants[at].growth)
      } else {
        is_newborn(plant, day) and every gardener in plant.started_by {
          events.any(event => is_birth(event, gardener, plant.id))
        }
      }
    })
    and every at, event in events {
      if at < earlier.size {
        event == earlier[at]
      } else {
        is_overnight(event, day) and stems_from(event, evening)
      }
    }
}

// What one ripe plant may add to the plants and the events, after growing on those `nights`.
spec fn is_ripening(
  before: Plot,
  earlier: [Event],
  after: Plot,
  events: [Event],
  ripe: Occupant,
  nights: [Waterer],
  day: Day,
) -> Bool {
  after.plants.size >= before.plants.size
    and events.size >= earlier.size
    and (every at, plant in after.plants {
      if at < before.plants.size {
        plant == before.plants[at]
      } else {
        is_newborn(plant, day)
          and descends_from(plant.id, ripe.id)
          and (plant.place is :bed(_) or is_full(before.plants))
          and every gardener in plant.started_by {
            events.any(event => is_birth(event, gardener, plant.id))
          }
      }
    })
    and every at, event in events {
      if at < earlier.size {
        event == earlier[at]
      } else {
        is_overnight(event, day) and credits_ripening(event, before, ripe, nights)
      }
    }
}

// Each credit is for the ripe plant's growth, or for the flower of one that crossed.
spec fn credits_ripening(event: Event, plot: Plot, ripe: Occupant, nights: [Waterer]) -> Bool {
  every credit in event.credits {
    has_part_in(event, credit)
      and (is_earned(credit, ripe, nights) or any plant in plot.plants {
        (plant == ripe or plant.growth.stage == :open) and is_for_flower(credit, plant)
      })
  }
}

// Nothing came up, or else one plant did, and its event credits everyone who started it.
spec fn is_offspring(before: Plot, after: Plot, birth: Event?, day: Day) -> Bool {
  event = birth else return identical(after, before)
  if after.plants.size != before.plants.size + 1 { return false }
  young = after.plants[before.plants.size]
  is_overnight(event, day)
    and has_offspring(event.happening)
    and is_newborn(young, day)
    and (young.place is :bed(_) or is_full(before.plants))
    and (every gardener in young.started_by { is_birth(event, gardener, young.id) })
    and every at, plant in before.plants { after.plants[at] == plant }
}

spec fn is_newborn(plant: Occupant, day: Day) -> Bool {
  plant.id.origin is :wild(_)
    and plant.id.day == day
    and plant.growth == Growth.new()
    and plant.placed_by is none
}
