// What the garden does by itself, between one day's actions and the next's.

import ./action { Day, Gardener, PlantId }
import ./bed { Bed }
import ./diary { Credit, Event }
import ./growth { Growth }
import ./plot { Occupant, Plot }
import ./thanks { cared_for, gave_rise_to, involves }

// Passes the night that ends on the morning of `day`, and adds what happened to `events`.
pub fn pass_night(edit plot: Plot, edit events: List<Event>, day: Day) {
  claim plot.follows(old plot)

  claim is_night(old plot, old events, plot, events, day)

  for (plant, ripening) in plot.grow() {
    invariant is_night(old plot, old events, plot, events, day)

    credits = plant.credits(ripening.nights)
    if ripening.has_opened {
      events.push(Event { day, happening: :opened(plant.id), credits })
    }

    offspring = if plant.id.seed.species == :vine {
      spread(edit plot, day, plant, credits)
    } else {
      cross(edit plot, day, plant)
    }

    if offspring is some(event) { events.push(event) }
  }
}

pub spec fn is_birth(event: Event, gardener: Gardener, id: PlantId) -> Bool {
  event.day == id.day
    and gave_rise_to(event.happening, id)
    and event.credits.any(credit => credit.gardener == gardener)
}

// All of an event's credits are for plants that had a part in it, and were there the day before.
pub spec fn stems_from(event: Event, evening: Plot) -> Bool {
  every credit in event.credits {
    involves(event.happening, cared_for(credit.care))
      and evening.plants.any(plant => plant.accounts_for(credit))
  }
}

// What a night may do to the plants and the events.
pub spec fn is_night(
  evening: Plot,
  earlier: [Event],
  morning: Plot,
  events: [Event],
  day: Day,
) -> Bool {
  morning.plants.size >= evening.plants.size
    and events.size >= earlier.size
    and (every at, plant in morning.plants {
      if at < evening.plants.size {
        plant.id == evening.plants[at].id and plant.started_by == evening.plants[at].started_by
      } else {
        plant.id.origin == :wild
          and plant.id.day == day
          and plant.growth == Growth.new()
          and every gardener in plant.started_by {
            events.any(event => is_birth(event, gardener, plant.id))
          }
      }
    })
    and every at, event in events {
      if at < earlier.size {
        event == earlier[at]
      } else {
        event.day == day and stems_from(event, evening)
      }
    }
}

fn spread(edit plot: Plot, day: Day, vine: Occupant, credits: [Credit]) -> Event? {
  :bed(bed) = vine.place else return none
  if not plot.free_beds().any(free => free.touches(bed)) { return none }

  runner = plot.add_wild(day, bed, vine.id.seed, credits)
  Event { day, happening: :spread(vine.id, runner), credits }
}

fn cross(edit plot: Plot, day: Day, mother: Occupant) -> Event? {
  :bed(bed) = mother.place else return none

  // A neighbor of another color is preferred, since that can make something new.
  partners = plot.plants.filter(plant => can_pollinate(plant, bed))
  partner = try partners.min_by(plant => plant.id.seed.color == mother.id.seed.color)
  seed = mother.id.seed.crossed_with(partner.id.seed)

  // Only a new kind earns a pot, or every flower in a full garden would add one.
  if plot.free_beds().is_empty() and plot.plants.any(plant => plant.id.seed == seed) { return none }

  credits = mother.flower_credits() + partner.flower_credits()
  seedling = plot.add_wild(day, bed, seed, credits)
  Event { day, happening: :crossed(mother.id, partner.id, seedling), credits }
}

fn can_pollinate(plant: Occupant, target: Bed) -> Bool {
  is_open_flower = plant.growth.stage == :open and plant.id.seed.species != :vine
  is_open_flower and plant.place is :bed(bed) and bed.touches(target)
}
