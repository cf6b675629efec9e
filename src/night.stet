// What the garden does by itself, between one day's actions and the next's.

import ./action { Day, Gardener, PlantId }
import ./bed { Bed }
import ./credits { accounts_for, flower_credits, is_earned, is_for_flower, offspring_credits }
import ./diary { Credit, Event }
import ./growth { Growth, Ripening, Waterer }
import ./occupant { Occupant }
import ./places { free_beds, is_full }
import ./plot { Plot }
import ./spec/happenings { cared_for, gave_rise_to, has_offspring, has_true_lineage, involves }
import ./spec/identity { descends_from }

part laws/night_steps

// Passes the night that ends on the morning of `day`, and adds what happened to `events`.
pub fn pass_night(edit plot: Plot, edit events: List<Event>, day: Day) {
  proved require plot.plants.all(plant => plant.id.day < day)

  claim plot.follows(old plot)
  claim if (old plot).pots_only_when_full() { plot.pots_only_when_full() }
  claim is_night(old plot, old events, plot, events, day)

  ripe = plot.grow()
  spec grown = plot
  for done, (plant, ripening) in ripe {
    invariant every at in done..ripe.size { plot.can_bear(ripe[at].0.id, day) }
    invariant every at, each_plant in grown.plants { plot.plants.get(at) == each_plant }
    invariant is_night(old plot, old events, plot, events, day)
    invariant if (old plot).pots_only_when_full() { plot.pots_only_when_full() }

    ripen(edit plot, edit events, day, plant, ripening)
  }
}

// Records that a plant has opened, if it has, and lets it spread or cross.
fn ripen(edit plot: Plot, edit events: List<Event>, day: Day, plant: Occupant, ripening: Ripening) {
  proved require plot.plants.has(plant) and plot.can_bear(plant.id, day)

  claim is_ripening(old plot, old events, plot, events, plant, ripening.nights, day)

  if ripening.has_opened {
    credits = flower_credits(plant, ripening.nights)
    events.push(Event { day, happening: :opened(plant.id), credits })
  }

  offspring = if plant.id.seed.species == :vine {
    spread(edit plot, day, plant, ripening.nights)
  } else {
    cross(edit plot, day, plant)
  }

  if offspring is some(event) { events.push(event) }
}

// A vine goes on growing while it's open, so its runner's `nights` needn't be its flower's.
fn spread(edit plot: Plot, day: Day, vine: Occupant, nights: [Waterer]) -> Event? {
  proved require plot.can_bear(vine.id, day)

  claim is_offspring(old plot, plot, result, day)
  claim if result is some(event) {
    descends_from(plot.plants[plot.plants.size - 1].id, vine.id)
      and involves(event.happening, vine.id)
      and event.credits == offspring_credits(vine, nights)
  }

  :bed(bed) = vine.place else return none
  if not free_beds(plot.plants).any(free => free.touches(bed)) { return none }

  credits = offspring_credits(vine, nights)
  runner = plot.add_wild(day, vine.id, bed, vine.id.seed, credits)
  Event { day, happening: :spread(vine.id, runner), credits }
}

fn cross(edit plot: Plot, day: Day, mother: Occupant) -> Event? {
  proved require plot.plants.has(mother) and plot.can_bear(mother.id, day)

  claim is_offspring(old plot, plot, result, day)
  claim if result is some(event) {
    descends_from(plot.plants[plot.plants.size - 1].id, mother.id)
      and every credit in event.credits {
        involves(event.happening, cared_for(credit.care)) and any plant in old plot.plants {
          (plant == mother or plant.growth.stage == :open) and is_for_flower(credit, plant)
        }
      }
  }

  :bed(bed) = mother.place else return none

  // A neighbor of another color is preferred, since that can make something new.
  partners = plot.plants.filter(plant => can_pollinate(plant, bed))
  partner = try partners.min_by(plant => plant.id.seed.color == mother.id.seed.color)
  seed = mother.id.seed.crossed_with(partner.id.seed)

  // Only a new kind earns a pot, or every flower in a full garden would add one.
  if free_beds(plot.plants).is_empty() and plot.plants.any(plant => plant.id.seed == seed) {
    return none
  }

  credits = offspring_credits(mother, mother.growth.flower_nights)
    + offspring_credits(partner, partner.growth.flower_nights)
  seedling = plot.add_wild(day, mother.id, bed, seed, credits)
  Event { day, happening: :crossed(mother.id, partner.id, seedling), credits }
}

fn can_pollinate(plant: Occupant, target: Bed) -> Bool {
  is_open_flower = plant.growth.stage == :open and plant.id.seed.species != :vine
  is_open_flower and plant.place is :bed(bed) and bed.touches(target)
}
