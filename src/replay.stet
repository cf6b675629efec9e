// Works out the garden's history from its actions, always from the beginning.

import ./action { Action, Day, Gardener, PlantId, before_day, comes_before }
import ./credits { flower_credits, is_for_flower }
import ./diary { Event }
import ./growth { Growth, damp_nights }
import ./night { is_birth, is_night, pass_night }
import ./occupant { Occupant }
import ./plot { Plot }
import ./spec/evidence { Evidence, sows }
import ./spec/happenings { cared_for, has_offspring, has_true_lineage, involves }
import ./spec/identity { is_meant, is_sower }

part laws/replay_invariant
part laws/action_steps
part laws/fair_credit
part laws/water_counts
part laws/settled_past

pub data History {
  plot: Plot,
  events: List<Event>,
  applied: ProofOnly<List<Action>> = proof_only([]),  // The actions so far.
}

// The garden after today's actions. Those that are dated later wait for their day.
pub fn replay(actions: [Action], today: Day) -> History {
  proved require actions.strictly_sorted(comes_before)

  spec evidence = result.evidence(actions)

  claim every plant in result.plot.plants {
    plant.id.origin is :wild(_) or (plant.id.day <= today and evidence.was_sown(plant.id))
  }

  claim every action in actions {
    if action.day <= today and action.deed is :plant(bed, seed) {
      result.plot.holds(action.sown(bed, seed))
    }
  }

  claim result.gives_fair_credit(evidence, today) and result.is_damp_as_watered(evidence, today)
  claim every plant in result.plot.plants { plant.id.day <= today }
  claim result.plot.pots_only_when_full() or evidence.was_any_potted(today)

  // Wild plants come up only at night.
  claim result.plot.has_wild_of(morning_of(before_day(actions, today), today).plot)

  earlier = before_day(actions, today)
  var history = morning_of(earlier, today)
  spec morning = history.plot
  var done = earlier.size
  while done < actions.size and actions[done].day == today {
    invariant history.is_replay_of(actions[..done], today) and history.plot.has_wild_of(morning)

    history.apply(actions[done])
    done += 1
  }

  proof later_actions_can_wait(history, actions, done, today)
  history
}

// The garden before any of today's actions.
pub fn morning_of(earlier: [Action], today: Day) -> History {
  proved require earlier.strictly_sorted(comes_before) and earlier.all(action => action.day < today)

  claim result.is_replay_of(earlier, today)

  var history = History { plot: Plot.new(), events: [] }, day: Day = 0
  for done, action in earlier {
    invariant history.is_replay_of(earlier[..done], day)
    invariant day == if done == 0 { 0 } else { earlier[done - 1].day }

    history.pass_nights(day, action.day)
    day = action.day
    history.apply(action)
  }

  history.pass_nights(day, today)
  history
}

fn History.apply(edit self, action: Action) {
  proved require @is_ready_for(action)

  // Nothing that a gardener does moves a plant while it's the other person's.
  claim @plot.respects(old @plot, action.gardener)

  claim is_action(old self, self, action) and @plot.has_wild_of(old @plot)
  claim @is_replay_of(old @applied + [action], action.day)

  match action.deed {
    :plant(bed, seed) => @plot.sow(action.gardener, action.sown(bed, seed))
    :water(id) => @plot.water(action.gardener, id)
    :water_row(ids) => @plot.water_each(action.gardener, ids)
    :move(id, to) => @plot.move(action.gardener, id, to)
    :pick(id) => if @plot.pick(id) is some(plant) { @events.push(pick_event(action, plant)) }
  }

  @applied = proof_only(@applied + [action])
  proof action_keeps_invariant(old self, self, action)
}

fn pick_event(action: Action, plant: Occupant) -> Event {
  proved require plant.growth.suits(plant.id.seed.species)

  claim every credit in result.credits {
    is_for_flower(credit, plant) and credit.care is not :moved(_)
  }

  credits = flower_credits(plant, plant.growth.flower_nights)
  Event { day: action.day, happening: :picked(action.gardener, plant.id), credits }
}

// Nothing changes once all of the soil is dry, so a long silence or a wrong clock costs no time.
fn History.pass_nights(edit self, from: Day, to: Day) {
  proved require from <= to and @is_replay_of(@applied, from)

  claim @plot.follows(old @plot) and @is_replay_of(old @applied, to)
  claim if (old @plot).pots_only_when_full() { @plot.pots_only_when_full() }

  for evening in Int(from)..min(Int(to), Int(from) + damp_nights) {
    // Each night uses up a night of water, so all of the soil is dry after the last.
    invariant @is_dry_within(from + damp_nights - evening) and @is_replay_of(old @applied, evening)

    @wake_on(Day(evening + 1))
  }

  proof if to > from + damp_nights { dry_nights_keep_invariant(self, from + damp_nights, to) }
}

fn History.wake_on(edit self, day: Day) {
  proved require @is_replay_of(@applied, day - 1)

  claim is_night(old @plot, old @events, @plot, @events, day)
  claim @is_replay_of(old @applied, day) by { night_keeps_invariant(old self, self, day) }

  pass_night(edit @plot, edit @events, day)
}
