// Works out the garden's history from its actions, always from the beginning.

import ./action { Action, Day, Gardener, PlantId, before_day, comes_before }
import ./credits { flower_credits }
import ./diary { Event, Happening }
import ./growth { damp_nights }
import ./night { is_birth, is_night, pass_night }
import ./occupant { Occupant }
import ./plot { Plot }
import ./spec/evidence { Evidence }
import ./spec/happenings { cared_for, has_offspring, has_true_lineage, involves }
import ./spec/identity { is_meant, is_sower }

part laws/replay_invariant, laws/fair_credit, laws/water_counts, laws/settled_past

pub data History { plot: Plot, events: List<Event> }

// The garden after today's actions. Those that are dated later wait for their day.
pub fn replay(actions: [Action], today: Day) -> History {
  proved require actions.strictly_sorted(comes_before)

  spec evidence = result.evidence(actions)

  claim every plant in result.plot.plants {
    plant.id.origin is :wild(_) or (plant.id.day <= today and evidence.was_sown(plant.id))
  }

  claim every action in actions {
    if action.day <= today and action.deed is :plant(bed, seed) {
      result.plot.holds(action.sown(bed, seed))
    }
  }

  claim result.credits_starts_fairly(today) and result.credits_water_fairly(evidence)
  claim result.names_plants_truly(evidence) and result.credits_moves_fairly(evidence, today)
  claim result.is_damp_as_watered(evidence, today)
  claim every plant in result.plot.plants { plant.id.day <= today }
  claim result.plot.pots_only_when_full() or evidence.was_any_potted(today)

  // Wild plants come up only at night.
  claim result.plot.has_wild_of(morning_of(before_day(actions, today), today).plot)

  earlier = before_day(actions, today)
  var history = morning_of(earlier, today)
  proof stays_fair(
    history,
    history.evidence(earlier),
    history.evidence(actions),
    earlier.size,
    today,
  )
  spec morning = history.plot
  var done = earlier.size
  while done < actions.size and actions[done].day == today {
    invariant earlier.size <= done <= actions.size and is_quiet(actions, done, today, today)
    invariant history.is_replay_of(actions, done, today)
    invariant history.plot.has_wild_of(morning)

    history.apply(actions[done], proof_only(actions), proof_only(done))
    done += 1
  }

  proof counted_water_is_damp(history, history.evidence(actions), done, today)
  history
}

// The garden before any of today's actions.
pub fn morning_of(earlier: [Action], today: Day) -> History {
  proved require earlier.strictly_sorted(comes_before) and earlier.all(action => action.day < today)

  claim result.is_replay_of(earlier, earlier.size, today)

  var history = History { plot: Plot.new(), events: [] }, day: Day = 0
  for done, action in earlier {
    invariant history.is_replay_of(earlier, done, day)
    invariant day <= today and is_quiet(earlier, done, day, day)

    history.pass_nights(day, action.day, proof_only(earlier), proof_only(done))
    day = action.day
    history.apply(action, proof_only(earlier), proof_only(done))
  }

  history.pass_nights(day, today, proof_only(earlier), proof_only(earlier.size))
  history
}

// Here and below, only the proofs in fairness.stet use `actions` and `done`.
fn History.apply(edit self, action: Action, actions: ProofOnly<[Action]>, done: ProofOnly<Int>) {
  proved require actions.strictly_sorted(comes_before) and actions.get(done) == action
  proved require if action.deed is :plant(bed, seed) { not @plot.holds(action.sown(bed, seed)) }
  proved require @is_fair(@evidence(actions), done, action.day)

  // Nothing that a gardener does moves a plant while it's the other person's.
  claim @plot.respects(old @plot, action.gardener)

  claim if (old @plot).pots_only_when_full() and action.deed is not :move(_, :pot) {
    @plot.pots_only_when_full()
  }

  claim @is_fair(@evidence(actions), done + 1, action.day)
  claim every plant in old @plot.plants { @plot.holds(plant.id) }
  claim every plant in @plot.plants {
    (old @plot).holds(plant.id)
      or (action.deed is :plant(bed, seed) and plant.id == action.sown(bed, seed))
  }

  spec evidence = @evidence(actions)
  prove every named: PlantId {
    every id: PlantId {
      is_meant(named, id, @plot.names()) == is_meant(named, id, evidence.present_on(action.day))
    }
  }

  match action.deed {
    :plant(bed, seed) => @plot.sow(action.gardener, action.sown(bed, seed))
    :water(id) => @plot.water(action.gardener, id)
    :water_row(ids) => @plot.water_each(action.gardener, ids)
    :move(id, to) => @plot.move(action.gardener, id, to)
    :pick(id) => if @plot.pick(id) is some(plant) {
      happening: Happening = :picked(action.gardener, plant.id)
      credits = flower_credits(plant, plant.growth.flower_nights)
      @events.push(Event { day: action.day, happening, credits })
    }
  }

  prove @has_fair_starts(action.day)
  prove @credits_starts_fairly(action.day)
  prove @counts_water(evidence, done + 1, action.day)
  prove @credits_water_fairly(evidence)
  prove @credits_moves_fairly(evidence, action.day)
  proof stays_fair(self, evidence, @evidence(actions), done + 1, action.day)
}

// Nothing changes once all of the soil is dry, so a long silence or a wrong clock costs no time.
fn History.pass_nights(
  edit self,
  from: Day,
  to: Day,
  actions: ProofOnly<[Action]>,
  done: ProofOnly<Int>,
) {
  proved require from <= to
    and done <= actions.size
    and is_quiet(actions, done, from, to)
    and @is_fair(@evidence(actions), done, from)

  claim @plot.follows(old @plot) and @is_fair(@evidence(actions), done, to)
  claim if (old @plot).pots_only_when_full() { @plot.pots_only_when_full() }

  for evening in Int(from)..min(Int(to), Int(from) + damp_nights) {
    invariant @is_fair(@evidence(actions), done, Day(evening))
    invariant @is_dry_within(from + damp_nights - evening)

    spec before = self
    pass_night(edit @plot, edit @events, Day(evening + 1))
    proof stays_fair(before, before.evidence(actions), @evidence(actions), done, Day(evening))
    proof night_is_fair(before, self, @evidence(actions), done, Day(evening + 1))
  }

  proof if to > from + damp_nights {
    dry_nights_are_fair(self, @evidence(actions), done, from + damp_nights, to)
  }
}
