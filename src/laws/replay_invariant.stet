// What holds all through a replay, and why each kind of step keeps it true. This file is here only
// to be proved.

part of replay

pub spec fn History.evidence(self, actions: [Action]) -> Evidence {
  Evidence { actions, names: @plot.names() }
}

// Just these actions have been applied, and the nights up to today's morning have passed.
pub spec fn History.is_replay_of(self, actions: [Action], today: Int) -> Bool {
  evidence = @evidence(actions)
  @applied == actions
    and actions.all(action => action.day <= today)
    and @has_plantings_of(evidence)
    and (@plot.pots_only_when_full() or evidence.was_any_potted(today))
    and @has_fair_starts(today)
    and @counts_water(evidence, today)
    and @gives_fair_credit(evidence, today)
}

// It has every planting, and any other plant is wild.
spec fn History.has_plantings_of(self, evidence: Evidence) -> Bool {
  (every plant in @plot.plants { plant.id.origin is :wild(_) or evidence.was_sown(plant.id) })
    and every action in evidence.actions {
      if action.deed is :plant(bed, seed) { @plot.holds(action.sown(bed, seed)) }
    }
}

spec fn History.is_ready_for(self, action: Action) -> Bool {
  @is_replay_of(@applied, action.day)
    and every earlier in @applied { comes_before(earlier, action) }
}

proof fn action_keeps_invariant(before: History, after: History, action: Action) {
  require before.is_ready_for(action), is_action(before, after, action)

  claim after.is_replay_of(before.applied + [action], action.day)

  (earlier, evidence) = (before.evidence(before.applied), after.evidence(after.applied))
  credit_stays_fair(before, earlier, evidence, action.day)
  action_counts_water(before, after, action)
  prove after.has_plantings_of(evidence)
  prove after.has_fair_starts(action.day)
  prove after.credits_starts_fairly(action.day)
  prove after.credits_water_fairly(evidence)
  all_are_present(before, action.day)
  same_plants_are_meant(earlier, evidence, action.day)
  prove evidence.actions.has(action)
}

proof fn night_keeps_invariant(evening: History, morning: History, day: Day) {
  require evening.is_replay_of(morning.applied, day - 1)
  require is_night(evening.plot, evening.events, morning.plot, morning.events, day)
  require if evening.plot.pots_only_when_full() { morning.plot.pots_only_when_full() }

  claim morning.is_replay_of(morning.applied, day)

  (earlier, evidence) = (evening.evidence(morning.applied), morning.evidence(morning.applied))
  credit_stays_fair(evening, earlier, evidence, day - 1)
  prove evening.counts_water(evidence, day - 1) by { past_is_settled(earlier, evidence, day - 1) }
  night_counts_water(evening, morning, evidence, day)
}

// This is why the replay may skip the nights after the soil has dried.
proof fn dry_nights_keep_invariant(history: History, from: Int, to: Int) {
  require from <= to, history.is_dry_within(0), history.is_replay_of(history.applied, from)

  claim history.is_replay_of(history.applied, to)

  dry_nights_count_water(history, history.evidence(history.applied), from, to)
}

// This is why the replay may stop at the first action that's dated after today.
proof fn later_actions_can_wait(history: History, actions: [Action], done: Int, today: Int) {
  require 0 <= done <= actions.size, history.is_replay_of(actions[..done], today)
  require every at in done..actions.size { actions[at].day > today }

  claim history.gives_fair_credit(history.evidence(actions), today)
  claim history.is_damp_as_watered(history.evidence(actions), today)

  credit_stays_fair(history, history.evidence(actions[..done]), history.evidence(actions), today)
}
