// What holds all through a replay. This file is here only to be proved.

part of replay

pub spec fn History.evidence(self, actions: [Action]) -> Evidence {
  Evidence { actions, names: @plot.names() }
}

// It holds once the first `done` actions have been applied.
pub spec fn History.is_replay_of(self, actions: [Action], done: Int, today: Day) -> Bool {
  0 <= done <= actions.size
    and (every plant in @plot.plants {
      plant.id.origin is :wild(_) or @evidence(actions[..done]).was_sown(plant.id)
    })
    and (every action in actions[..done] {
      if action.deed is :plant(bed, seed) { @plot.holds(action.sown(bed, seed)) }
    })
    and (@plot.pots_only_when_full() or @evidence(actions).was_any_potted(today))
    and @is_fair(@evidence(actions), done, today)
}

// The diary's claims come from this, which each night and each action keeps true.
spec fn History.is_fair(self, evidence: Evidence, done: Int, today: Day) -> Bool {
  @has_fair_starts(today)
    and @credits_starts_fairly(today)
    and @counts_water(evidence, done, today)
    and @credits_water_fairly(evidence)
    and @names_plants_truly(evidence)
    and @credits_moves_fairly(evidence, today)
}

// The first `done` actions are dated `from` or before, and the rest `to` or after.
spec fn is_quiet(actions: [Action], done: Int, from: Int, to: Int) -> Bool {
  every at, action in actions {
    if at < done { action.day <= from } else { action.day >= to }
  }
}

proof fn stays_fair(history: History, earlier: Evidence, later: Evidence, done: Int, today: Day) {
  require history.is_fair(earlier, done, today), continues(later, earlier, today)
  require done <= earlier.actions.size, is_quiet(later.actions, done, today, today)

  claim history.is_fair(later, done, today)

  past_is_settled(earlier, later, today)
}
