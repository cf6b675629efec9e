// The set of actions that a device knows of. It has just one representation, so that nothing that's
// worked out from it can depend on how the actions arrived.

import ./action { Action, Day, Turn, comes_before }

pub type ActionLog { pub readonly actions: List<Action> }
  claim @actions.strictly_sorted(comes_before)

pub fn ActionLog.new() -> ActionLog { ActionLog { actions: [] } }

// Adds an action, unless it's there already.
pub fn ActionLog.add(edit self, action: Action) {
  claim every other: Action {
    @actions.has(other) == (other == action or (old @actions).has(other))
  }

  claim if (old @actions).has(action) { identical(self, old self) }

  at = @actions.partition_point(known => comes_before(known, action))
  if @actions.get(at) != action { @actions.insert(at, action) }
}

// The turn after all that's known of a day, by either gardener, so that an action is replayed after
// the ones that its gardener had seen. It's none if the last turn has been used.
pub fn ActionLog.next_turn(self, day: Day) -> Turn? {
  latest = @actions.last_where(action => action.day == day) else return 0
  latest.turn.checked_add(1)
}
