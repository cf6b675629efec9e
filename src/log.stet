// The set of actions that a device knows of. It has just one representation, so that nothing that's
// worked out from it can depend on how the actions arrived.

import ./action { Action, Day, Turn, comes_before }

part laws/log_order

pub type ActionLog { pub readonly actions: List<Action> }
  claim @actions.strictly_sorted(comes_before)

pub fn ActionLog.new() -> ActionLog { ActionLog { actions: [] } }

// Adds the actions that aren't there already. Returns false if there were none.
pub fn ActionLog.add(edit self, news: [Action]) -> Bool {
  claim every action: Action {
    @actions.has(action) == (news.has(action) or (old @actions).has(action))
  }

  claim if news.all(action => (old @actions).has(action)) { identical(self, old self) }

  fresh = in_order(news.filter(action => not @has(action)))
  if fresh.is_empty() { return false }

  // Inserting them one by one would move the rest of the log each time. So the stretch that they
  // fall in is sorted, and put back at once.
  first = fresh[0]
  last = fresh[fresh.size - 1]
  (from, to) = (@place_for(first), @place_for(last))
  proof places_rise(@actions, first, last, from, to)
  spec added = fresh
  stretch = in_order(@actions[from..to] + fresh)
  proof stretch_fits(@actions, added, stretch, from, to)
  @actions.replace_range(from, to, stretch)
  true
}

pub fn ActionLog.has(self, action: Action) -> Bool {
  claim result == @actions.has(action)

  @actions.get(@place_for(action)) == action
}

fn ActionLog.place_for(self, action: Action) -> Int {
  claim belongs_at(@actions, action, result)

  @actions.partition_point(known => comes_before(known, action))
}

fn in_order(take actions: List<Action>) -> List<Action> {
  claim result.strictly_sorted(comes_before)
  claim every action: Action { result.has(action) == (old actions).has(action) }

  proof can_be_sorted(actions)
  actions.sort_with(comes_before)
  proof dedup_leaves_no_ties(actions)
  actions.dedup()
  actions
}

// The turn after all that's known of a day, by either gardener, so that an action is replayed after
// the ones that its gardener had seen. It's none if the last turn has been used.
pub fn ActionLog.next_turn(self, day: Day) -> Turn? {
  latest = @actions.last_where(action => action.day == day) else return 0
  latest.turn.checked_add(1)
}
