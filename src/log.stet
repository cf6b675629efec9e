// The set of actions that a device knows of. It has just one representation, so that nothing that's
// worked out from it can depend on how the actions arrived.

import ./action { Action, Day, Turn, comes_before, order_is_total, order_is_transitive }

pub type ActionLog { pub readonly actions: List<Action> }
  claim @actions.strictly_sorted(comes_before)

pub fn ActionLog.new() -> ActionLog { ActionLog { actions: [] } }

// Adds the actions that aren't there already.
pub fn ActionLog.add(edit self, news: [Action]) {
  claim every action: Action {
    @actions.has(action) == (news.has(action) or (old @actions).has(action))
  }

  claim if news.all(action => (old @actions).has(action)) { identical(self, old self) }

  fresh = in_order(news.filter(action => not @has(action)))
  if fresh.is_empty() { return }

  // Inserting them one by one would move the rest of the log each time. So the stretch that they
  // fall in is sorted, and put back at once.
  from = @place_for(fresh[0])
  to = @place_for(fresh[fresh.size - 1])
  spec first = fresh[0]
  spec last = fresh[fresh.size - 1]
  prove every known in @actions {
    if comes_before(known, first) { comes_before(known, last) }
  } by {
    order_is_transitive(known, first, last)
  }

  prove from <= to
  stretch = in_order(fresh + @actions[from..to])
  prove every action in stretch { action == first or comes_before(first, action) } by {
    order_is_total(first, action)
  }

  prove every action in stretch { action == last or comes_before(action, last) }
  prove not @actions.has(last)
  prove every action in @actions[to..] { comes_before(last, action) } by {
    order_is_total(last, action)
  }

  prove every a in @actions[..from] {
    every b in stretch { comes_before(a, b) }
  } by {
    order_is_transitive(a, first, b)
  }

  proof join_in_order(@actions[..from], stretch)
  prove every a in @actions[..from] + stretch {
    every b in @actions[to..] { comes_before(a, b) }
  } by {
    order_is_transitive(a, last, b)
  }

  proof join_in_order(@actions[..from] + stretch, @actions[to..])
  @actions.replace_range(from, to, stretch)
}

fn ActionLog.has(self, action: Action) -> Bool {
  claim result == @actions.has(action)

  @actions.get(@place_for(action)) == action
}

fn ActionLog.place_for(self, action: Action) -> Int {
  claim 0 <= result <= @actions.size
  claim every at, known in @actions { (at < result) == comes_before(known, action) }

  @actions.partition_point(known => comes_before(known, action))
}

fn in_order(take actions: List<Action>) -> List<Action> {
  claim result.strictly_sorted(comes_before)
  claim every action: Action { result.has(action) == (old actions).has(action) }

  prove every a in actions {
    every b in actions {
      every c in actions {
        not comes_before(a, c) or comes_before(a, b) or comes_before(b, c)
      }
    }
  } by {
    order_is_total(a, b)
    order_is_transitive(b, a, c)
  }

  prove is_strict_weak_order(actions, comes_before)
  actions.sort_with(comes_before)
  proof dedup_leaves_no_ties(actions)
  actions.dedup()
  actions
}

proof fn dedup_leaves_no_ties(actions: [Action]) {
  require every i in 1..actions.size { not comes_before(actions[i], actions[i - 1]) }
  decreases actions.size

  claim actions.deduped().strictly_sorted(comes_before)

  if actions.size > 1 {
    earlier = actions[..actions.size - 1]
    (previous, last) = (actions[actions.size - 2], actions[actions.size - 1])
    dedup_leaves_no_ties(earlier)
    order_is_total(previous, last)
    kept = earlier.deduped()
    prove kept[kept.size - 1] == previous
    prove actions.deduped() == if previous == last { kept } else { kept + [last] }
    if previous != last {
      prove every action in kept {
        comes_before(action, last) and not comes_before(last, action)
      } by {
        order_is_transitive(action, previous, last)
        order_is_total(action, last)
      }
    }
  }
}

proof fn join_in_order(earlier: [Action], later: [Action]) {
  require earlier.strictly_sorted(comes_before), later.strictly_sorted(comes_before)
  require every a in earlier {
    every b in later { comes_before(a, b) }
  }

  claim (earlier + later).strictly_sorted(comes_before)

  prove every a in earlier {
    every b in later { not comes_before(b, a) }
  } by {
    order_is_total(a, b)
  }
}

// The turn after all that's known of a day, by either gardener, so that an action is replayed after
// the ones that its gardener had seen. It's none if the last turn has been used.
pub fn ActionLog.next_turn(self, day: Day) -> Turn? {
  latest = @actions.last_where(action => action.day == day) else return 0
  latest.turn.checked_add(1)
}
