// Why merging news leaves the log in order. This file is here only to be proved.

part of log

// Just the first `place` actions of the log come before this one.
spec fn belongs_at(log: [Action], action: Action, place: Int) -> Bool {
  0 <= place <= log.size and every at, known in log { (at < place) == comes_before(known, action) }
}

proof fn order_is_total(a: Action, b: Action) {
  claim (a == b) == not (comes_before(a, b) or comes_before(b, a))
  claim not (comes_before(a, b) and comes_before(b, a))
}

proof fn order_is_transitive(a: Action, b: Action, c: Action) {
  claim if comes_before(a, b) and comes_before(b, c) { comes_before(a, c) }
}

proof fn can_be_sorted(actions: [Action]) {
  claim is_strict_weak_order(actions, comes_before)

  prove every a in actions {
    every b in actions {
      every c in actions {
        not comes_before(a, c) or comes_before(a, b) or comes_before(b, c)
      }
    }
  } by {
    order_is_total(a, b)
    order_is_transitive(b, a, c)
  }
}

proof fn dedup_leaves_no_ties(actions: [Action]) {
  require every i in 1..actions.size { not comes_before(actions[i], actions[i - 1]) }
  decreases actions.size

  claim actions.deduped().strictly_sorted(comes_before)

  if actions.size > 1 {
    earlier = actions[..actions.size - 1]
    (previous, last) = (actions[actions.size - 2], actions[actions.size - 1])
    dedup_leaves_no_ties(earlier)
    order_is_total(previous, last)
    kept = earlier.deduped()
    if previous != last {
      prove every action in kept {
        comes_before(action, last) and not comes_before(last, action)
      } by {
        order_is_transitive(action, previous, last)
        order_is_total(action, last)
      }
    }
  }
}

proof fn join_in_order(earlier: [Action], later: [Action]) {
  require earlier.strictly_sorted(comes_before), later.strictly_sorted(comes_before)
  require every a in earlier {
    every b in later { comes_before(a, b) }
  }

  claim (earlier + later).strictly_sorted(comes_before)
}

proof fn places_rise(log: [Action], first: Action, last: Action, from: Int, to: Int) {
  require first == last or comes_before(first, last)
  require belongs_at(log, first, from), belongs_at(log, last, to)

  claim from <= to

  if to < from { order_is_transitive(log[to], first, last) }
}

proof fn stretch_fits(log: [Action], fresh: [Action], stretch: [Action], from: Int, to: Int) {
  require fresh.size > 0, fresh.strictly_sorted(comes_before), stretch.strictly_sorted(comes_before)
  require belongs_at(log, fresh[0], from), belongs_at(log, fresh[fresh.size - 1], to), from <= to
  require log.strictly_sorted(comes_before), not log.has(fresh[fresh.size - 1])
  require every action in stretch { fresh.has(action) or log[from..to].has(action) }

  claim (log[..from] + stretch + log[to..]).strictly_sorted(comes_before)

  (first, last) = (fresh[0], fresh[fresh.size - 1])

  prove every action in log[to..] { comes_before(last, action) } by { order_is_total(last, action) }

  prove every a in log[..from] {
    every b in stretch { comes_before(a, b) }
  } by {
    order_is_transitive(a, first, b)
  }

  // The stretch joins what's before it, and then what's after.
  join_in_order(log[..from], stretch)
  join_in_order(log[..from] + stretch, log[to..])
}
