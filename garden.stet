// Grows one shared garden from two people's actions, however late and however often they arrive.

// A panic would cost the app its handle.
must only panic explicitly

import ./src/action { Action, comes_before }
import ./src/log { ActionLog }

// One device's copy of the garden. It holds only the actions, and works out the rest when asked.
pub type Garden { log: ActionLog }

// A garden in which nothing has been done yet.
export fn Garden.new() -> Garden {
  claim result.actions().is_empty()

  Garden { log: ActionLog.new() }
}

// Takes in actions from the other device or from a save, in any order, and with any repeats.
export fn Garden.receive(edit self, news: [Action]) {
  claim every action: Action {
    @knows(action) == ((old self).knows(action) or news.has(action))
  }

  // Duplicates change nothing.
  claim if news.all(action => (old self).knows(action)) { identical(self, old self) }

  for action in news { @log.add(action) }
}

// Every action that's known, oldest first. It's all that the app has to save.
export fn Garden.actions(self) -> List<Action> {
  claim every action: Action { result.has(action) == @knows(action) }

  @log.actions
}

spec fn Garden.knows(self, action: Action) -> Bool { @log.actions.has(action) }

// The two gardens are then the same value, so every question about them has the same answer.
pub proof fn same_actions_make_the_same_garden(ours: Garden, theirs: Garden) {
  require every action: Action { ours.knows(action) == theirs.knows(action) }

  claim identical(ours, theirs)

  same_members_sorted(ours.log.actions, theirs.log.actions, comes_before)
}
