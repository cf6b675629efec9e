// Grows one shared garden from two people's actions, however late and however often they arrive.

// A panic would cost the app its handle.
must only panic explicitly

import ./src/action { Action, Day, Deed, Gardener, PlantId, comes_before }
import ./src/bed { Bed, Place }
import ./src/growth { Stage }
import ./src/log { ActionLog }
import ./src/replay { replay }
import ./src/seed { Seed }

// A plant as the app draws it.
pub data Plant { id: PlantId, place: Place, stage: Stage, is_damp: Bool }

// Why a gardener can't do something. Nothing is recorded then.
pub type Refusal = no_such_plant | no_turns_left

Refusal is Shown {
  fn text(self) -> Text {
    match self {
      :no_such_plant => "that plant isn't in the garden"
      :no_turns_left => "that day's last turn has been used"
    }
  }
}

// One device's copy of the garden. It holds only the actions, and works out the rest when asked.
pub type Garden { log: ActionLog }

// A garden in which nothing has been done yet.
export fn Garden.new() -> Garden {
  claim result.actions().is_empty()

  Garden { log: ActionLog.new() }
}

// Takes in actions from the other device or from a save, in any order, and with any repeats.
export fn Garden.receive(edit self, news: [Action]) {
  claim every action: Action {
    @knows(action) == ((old self).knows(action) or news.has(action))
  }

  // Duplicates change nothing.
  claim if news.all(action => (old self).knows(action)) { identical(self, old self) }

  for action in news { @log.add(action) }
}

// Every action that's known, oldest first. It's all that the app has to save.
export fn Garden.actions(self) -> List<Action> {
  claim every action: Action { result.has(action) == @knows(action) }

  @log.actions
}

// Sows a seed, and returns the action to send to the other device.
export fn Garden.plant(edit self, gardener: Gardener, today: Day, bed: Bed, seed: Seed) -> Action
    fails Refusal {
  @record(gardener, today, :plant(bed, seed))
}

// Waters one of today's plants, and returns the action to send to the other device.
export fn Garden.water(edit self, gardener: Gardener, today: Day, id: PlantId) -> Action
    fails Refusal {
  if not @plants(today).any(plant => plant.id == id) { fail :no_such_plant }
  @record(gardener, today, :water(id))
}

// The plants as they are after a day's actions, oldest first. The day may be past or still to come.
export fn Garden.plants(self, today: Day) -> List<Plant> {
  // Every planting is kept.
  claim every action in @log.actions {
    if action.day <= today and action.deed is :plant(bed, seed) {
      result.any(plant => plant.id == action.sown(bed, seed))
    }
  }

  // No two plants share a bed or a pot.
  claim every j in 0..result.size {
    every i in 0..j { result[i].place != result[j].place }
  }

  replay(@log.actions, today).plants.map(plant => Plant {
    id: plant.id,
    place: plant.place,
    stage: plant.growth.stage,
    is_damp: plant.growth.is_damp(),
  })
}

fn Garden.record(edit self, gardener: Gardener, day: Day, deed: Deed) -> Action fails Refusal {
  turn = @log.next_turn(day) else fail :no_turns_left
  action = Action { day, turn, gardener, deed }
  @log.add(action)
  action
}

spec fn Garden.knows(self, action: Action) -> Bool { @log.actions.has(action) }

// The two gardens are then the same value, so every question about them has the same answer.
pub proof fn same_actions_make_the_same_garden(ours: Garden, theirs: Garden) {
  require every action: Action { ours.knows(action) == theirs.knows(action) }

  claim identical(ours, theirs)

  same_members_sorted(ours.log.actions, theirs.log.actions, comes_before)
}
