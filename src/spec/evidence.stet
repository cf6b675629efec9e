// What the actions show that each gardener really did for a plant. Only claims use this, and it
// calls none of the code that it judges.

import ../action { Action, Gardener, PlantId }
import ./identity { is_meant }

// Some actions, and the names of a garden's plants. It takes both to say which plant an action was
// for, since that depends on which others had come up by its day.
pub spec data Evidence { actions: List<Action>, names: List<PlantId> }

pub spec fn Evidence.present_on(self, day: Int) -> [PlantId] { @names.filter(id => id.day <= day) }

pub spec fn Evidence.was_sown(self, id: PlantId) -> Bool {
  id.origin is :sown(gardener, turn)
    and @actions.has(Action { day: id.day, turn, gardener, deed: :plant(id.bed, id.seed) })
}

pub spec fn Evidence.was_picked(self, picker: Gardener, id: PlantId, day: Int) -> Bool {
  any action in @actions {
    action.day == day
      and action.gardener == picker
      and action.deed is :pick(named)
      and is_meant(named, id, @present_on(action.day))
  }
}

// By that day, they had moved this very plant to a bed.
pub spec fn Evidence.was_moved(self, mover: Gardener, id: PlantId, day: Int) -> Bool {
  any action in @actions {
    action.day <= day
      and action.gardener == mover
      and action.deed is :move(named, :bed(_))
      and is_meant(named, id, @present_on(action.day))
  }
}

pub spec fn Evidence.was_any_potted(self, today: Int) -> Bool {
  any action in @actions { action.day <= today and action.deed is :move(_, :pot) }
}

pub spec fn Evidence.may_water(self, action: Action, id: PlantId) -> Bool {
  match action.deed {
    :water(named) => is_meant(named, id, @present_on(action.day))
    :water_row(chosen) => chosen.any(named => is_meant(named, id, @present_on(action.day)))
    :plant(_, _) => sows(action, id)
    :pick(_) | :move(_, _) => false
  }
}

// It plants this very plant, or waters it once it's there.
pub spec fn Evidence.surely_waters(self, action: Action, id: PlantId) -> Bool {
  is_there = match id.origin {
    :sown(_, turn) => action.day > id.day or (action.day == id.day and action.turn > turn)
    :wild(_) => action.day >= id.day
  }

  sows(action, id) or (@may_water(action, id) and is_there)
}

pub spec fn sows(action: Action, id: PlantId) -> Bool {
  action.deed == :plant(id.bed, id.seed)
    and action.day == id.day
    and id.origin == :sown(action.gardener, action.turn)
}

// On the night after `day`, the helper's water may have covered the plant, and nothing shows that
// the other person's did. A watering lasts for 3 nights.
pub spec fn Evidence.is_night_owed(self, helper: Gardener, id: PlantId, day: Int) -> Bool {
  (any action in @actions {
    action.gardener == helper and @may_water(action, id) and action.day <= day < action.day + 3
  })
    and not any action in @actions {
      action.gardener != helper
        and @surely_waters(action, id)
        and action.day <= day < action.day + 3
    }
}

// How many such nights there were, from the plant's start to the morning of `day`.
pub spec fn Evidence.nights_owed(self, helper: Gardener, id: PlantId, day: Int) -> Int {
  decreases day
  claim result >= 0

  if day <= id.day { return 0 }
  @nights_owed(helper, id, day - 1) + Int(@is_night_owed(helper, id, day - 1))
}
