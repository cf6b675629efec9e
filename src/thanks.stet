// Which plant an action is for, and what it takes for a diary's thanks to be earned, in terms of
// the actions and the `names` of the garden's plants. Only claims use this, and it calls none of
// the code that it judges.

import ./action { Action, Gardener, Lineage, PlantId, Planting }
import ./diary { Care, Happening }

pub spec fn was_sown(actions: [Action], id: PlantId) -> Bool {
  id.origin is :sown(gardener, turn)
    and actions.has(Action { day: id.day, turn, gardener, deed: :plant(id.bed, id.seed) })
}

pub spec fn is_sower(gardener: Gardener, id: PlantId) -> Bool {
  id.origin is :sown(sower, _) and sower == gardener
}

pub spec fn cared_for(care: Care) -> PlantId {
  match care {
    :planted(id) | :brought_about(id) | :watered(id, _) | :moved(id) => id
  }
}

// It's this plant that opened, spread, crossed or was picked.
pub spec fn involves(happening: Happening, id: PlantId) -> Bool {
  match happening {
    :opened(plant) | :spread(plant, _) | :picked(_, plant) => plant == id
    :crossed(mother, partner, _) => mother == id or partner == id
  }
}

pub spec fn gave_rise_to(happening: Happening, id: PlantId) -> Bool {
  happening is :spread(_, young) | :crossed(_, _, young) and young == id
}

// The two names differ at most in when and where a wild plant came up.
pub spec fn is_same_lineage(a: PlantId, b: PlantId) -> Bool {
  a == b or (a.origin is :wild(_) and a.origin == b.origin)
}

// They have one mother and one color, so their lineages differ at most in the last number.
pub spec fn are_siblings(a: PlantId, b: PlantId) -> Bool {
  :wild(ours) = a.origin else return false
  :wild(theirs) = b.origin else return false
  last = ours.births.size - 1
  last >= 0
    and ours.planting == theirs.planting
    and ours.births.size == theirs.births.size
    and ours.births[last].color == theirs.births[last].color
    and ours.births[..last] == theirs.births[..last]
}

// They name one planting, or wild plants with the same mother, color and birthday.
pub spec fn is_same_start(a: PlantId, b: PlantId) -> Bool {
  a == b or (a.day == b.day and are_siblings(a, b))
}

// Care that's given on `day` to the plant that a gardener saw as `named` is for the plant `id`.
pub spec fn is_meant(named: PlantId, day: Int, id: PlantId, names: [PlantId]) -> Bool {
  if is_same_start(named, id) { return true }
  is_same_lineage(named, id)
    and id.day < named.day
    and not names.any(other => other.day <= day and is_same_start(named, other))
}

// Its lineage is its mother's, and one birth more.
pub spec fn descends_from(young: PlantId, mother: PlantId) -> Bool {
  :wild(Lineage { planting, births }) = young.origin else return false
  match mother.origin {
    :sown(gardener, turn) => births.size == 1
      and planting
        == Planting { day: mother.day, turn, gardener, bed: mother.bed, seed: mother.seed }
    :wild(hers) => planting == hers.planting
      and births.size == hers.births.size + 1
      and hers.births.is_prefix_of(births)
  }
}

pub spec fn has_true_lineage(happening: Happening) -> Bool {
  match happening {
    :spread(mother, young) | :crossed(mother, _, young) => descends_from(young, mother)
    :opened(_) | :picked(_, _) => true
  }
}

pub spec fn was_picked(
  actions: [Action],
  names: [PlantId],
  picker: Gardener,
  id: PlantId,
  day: Int,
) -> Bool {
  any action in actions {
    action.day == day
      and action.gardener == picker
      and action.deed is :pick(named)
      and is_meant(named, action.day, id, names)
  }
}

// By that day, they had moved this very plant to a bed.
pub spec fn was_moved(
  actions: [Action],
  names: [PlantId],
  mover: Gardener,
  id: PlantId,
  day: Int,
) -> Bool {
  any action in actions {
    action.day <= day
      and action.gardener == mover
      and action.deed is :move(named, :bed(_))
      and is_meant(named, action.day, id, names)
  }
}

pub spec fn has_offspring(happening: Happening) -> Bool {
  happening is :spread(_, _) | :crossed(_, _, _)
}

pub spec fn was_any_potted(actions: [Action], today: Int) -> Bool {
  any action in actions { action.day <= today and action.deed is :move(_, :pot) }
}

pub spec fn may_water(action: Action, id: PlantId, names: [PlantId]) -> Bool {
  match action.deed {
    :water(named) => is_meant(named, action.day, id, names)
    :water_row(chosen) => chosen.any(named => is_meant(named, action.day, id, names))
    :plant(_, _) => sows(action, id)
    :pick(_) | :move(_, _) => false
  }
}

// It plants this very plant, or waters it once it's there.
pub spec fn surely_waters(action: Action, id: PlantId, names: [PlantId]) -> Bool {
  is_there = match id.origin {
    :sown(_, turn) => action.day > id.day or (action.day == id.day and action.turn > turn)
    :wild(_) => action.day >= id.day
  }

  sows(action, id) or (may_water(action, id, names) and is_there)
}

pub spec fn sows(action: Action, id: PlantId) -> Bool {
  action.deed == :plant(id.bed, id.seed)
    and action.day == id.day
    and id.origin == :sown(action.gardener, action.turn)
}

// On the night after `day`, the helper's water may have covered the plant, and nothing shows that
// the other person's did. A watering lasts for 3 nights.
pub spec fn is_night_owed(
  actions: [Action],
  names: [PlantId],
  helper: Gardener,
  id: PlantId,
  day: Int,
) -> Bool {
  (any action in actions {
    action.gardener == helper
      and may_water(action, id, names)
      and action.day <= day < action.day + 3
  })
    and not any action in actions {
      action.gardener != helper
        and surely_waters(action, id, names)
        and action.day <= day < action.day + 3
    }
}

// How many such nights there were, from the plant's start to the morning of `day`.
pub spec fn nights_owed(
  actions: [Action],
  names: [PlantId],
  helper: Gardener,
  id: PlantId,
  day: Int,
) -> Int {
  decreases day
  claim result >= 0

  if day <= id.day { return 0 }
  nights_owed(actions, names, helper, id, day - 1)
    + Int(is_night_owed(actions, names, helper, id, day - 1))
}
