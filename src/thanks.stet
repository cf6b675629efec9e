// What it takes for a diary's thanks to be earned, in terms of the actions alone. Only claims use
// this, and it calls none of the code that it judges.

import ./action { Action, Gardener, Lineage, PlantId, Planting }
import ./diary { Care, Happening }

pub spec fn was_sown(actions: [Action], id: PlantId) -> Bool {
  id.origin is :sown(gardener, turn)
    and actions.has(Action { day: id.day, turn, gardener, deed: :plant(id.bed, id.seed) })
}

pub spec fn is_sower(gardener: Gardener, id: PlantId) -> Bool {
  id.origin is :sown(sower, _) and sower == gardener
}

pub spec fn cared_for(care: Care) -> PlantId {
  match care {
    :planted(id) | :brought_about(id) | :watered(id, _) | :moved(id) => id
  }
}

// It's this plant that opened, spread, crossed or was picked.
pub spec fn involves(happening: Happening, id: PlantId) -> Bool {
  match happening {
    :opened(plant) | :spread(plant, _) | :picked(_, plant) => plant == id
    :crossed(mother, partner, _) => mother == id or partner == id
  }
}

pub spec fn gave_rise_to(happening: Happening, id: PlantId) -> Bool {
  happening is :spread(_, young) | :crossed(_, _, young) and young == id
}

// The two names differ at most in when and where a wild plant came up.
pub spec fn is_same_plant(a: PlantId, b: PlantId) -> Bool {
  a == b or (a.origin is :wild(_) and a.origin == b.origin)
}

// Its lineage is its mother's, and one birth more.
pub spec fn descends_from(young: PlantId, mother: PlantId) -> Bool {
  :wild(Lineage { planting, births }) = young.origin else return false
  match mother.origin {
    :sown(gardener, turn) => births.size == 1
      and planting
        == Planting { day: mother.day, turn, gardener, bed: mother.bed, seed: mother.seed }
    :wild(hers) => planting == hers.planting
      and births.size == hers.births.size + 1
      and hers.births.is_prefix_of(births)
  }
}

pub spec fn has_true_lineage(happening: Happening) -> Bool {
  match happening {
    :spread(mother, young) | :crossed(mother, _, young) => descends_from(young, mother)
    :opened(_) | :picked(_, _) => true
  }
}

pub spec fn was_picked(actions: [Action], picker: Gardener, id: PlantId, day: Int) -> Bool {
  any action in actions {
    action.day == day
      and action.gardener == picker
      and action.deed is :pick(named)
      and is_same_plant(named, id)
  }
}

// By that day, they had moved this very plant to a bed.
pub spec fn was_moved(actions: [Action], mover: Gardener, id: PlantId, day: Int) -> Bool {
  any action in actions {
    action.day <= day
      and action.gardener == mover
      and action.deed is :move(named, :bed(_))
      and is_same_plant(named, id)
  }
}

pub spec fn has_offspring(happening: Happening) -> Bool {
  happening is :spread(_, _) | :crossed(_, _, _)
}

pub spec fn was_any_potted(actions: [Action], today: Int) -> Bool {
  any action in actions { action.day <= today and action.deed is :move(_, :pot) }
}

pub spec fn may_water(action: Action, id: PlantId) -> Bool {
  match action.deed {
    :water(named) => is_same_plant(named, id)
    :water_row(chosen) => chosen.any(named => is_same_plant(named, id))
    :plant(_, _) => sows(action, id)
    :pick(_) | :move(_, _) => false
  }
}

// It plants this very plant, or waters it once it's there.
pub spec fn surely_waters(action: Action, id: PlantId) -> Bool {
  is_there = match id.origin {
    :sown(_, turn) => action.day > id.day or (action.day == id.day and action.turn > turn)
    :wild(_) => action.day >= id.day
  }

  sows(action, id) or (may_water(action, id) and is_there)
}

pub spec fn sows(action: Action, id: PlantId) -> Bool {
  action.deed == :plant(id.bed, id.seed)
    and action.day == id.day
    and id.origin == :sown(action.gardener, action.turn)
}

// On the night after `day`, the helper's water may have covered the plant, and nothing shows that
// the other person's did. A watering lasts for 3 nights.
pub spec fn is_night_owed(actions: [Action], helper: Gardener, id: PlantId, day: Int) -> Bool {
  (any action in actions {
    action.gardener == helper and may_water(action, id) and action.day <= day < action.day + 3
  })
    and not any action in actions {
      action.gardener != helper and surely_waters(action, id) and action.day <= day < action.day + 3
    }
}

// How many such nights there were, from the plant's start to the morning of `day`.
pub spec fn nights_owed(actions: [Action], helper: Gardener, id: PlantId, day: Int) -> Int {
  decreases day
  claim result >= 0

  if day <= id.day { return 0 }
  nights_owed(actions, helper, id, day - 1) + Int(is_night_owed(actions, helper, id, day - 1))
}
