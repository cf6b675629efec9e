// What it takes for a diary's thanks to be earned, in terms of the actions alone. Only claims use
// this, and it calls none of the code that it judges.

import ./action { Action, Gardener, PlantId }
import ./diary { Care, Happening }

pub spec fn was_sown(actions: [Action], id: PlantId) -> Bool {
  id.origin is :sown(gardener, turn)
    and actions.has(Action { day: id.day, turn, gardener, deed: :plant(id.bed, id.seed) })
}

pub spec fn is_sower(gardener: Gardener, id: PlantId) -> Bool {
  id.origin is :sown(sower, _) and sower == gardener
}

pub spec fn cared_for(care: Care) -> PlantId {
  match care {
    :planted(id) | :brought_about(id) | :watered(id, _) => id
  }
}

// It's this plant that opened, spread, crossed or was picked.
pub spec fn involves(happening: Happening, id: PlantId) -> Bool {
  match happening {
    :opened(plant) | :spread(plant, _) | :picked(_, plant) => plant == id
    :crossed(mother, partner, _) => mother == id or partner == id
  }
}

pub spec fn gave_rise_to(happening: Happening, id: PlantId) -> Bool {
  happening is :spread(_, young) | :crossed(_, _, young) and young == id
}
