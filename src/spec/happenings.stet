// Which plants a diary's entry speaks of. Only claims use this, and it calls none of the code that
// it judges.

import ../action { PlantId }
import ../diary { Care, Happening }
import ./identity { descends_from }

pub spec fn cared_for(care: Care) -> PlantId {
  match care {
    :planted(id) | :brought_about(id) | :watered(id, _) | :moved(id) => id
  }
}

// It's this plant that opened, spread, crossed or was picked.
pub spec fn involves(happening: Happening, id: PlantId) -> Bool {
  match happening {
    :opened(plant) | :spread(plant, _) | :picked(_, plant) => plant == id
    :crossed(mother, partner, _) => mother == id or partner == id
  }
}

pub spec fn gave_rise_to(happening: Happening, id: PlantId) -> Bool {
  happening is :spread(_, young) | :crossed(_, _, young) and young == id
}

pub spec fn has_offspring(happening: Happening) -> Bool {
  happening is :spread(_, _) | :crossed(_, _, _)
}

pub spec fn has_true_lineage(happening: Happening) -> Bool {
  match happening {
    :spread(mother, young) | :crossed(mother, _, young) => descends_from(young, mother)
    :opened(_) | :picked(_, _) => true
  }
}
