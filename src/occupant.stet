// One plant during a replay, and whose it is.

import ./action { Gardener, PlantId }
import ./bed { Place }
import ./growth { Growth }
import ./spec/identity { is_sower }

pub data Occupant {
  id: PlantId,
  place: Place,
  growth: Growth,
  started_by: List<Gardener>,   // Its sower, or those whose care helped it to come up wild.
  placed_by: Gardener? = none,  // Whose move put it in the bed where it stands.
}

pub fn Occupant.owner(self) -> Gardener? {
  if @id.origin is :sown(sower, _) { sower } else { @placed_by }
}

// It's theirs if they sowed it, or if it's wild and they placed it.
pub spec fn Occupant.belongs_to(self, gardener: Gardener) -> Bool {
  is_sower(gardener, @id) or (@id.origin is :wild(_) and @placed_by == gardener)
}

// Nobody shifts the other person's plant. Other plants make room, or a garden whose beds had filled
// up could never change again.
pub fn Occupant.gives_way_to(self, gardener: Gardener) -> Bool { @owner() != gardener.other() }

// Any change of place but a gardener's move of this plant to a bed leaves it placed by nobody.
pub fn Occupant.shift(edit self, place: Place) {
  @place = place
  @placed_by = none
}
