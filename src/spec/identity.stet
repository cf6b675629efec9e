// What a plant's name says about it, and the rule for which plant a name means. Only claims use
// this, and it calls none of the code that it judges.

import ../action { Gardener, Lineage, PlantId, Planting }

pub spec fn is_sower(gardener: Gardener, id: PlantId) -> Bool {
  id.origin is :sown(sower, _) and sower == gardener
}

// The two names differ at most in when and where a wild plant came up.
pub spec fn is_same_lineage(a: PlantId, b: PlantId) -> Bool {
  a == b or (a.origin is :wild(_) and a.origin == b.origin)
}

// They have one mother and one color, so their lineages differ at most in the last number.
pub spec fn are_siblings(a: PlantId, b: PlantId) -> Bool {
  :wild(ours) = a.origin else return false
  :wild(theirs) = b.origin else return false
  last = ours.births.size - 1
  last >= 0
    and ours.planting == theirs.planting
    and ours.births.size == theirs.births.size
    and ours.births[last].color == theirs.births[last].color
    and ours.births[..last] == theirs.births[..last]
}

// They name one planting, or wild plants with the same mother, color and birthday.
pub spec fn is_same_start(a: PlantId, b: PlantId) -> Bool {
  a == b or (a.day == b.day and are_siblings(a, b))
}

// Care for the plant that a gardener saw as `named` is for the plant `id`, when the plants that
// have come up are those in `present`.
pub spec fn is_meant(named: PlantId, id: PlantId, present: [PlantId]) -> Bool {
  if is_same_start(named, id) { return true }
  is_same_lineage(named, id)
    and id.day < named.day
    and not present.any(other => is_same_start(named, other))
}

// Its lineage is its mother's, and one birth more.
pub spec fn descends_from(young: PlantId, mother: PlantId) -> Bool {
  :wild(Lineage { planting, births }) = young.origin else return false
  match mother.origin {
    :sown(gardener, turn) => births.size == 1
      and planting
        == Planting { day: mother.day, turn, gardener, bed: mother.bed, seed: mother.seed }
    :wild(hers) => planting == hers.planting
      and births.size == hers.births.size + 1
      and hers.births.is_prefix_of(births)
  }
}
