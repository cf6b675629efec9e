// Whose care went into a flower, a runner or a cross.

import ./action { Gardener }
import ./diary { Care, Credit }
import ./growth { Waterer }
import ./occupant { Occupant }

// For an opening or a pick: who started the plant, and whose water it needed on those nights.
pub fn flower_credits(plant: Occupant, nights: [Waterer]) -> List<Credit> {
  claim every credit in result {
    is_earned(credit, plant, nights) and credit.care is not :moved(_)
  }

  var credits = start_credits(plant)
  add_water_credits(edit credits, plant, nights)
  credits
}

// For a runner or a cross. Where the plant stands matters too, so this adds whoever placed it.
pub fn offspring_credits(plant: Occupant, nights: [Waterer]) -> List<Credit> {
  claim every credit in result { is_earned(credit, plant, nights) }

  var credits = start_credits(plant)
  if plant.placed_by is some(gardener) { credits.push(Credit { gardener, care: :moved(plant.id) }) }
  add_water_credits(edit credits, plant, nights)
  credits
}

fn start_credits(plant: Occupant) -> List<Credit> {
  id = plant.id
  start: Care = if id.origin is :wild(_) { :brought_about(id) } else { :planted(id) }
  plant.started_by.map(gardener => Credit { gardener, care: start })
}

fn add_water_credits(edit credits: List<Credit>, plant: Occupant, nights: [Waterer]) {
  for gardener in Gardener.all {
    alone = nights.count(waterer => waterer == :only(gardener))
    if alone > 0 {
      credits.push(Credit { gardener, care: :watered(plant.id, alone) })
    }
  }
}

// The credit is for this plant, and one for its start or its place goes to someone who gave it
// that.
pub spec fn accounts_for(plant: Occupant, credit: Credit) -> Bool {
  is_starter = plant.started_by.has(credit.gardener)
  match credit.care {
    :planted(id) => id == plant.id and id.origin is not :wild(_) and is_starter
    :brought_about(id) => id == plant.id and id.origin is :wild(_) and is_starter
    :watered(id, _) => id == plant.id
    :moved(id) => id == plant.id and plant.placed_by == credit.gardener
  }
}

// The plant accounts for the credit, and one for water counts just those of the `nights` that had
// only its gardener's.
pub spec fn is_earned(credit: Credit, plant: Occupant, nights: [Waterer]) -> Bool {
  if not accounts_for(plant, credit) { return false }
  :watered(_, count) = credit.care else return true
  1 <= count == nights.count(waterer => waterer == :only(credit.gardener))
}

// The plant accounts for the credit, and one for water is for no more nights than a flower takes,
// or than the plant has had from that gardener alone.
pub spec fn is_for_flower(credit: Credit, plant: Occupant) -> Bool {
  accounts_for(plant, credit)
    and if credit.care is :watered(_, nights) {
      1 <= nights <= plant.id.seed.species.nights_to_flower
        and nights <= plant.growth.nights_alone(credit.gardener)
    } else {
      true
    }
}
