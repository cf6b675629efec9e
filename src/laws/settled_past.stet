// Why later actions and later births don't change what the evidence says of earlier days. This file
// is here only to be proved.

part of replay

// The later evidence adds only actions from `today` on, plantings, and wild plants of later days.
spec fn continues(later: Evidence, earlier: Evidence, today: Int) -> Bool {
  earlier.actions.is_prefix_of(later.actions)
    and (every at in earlier.actions.size..later.actions.size { later.actions[at].day >= today })
    and every id: PlantId {
      if id.origin is :wild(_) and id.day <= today { later.names.has(id) == earlier.names.has(id) }
    }
}

proof fn same_plants_are_meant(earlier: Evidence, later: Evidence, today: Int) {
  require continues(later, earlier, today)

  claim every named: PlantId {
    every day: Day {
      every id: PlantId {
        if day <= today {
          is_meant(named, id, earlier.present_on(day)) == is_meant(named, id, later.present_on(day))
        }
      }
    }
  }

  claim every action: Action {
    every id: PlantId {
      if action.day <= today { earlier.may_water(action, id) == later.may_water(action, id) }
    }
  }
}

proof fn past_is_settled(earlier: Evidence, later: Evidence, today: Int) {
  require continues(later, earlier, today)

  claim every action: Action {
    every id: PlantId {
      if action.day <= today { earlier.may_water(action, id) == later.may_water(action, id) }
    }
  }

  claim every gardener: Gardener {
    every id: PlantId {
      every day: Int {
        if day <= today {
          earlier.nights_owed(gardener, id, day) == later.nights_owed(gardener, id, day)
            and (later.was_moved(gardener, id, day) or not earlier.was_moved(gardener, id, day))
            and (later.was_picked(gardener, id, day) or not earlier.was_picked(gardener, id, day))
        }
      }
    }
  }

  same_plants_are_meant(earlier, later, today)
}
