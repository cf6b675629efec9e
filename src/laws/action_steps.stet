// What one action may do, as the replay's invariant needs it. This file is here only to be proved.

part of replay

// It keeps every plant and event. A planting adds its plant, and only a pick can add an event.
spec fn is_action(before: History, after: History, action: Action) -> Bool {
  (had, present) = (before.plot.plants, before.plot.names())
  after.applied == before.applied + [action]
    and after.plot.plants.size == had.size + Int(action.deed is :plant(_, _))
    and (every at, plant in after.plot.plants {
      if at < had.size {
        is_tended(had[at], plant, action, present)
      } else {
        is_just_sown(plant, action)
      }
    })
    and (after.plot.pots_only_when_full()
      or not before.plot.pots_only_when_full()
      or action.deed is :move(_, :pot))
    and after.events.size >= before.events.size
    and every at, event in after.events {
      if at < before.events.size {
        event == before.events[at]
      } else {
        had.any(plant => is_pick_of(event, plant, action, present))
      }
    }
}

// How an action may change a plant that was already there.
spec fn is_tended(was: Occupant, plant: Occupant, action: Action, present: [PlantId]) -> Bool {
  is_watered = match action.deed {
    :water(named) => is_meant(named, was.id, present)
    :water_row(chosen) => chosen.any(named => is_meant(named, was.id, present))
    :plant(_, _) | :pick(_) | :move(_, _) => false
  }

  is_placed = action.deed is :move(named, :bed(_)) and is_meant(named, was.id, present)
  plant.id == was.id
    and plant.started_by == was.started_by
    and (plant.growth.stage == :seed or was.growth.stage != :seed)
    and (plant.placed_by == was.placed_by
      or plant.placed_by is none
      or (is_placed and plant.placed_by == action.gardener))
    and every gardener: Gardener {
      left = if is_watered and gardener == action.gardener {
        damp_nights
      } else {
        was.growth.water_left(gardener)
      }

      plant.growth.water_left(gardener) == left
        and plant.growth.nights_alone(gardener) == was.growth.nights_alone(gardener)
    }
}

spec fn is_just_sown(plant: Occupant, action: Action) -> Bool {
  sows(action, plant.id)
    and plant.started_by == [action.gardener]
    and plant.placed_by is none
    and plant.growth.is_watering_of(Growth.new(), action.gardener)
}

// The action picks this plant's open flower, and the event credits only the care that grew it.
spec fn is_pick_of(event: Event, plant: Occupant, action: Action, present: [PlantId]) -> Bool {
  action.deed is :pick(named)
    and is_meant(named, plant.id, present)
    and plant.growth.stage == :open
    and event.day == action.day
    and event.happening == :picked(action.gardener, plant.id)
    and every credit in event.credits {
      is_for_flower(credit, plant) and credit.care is not :moved(_)
    }
}

proof fn all_are_present(history: History, today: Int) {
  require every plant in history.plot.plants { plant.id.day <= today }

  claim every named: PlantId {
    every id: PlantId {
      is_meant(named, id, history.plot.names())
        == is_meant(named, id, history.evidence(history.applied).present_on(today))
    }
  }
}
