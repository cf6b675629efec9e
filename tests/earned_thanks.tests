// Checks the diary's thanks against the actions of random games. It does its own reckoning, apart
// from the claims' and the slow model's, and takes from the model only which plant an action is
// for.

import ../src/action { Action, Day, Gardener, PlantId }
import ../src/diary { Care, Entry }
import ./games { last_day, play, with_and_without_moves }
import ./helpers { garden_of }
import ./model { as_meant }

// Planting counts as watering.
fn could_have_watered(action: Action, plant: PlantId) -> Bool {
  match action.deed {
    :plant(bed, seed) => action.sown(bed, seed) == plant
    :water(id) => id == plant
    :water_row(ids) => ids.has(plant)
    :pick(_) | :move(_, _) => false
  }
}

// The nights before `day` that the helper's water may have covered, and that the reader's didn't.
fn nights_owed(done: [Action], helper: Gardener, plant: PlantId, day: Day) -> Int {
  var theirs = Set<Day>(), ours = Set<Day>()
  for action in done.filter(action => could_have_watered(action, plant)) {
    nights = [action.day, action.day + 1, action.day + 2].filter(night => plant.day <= night < day)
    if action.gardener == helper {
      theirs.extend(nights)
    } else if action.day >= plant.day {
      ours.extend(nights)
    }
  }

  theirs.difference(ours).size
}

fn is_earned(care: Care, entry: Entry, done: [Action], diary: [Entry]) -> Bool {
  match care {
    :planted(plant) => done.any(
      action => action.gardener == entry.helper
        and action.deed is :plant(bed, seed)
        and action.sown(bed, seed) == plant
    )
    :watered(plant, nights) => 1 <= nights <= plant.seed.species.nights_to_flower
      and nights <= nights_owed(done, entry.helper, plant, entry.day)
    :moved(plant) => done.any(
      action => action.gardener == entry.helper
        and action.deed is :move(id, :bed(_))
        and id == plant
    )
    :brought_about(plant) => diary.any(
      birth => birth.happening is :spread(_, young) | :crossed(_, _, young) and young == plant
    )
  }
}

test "the diary thanks the other person only for what they had done by then" {
  season = play(u32(each(0..25)), each(with_and_without_moves))
  names = season.gardens[0].plants(last_day).map(plant => plant.id)
  actions =
    season.done.filter_map(action => Action { ..action, deed: try as_meant(action.deed, names) })
  for reader in Gardener.all {
    diary = season.gardens[0].diary(reader, last_day)
    expect not diary.is_empty()
    for entry in diary {
      done = actions.filter(action => action.day < entry.day)
      expect entry.helper != reader
      expect entry.care.all(care => is_earned(care, entry, done, diary))
    }

    alone = garden_of(season.done.filter(action => action.gardener == reader))
    expect alone.diary(reader, last_day).is_empty()
  }
}
