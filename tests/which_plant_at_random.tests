// The rule of which_plant.tests, in random games.

import random
import ../garden { Garden, Refusal }
import ../src/action { Action, Day, Deed, Gardener, PlantId }
import ../src/diary { Entry }
import ./games { any_destination, last_day, play, tended_alone }
import ./helpers { exchange, garden_of }
import ./model { as_meant }

// Whose planting a plant descends from. It goes by the births in the diaries, and not by its name.
fn family_of(id: PlantId, entries: [Entry]) -> Gardener {
  if id.origin is :sown(sower, _) { return sower }
  for entry in entries {
    if entry.happening is :spread(mother, young) | :crossed(mother, _, young) and young == id {
      return family_of(mother, entries)
    }
  }

  panic("the plant's birth is in neither diary")
}

test "someone who had no mail has watered and picked only what grew from their own seeds" {
  var rng = random.new(u32(each(0..25)))
  var home = tended_alone(edit rng, :child, 30), away = tended_alone(edit rng, :parent, 30)
  exchange(edit home, edit away)

  entries = home.diary(:child, 40) + home.diary(:parent, 40)
  expect not entries.is_empty()
  for entry in entries {
    if entry.happening is :picked(picker, id) { expect family_of(id, entries) == picker }
    for care in entry.care {
      if care is :watered(id, _) { expect family_of(id, entries) == entry.helper }
    }
  }
}

fn attempt(edit garden: Garden, gardener: Gardener, day: Day, deed: Deed) -> (Action?, Refusal?) {
  action = match deed {
    :water(id) => garden.water(gardener, day, id)
    :pick(id) => garden.pick(gardener, day, id)
    :move(id, to) => garden.move_plant(gardener, day, id, to)
    :plant(_, _) | :water_row(_) => panic("its call takes no name")
  } catch refusal {
    return (none, refusal)
  }

  (action, none)
}

test "a call with a name from before the mail does just what it would with today's name" {
  seed = u32(each(0..25))
  season = play(seed, [:moves])
  var garden = copy season.gardens[0], rng = random.new(seed)
  for gardener in Gardener.all {
    before_mail = season.done.filter(action => action.gardener == gardener or action.day < 20)
    for kept in garden_of(before_mail).plants(last_day) {
      day = Day(30 + rng.below(last_day - 29))
      deeds: List<Deed> = [
        :water(kept.id),
        :pick(kept.id),
        :move(kept.id, any_destination(edit rng)),
      ]
      for deed in deeds {
        var loaded = garden_of(garden.actions())
        names = loaded.plants(day).map(plant => plant.id)
        outcome = attempt(edit garden, gardener, day, deed)
        if as_meant(deed, names) is some(renamed) {
          expect outcome == attempt(edit loaded, gardener, day, renamed)
        } else {
          expect outcome.1 == :no_such_plant
        }

        expect garden.actions() == loaded.actions()
      }
    }
  }
}
