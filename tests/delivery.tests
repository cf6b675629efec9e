import random
import ../src/action { Action }
import ./helpers { bed_at, garden_of, red_tulip, yellow_daisy }

test "order and repeats make no difference" (actions: List<Action>, shuffle: u32) {
  var jumbled = actions + actions, rng = random.new(shuffle)
  rng.shuffle(edit jumbled)

  known = garden_of(jumbled).actions()
  expect known == garden_of(actions).actions()
  expect Set.of(known) == Set.of(actions) and known.size == Set.of(actions).size
}

test "actions are ordered by day, then by turn, and then the child's comes first" {
  first = Action { day: 1, turn: 9, gardener: :parent, deed: :plant(bed_at(0, 0), red_tulip) }
  second = Action { ..first, day: 2, turn: 0 }
  third = Action { ..second, turn: 1, gardener: :child }
  fourth = Action { ..third, gardener: :parent }
  expect garden_of([fourth, second, third, first]).actions() == [first, second, third, fourth]
}

test "two different actions with the same turn are both kept, in one order" {
  tulip = Action { day: 1, turn: 0, gardener: :child, deed: :plant(bed_at(0, 0), red_tulip) }
  daisy = Action { ..tulip, deed: :plant(bed_at(0, 0), yellow_daisy) }
  expect garden_of([tulip, daisy]).actions() == [daisy, tulip]
  expect garden_of([daisy, tulip]).actions() == [daisy, tulip]
}
