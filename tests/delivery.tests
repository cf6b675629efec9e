import random
import ../src/action { Action, Deed }
import ../src/bed { Destination }
import ./helpers { bed_at, garden_of, red_tulip, yellow_daisy }

test "order and repeats make no difference" (actions: List<Action>, shuffle: u32) {
  var jumbled = actions + actions, rng = random.new(shuffle)
  rng.shuffle(edit jumbled)

  known = garden_of(jumbled).actions()
  expect known == garden_of(actions).actions()
  expect Set.of(known) == Set.of(actions) and known.size == Set.of(actions).size
}

test "actions are ordered by day, then by turn, and then the child's comes first" {
  first = Action { day: 1, turn: 9, gardener: :parent, deed: :plant(bed_at(0, 0), red_tulip) }
  second = Action { ..first, day: 2, turn: 0 }
  third = Action { ..second, turn: 1, gardener: :child }
  fourth = Action { ..third, gardener: :parent }
  expect garden_of([fourth, second, third, first]).actions() == [first, second, third, fourth]
}

test "two different actions with the same turn are both kept, in one order" {
  tulip = Action { day: 1, turn: 0, gardener: :child, deed: :plant(bed_at(0, 0), red_tulip) }
  daisy = Action { ..tulip, deed: :plant(bed_at(0, 0), yellow_daisy) }
  expect garden_of([tulip, daisy]).actions() == [daisy, tulip]
  expect garden_of([daisy, tulip]).actions() == [daisy, tulip]
}

test "moves that differ only in where they go are all kept, in one order" {
  planting = Action { day: 1, turn: 0, gardener: :child, deed: :plant(bed_at(0, 0), red_tulip) }
  tulip = planting.sown(bed_at(0, 0), red_tulip)
  places: List<Destination> = [:bed(bed_at(0, 0)), :bed(bed_at(1, 0)), :bed(bed_at(0, 1)), :pot]
  moves = places.map(to => Action { ..planting, deed: :move(tulip, to) })
  expect garden_of(moves).actions() == moves and garden_of(moves.reversed()).actions() == moves
}

test "waterings of a row that differ only in their plants are all kept, in one order" {
  planting = Action { day: 1, turn: 0, gardener: :child, deed: :plant(bed_at(0, 0), red_tulip) }
  (left, right) = (planting.sown(bed_at(0, 0), red_tulip), planting.sown(bed_at(1, 0), red_tulip))
  deeds: List<Deed> = [
    :water(left),
    :water_row([]),
    :water_row([left]),
    :water_row([left, left]),
    :water_row([left, right]),
    :water_row([right, left]),
  ]

  actions = deeds.map(deed => Action { ..planting, deed })
  expect garden_of(actions).actions() == actions
  expect garden_of(actions.reversed() + actions).actions() == actions
}

type FewDays = u32 where it < 12

fn plantings_on(days: [FewDays]) -> List<Action> {
  days.map(day => Action { day, turn: 0, gardener: :child, deed: :plant(bed_at(0, 0), red_tulip) })
}

test "letters that overlap are merged in order" (letters: List<List<FewDays>>) {
  var garden = garden_of([]), days = Set<FewDays>()
  for letter in letters {
    garden.receive(plantings_on(letter))
    days.extend(letter)
    expect garden.actions() == plantings_on(days.keys().sorted())
  }
}
