// An app may hold a plant's name while mail arrives, and then pass it to a call.

import ../garden { Garden }
import ./helpers { bed_at, in_bed, look_at, red_tulip, vine_and_runner, wild_plants }

test "a name from before the mail finds a shifted runner, but not one that's undone" {
  var home = Garden.new(), away = Garden.new()
  (_, kept) = vine_and_runner(edit home, :child, bed_at(0, 0))
  home.receive([away.plant(:parent, 1, bed_at(1, 0), red_tulip)])
  shown = wild_plants(home, 6)[0]
  expect kept.bed == bed_at(1, 0) and shown.bed == bed_at(0, 1)

  expect home.water(:child, 6, kept).deed == :water(shown)
  expect home.pick(:child, 6, kept) fails :not_open
  expect home.move_plant(:child, 6, kept, :bed(bed_at(3, 3))).deed
    == :move(shown, :bed(bed_at(3, 3)))
  expect look_at(home, 6, shown).is_damp and look_at(home, 6, shown).place == in_bed(3, 3)

  home.receive([away.plant(:parent, 1, bed_at(0, 1), red_tulip)])
  expect home.water(:child, 6, kept) fails :no_such_plant
  expect home.pick(:child, 6, kept) fails :no_such_plant
  expect home.move_plant(:child, 6, kept, :bed(bed_at(3, 3))) fails :no_such_plant
}
