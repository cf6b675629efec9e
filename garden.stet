// Grows one shared garden from two people's actions, however late and however often they arrive.

// A panic would cost the app its handle.
must only panic explicitly

import ./src/action { Action, Day, Deed, Gardener, PlantId, Turn, comes_before }
import ./src/archive { Archive }
import ./src/bed { Bed, Destination, Place, Row }
import ./src/diary { Credit, Entry, Event }
import ./src/growth { Stage }
import ./src/occupant { Occupant }
import ./src/plot { Plot }
import ./src/replay { helped_up, replay }
import ./src/seed { Seed }
import ./src/spec/evidence { Evidence }
import ./src/spec/happenings { cared_for, gave_rise_to, has_offspring, has_true_lineage, involves }
import ./src/spec/identity { is_meant, is_sower }

part laws

// A plant as the app draws it. Its `owner` is its sower, or if it's wild, whoever placed it.
pub data Plant { id: PlantId, place: Place, stage: Stage, is_damp: Bool, owner: Gardener? }

// A flower in a basket. `day` and `turn` say when it was picked, and `plant.seed` how it looks.
pub data Flower { day: Day, turn: Turn, plant: PlantId }

// Why a gardener can't do something. Nothing is recorded then.
pub type Refusal = no_such_plant | not_open | no_turns_left | others_plant | others_bed | empty_row

Refusal is Shown {
  fn text(self) -> Text {
    match self {
      :no_such_plant => "that plant isn't in the garden"
      :not_open => "that plant has no open flower"
      :no_turns_left => "that day's last turn has been used"
      :others_plant => "that plant is the other person's"
      :others_bed => "that bed holds a plant of the other person's"
      :empty_row => "that row has no plant in it"
    }
  }
}

// One device's copy of the garden. It holds the actions, and works out the rest when asked.
pub type Garden { archive: Archive }
  // No call forgets an action, and so none loses a planting or a picked flower.
  claim every pub method {
    every action in old @archive.actions() { @knows(action) }
  }

// A garden in which nothing has been done yet.
export fn Garden.new() -> Garden {
  claim result.actions().is_empty()

  Garden { archive: Archive.new() }
}

// Takes in actions from the other device or from a save, in any order, and with any repeats.
export fn Garden.receive(edit self, news: [Action]) {
  claim every action: Action {
    @knows(action) == ((old self).knows(action) or news.has(action))
  }

  // Duplicates change nothing.
  claim if news.all(action => (old self).knows(action)) { identical(self, old self) }

  @archive.add(news)
}

// Every action that's known, oldest first. It's all that the app has to save.
export fn Garden.actions(self) -> List<Action> {
  claim every action: Action { result.has(action) == @knows(action) }

  // Each is there once, in the order of its day and turn.
  claim every j in 0..result.size {
    every i in 0..j {
      result[i] != result[j] and (result[i].day, result[i].turn) <= (result[j].day, result[j].turn)
    }
  }

  @archive.actions()
}

// Sows a seed, and returns the action to send to the other device.
export fn Garden.plant(edit self, gardener: Gardener, today: Day, bed: Bed, seed: Seed) -> Action
    fails Refusal {
  // A seed is never refused for want of room.
  claim fails == (old self).is_out_of_turns(today)

  claim if succeeds {
    is_recorded(old self, self, result, gardener, today, :plant(bed, seed))
  }

  claim if fails { identical(self, old self) }

  @record(gardener, today, :plant(bed, seed))
}

// Waters one of today's plants, and returns the action to send to the other device.
export fn Garden.water(edit self, gardener: Gardener, today: Day, id: PlantId) -> Action
    fails Refusal {
  // Any plant that's shown can be watered.
  claim if (old self).plants(today) returns shown {
    match plant_meant(id, shown) {
      none => fails :no_such_plant
      some(_) if (old self).is_out_of_turns(today) => fails :no_turns_left
      some(plant) =>
        succeeds and is_recorded(old self, self, result, gardener, today, :water(plant.id))
    }
  }

  claim if fails { identical(@archive.log, old @archive.log) }

  proof look_up_finds_plant_meant(self, id, today)
  name = @archive.look_up_keeping_morning(id, today) else fail :no_such_plant
  @record(gardener, today, :water(name))
}

// Waters all of today's plants in a row, and returns the one action to send to the other device.
export fn Garden.water_row(edit self, gardener: Gardener, today: Day, row: Row) -> Action
    fails Refusal {
  spec chosen =
    (old self).plants(today).filter(plant => plant.place is :bed(bed) and bed.row == row)

  // It's refused for the first of these reasons that holds. Otherwise it adds one action, which is
  // for the plants that were shown in the row and no others.
  claim if chosen.is_empty() {
    fails :empty_row
  } else if (old self).is_out_of_turns(today) {
    fails :no_turns_left
  } else {
    succeeds
      and result.deed is :water_row(ids)
      and ids == chosen.map(plant => plant.id)
      and is_recorded(old self, self, result, gardener, today, result.deed)
  }

  // None of them is then shown as dry.
  claim if succeeds {
    every plant in @plants(today) {
      if chosen.any(was => was.id == plant.id) { plant.is_damp }
    }
  }

  claim if fails { identical(self, old self) }

  in_row = @plants(today).filter(plant => plant.place is :bed(bed) and bed.row == row)
  if in_row.is_empty() { fail :empty_row }
  @record(gardener, today, :water_row(in_row.map(plant => plant.id)))
}

// Picks a flower that's open today, and returns the action to send to the other device.
export fn Garden.pick(edit self, gardener: Gardener, today: Day, id: PlantId) -> Action
    fails Refusal {
  // Any flower that's shown as open can be picked.
  claim match plant_meant(id, (old self).plants(today)) {
    none => fails :no_such_plant
    some(plant) if plant.stage != :open => fails :not_open
    some(_) if (old self).is_out_of_turns(today) => fails :no_turns_left
    some(plant) =>
      succeeds and is_recorded(old self, self, result, gardener, today, :pick(plant.id))
  }

  claim if fails { identical(self, old self) }

  proof look_up_finds_plant_meant(self, id, today)
  plot = @plot_on(today)
  plant = plot.look_up(id) else fail :no_such_plant
  if plant.growth.stage != :open { fail :not_open }
  @record(gardener, today, :pick(plant.id))
}

// Moves one of today's plants, and returns the action to send to the other device.
export fn Garden.move_plant(
  edit self,
  gardener: Gardener,
  today: Day,
  id: PlantId,
  to: Destination,
) -> Action fails Refusal {
  spec shown = (old self).plants(today)
  spec is_others_bed = to is :bed(bed)
    and shown.any(plant => plant.place == :bed(bed) and plant.owner == gardener.other())

  // It's refused for the first of these reasons that holds, and for no other.
  claim match plant_meant(id, shown) {
    none => fails :no_such_plant
    some(plant) if plant.owner == gardener.other() => fails :others_plant
    some(_) if is_others_bed => fails :others_bed
    some(_) if (old self).is_out_of_turns(today) => fails :no_turns_left
    some(plant) =>
      succeeds and is_recorded(old self, self, result, gardener, today, :move(plant.id, to))
  }

  claim if fails { identical(self, old self) }

  proof look_up_finds_plant_meant(self, id, today)
  plot = @plot_on(today)
  chosen = plot.look_up(id) else fail :no_such_plant
  other = gardener.other()
  if chosen.owner() == other { fail :others_plant }
  if to is :bed(bed)
      and plot.plants.any(plant => plant.place == :bed(bed) and plant.owner() == other) {
    fail :others_bed
  }

  @record(gardener, today, :move(chosen.id, to))
}

// All that a gardener has picked, oldest first. It doesn't depend on the date or on the replay.
export fn Garden.basket(self, gardener: Gardener) -> List<Flower> {
  claim every flower: Flower {
    result.has(flower)
      == @knows(Action { day: flower.day, turn: flower.turn, gardener, deed: :pick(flower.plant) })
  }

  // No flower is there twice.
  claim every j in 0..result.size {
    every i in 0..j { result[i] != result[j] }
  }

  @archive.actions().filter_map(action => {
    :pick(plant) = action.deed else return none
    if action.gardener == gardener {
      Flower { day: action.day, turn: action.turn, plant }
    } else {
      none
    }
  })
}

// The plants as they are after a day's actions, oldest first. The day may be past or still to come.
export fn Garden.plants(self, today: Day) -> List<Plant> {
  spec evidence = Evidence { actions: @archive.actions(), names: names_of(result) }

  // Every planting is kept.
  claim every action in @archive.actions() {
    if action.day <= today and action.deed is :plant(bed, seed) {
      result.any(
        plant => plant.id
          == PlantId { day: action.day, origin: :sown(action.gardener, action.turn), bed, seed }
      )
    }
  }

  // Every plant that isn't wild was really planted by then.
  claim every plant in result {
    if plant.id.origin is not :wild(_) { plant.id.day <= today and evidence.was_sown(plant.id) }
  }

  // A planting is its sower's, and a wild plant is only ever owned by someone who had moved it.
  claim every plant in result {
    match plant.id.origin {
      :sown(sower, _) => plant.owner == sower
      :wild(_) => if plant.owner is some(owner) { evidence.was_moved(owner, plant.id, today) }
    }
  }

  // Water keeps a plant damp for 3 nights.
  claim every plant in result {
    every action in @archive.actions() {
      if evidence.surely_waters(action, plant.id) and action.day <= today < action.day + 3 {
        plant.is_damp
      }
    }
  }

  // No plant is damp from water that was meant for another, however late the mail was.
  claim every plant in result {
    if plant.is_damp {
      any action in @archive.actions() {
        evidence.may_water(action, plant.id) and action.day <= today < action.day + 3
      }
    }
  }

  // No plant is there twice, and so a name never stands for two.
  claim every j in 0..result.size {
    every i in 0..j { result[i].id != result[j].id }
  }

  // No two plants share a bed or a pot.
  claim every j in 0..result.size {
    every i in 0..j { result[i].place != result[j].place }
  }

  // Nothing is in a pot while a bed is free, until someone moves a plant to a pot.
  claim if result.any(plant => plant.place is :pot(_)) and not evidence.was_any_potted(today) {
    every bed: Bed { result.any(plant => plant.place == :bed(bed)) }
  }

  plot = @plot_on(today)
  shown = plot.plants.map(as_shown)

  // So the evidence here is the replay's. Without this step, the proof takes a long search.
  prove names_of(shown) == plot.names()
  shown
}

// What the other gardener's care has made possible up to today, oldest first. Late news can rewrite
// it.
export fn Garden.diary(self, reader: Gardener, today: Day) -> List<Entry> {
  spec evidence = Evidence { actions: @archive.actions(), names: names_of(@plants(today)) }

  // Each entry thanks the other person, for care of plants that had a part in what happened.
  claim every entry in result {
    entry.helper != reader
      and entry.day <= today
      and not entry.care.is_empty()
      and every care in entry.care {
        involves(entry.happening, cared_for(care)) and cared_for(care).day < entry.day
      }
  }

  // If it says that they planted something, they did.
  claim every entry in result {
    every care in entry.care {
      if care is :planted(id) { is_sower(entry.helper, id) and evidence.was_sown(id) }
    }
  }

  // If it says that they helped a plant come up, an earlier day's entry says how.
  claim every entry in result {
    every care in entry.care {
      if care is :brought_about(id) {
        result.any(birth => birth.day == id.day and gave_rise_to(birth.happening, id))
      }
    }
  }

  // If it says that they kept a plant watered for some nights, then by that day the plant had had
  // as many on their water and without the reader's. It's never more than one flower takes.
  claim every entry in result {
    every care in entry.care {
      if care is :watered(id, nights) {
        1 <= nights <= id.seed.species.nights_to_flower
          and nights <= evidence.nights_owed(entry.helper, id, entry.day)
      }
    }
  }

  // If it says that they moved a plant into place, they did so on an earlier day, and the entry is
  // for a runner or a cross.
  claim every entry in result {
    every care in entry.care {
      if care is :moved(id) {
        has_offspring(entry.happening) and evidence.was_moved(entry.helper, id, entry.day - 1)
      }
    }
  }

  // If it says that you picked a flower, you picked from that very plant on that day.
  claim every entry in result {
    if entry.happening is :picked(_, id) { evidence.was_picked(reader, id, entry.day) }
  }

  // Care finds a plant's mother by lineage, so a newborn's has to continue its mother's.
  claim every entry in result { has_true_lineage(entry.happening) }

  prove if @plants(today) returns shown {
    names_of(shown) == replay(@archive.actions(), today).plot.names()
  }

  events = replay(@archive.actions(), today).events
  entries = events.filter_map(event => event.entry_for(reader))
  proof entries_match_events(events, reader, entries)
  entries
}

fn Garden.plot_on(self, today: Day) -> Plot { replay(@archive.actions(), today).plot }

fn as_shown(plant: Occupant) -> Plant {
  Plant {
    id: plant.id,
    place: plant.place,
    stage: plant.growth.stage,
    is_damp: plant.growth.is_damp(),
    owner: plant.owner(),
  }
}

fn Garden.record(edit self, gardener: Gardener, day: Day, deed: Deed) -> Action fails Refusal {
  claim if (old self).is_out_of_turns(day) {
    fails :no_turns_left and identical(self, old self)
  } else {
    succeeds and is_recorded(old self, self, result, gardener, day, deed)
  }

  turn = @archive.log.next_turn(day) else fail :no_turns_left
  action = Action { day, turn, gardener, deed }
  @receive([action])
  action
}

spec fn names_of(plants: [Plant]) -> [PlantId] { plants.map(plant => plant.id) }

// Of the plants that are shown, the one that a gardener saw as `id`. There's never a second,
// as laws.stet proves. The app may have kept `id` from before the mail, so the names can differ.
spec fn plant_meant(id: PlantId, shown: [Plant]) -> Plant? {
  shown.first_where(plant => is_meant(id, plant.id, names_of(shown)))
}

spec fn Garden.knows(self, action: Action) -> Bool { @archive.actions().has(action) }

spec fn Garden.is_out_of_turns(self, day: Day) -> Bool {
  @archive.actions().any(action => action.day == day and action.turn == u32.max_value())
}

// The action is the one that was asked for, and nothing else was added. Its turn comes after all
// that were known of its day, so it can't be mistaken for a duplicate.
spec fn is_recorded(
  before: Garden,
  after: Garden,
  action: Action,
  gardener: Gardener,
  day: Day,
  deed: Deed,
) -> Bool {
  action == Action { day, turn: action.turn, gardener, deed }
    and not before.knows(action)
    and before.archive.actions().all(known => known.day != day or known.turn < action.turn)
    and every other: Action {
      after.knows(other) == (other == action or before.knows(other))
    }
}
