// The garden's plants on one day of a replay, and what each action and each night does to them.

import ./action { Day, Gardener, PlantId }
import ./bed { Bed, Destination, Place }
import ./diary { Credit }
import ./growth { Growth, Ripening }
import ./naming { can_be_told_apart, is_oldest_first, next_origin, recognize }
import ./occupant { Occupant }
import ./places { are_pots_of, bed_for_move, find_in_bed, is_full, take_spare_place }
import ./pots { Pots }
import ./seed { Seed }
import ./spec/identity { descends_from, is_meant, is_same_lineage, is_sower }

part laws/plot_steps

// Plants are never removed.
pub type Plot { pub readonly plants: List<Occupant>, pots: Pots }
  // No two plants share a bed or a pot, so the first that's found in a bed is the only one.
  claim every j in 0..@plants.size {
    every i in 0..j { @plants[i].place != @plants[j].place }
  }

  // This lets `pots` give out an empty pot without a search of the plants.
  claim are_pots_of(@pots, @plants)

  // This lets `recognize` find a birthday by a binary search.
  claim is_oldest_first(@plants)

  // A name means at most one plant, so `recognize` can stop at the first that fits.
  claim can_be_told_apart(@plants)

  // No plant holds more nights than one flower takes, which limits the diary's thanks for water.
  claim every plant in @plants { plant.growth.suits(plant.id.seed.species) }

pub fn Plot.new() -> Plot { Plot { plants: [], pots: Pots.new() } }

// The plant that a gardener saw as `id`, whatever its name is now.
pub fn Plot.look_up(self, id: PlantId) -> read Occupant? { @plants[try recognize(@plants, id)] }

// Adds a gardener's planting, and waters it in. If its bed is taken, one of the two plants moves.
pub fn Plot.sow(edit self, gardener: Gardener, id: PlantId) {
  proved require is_sower(gardener, id) and not @holds(id)
  proved require @plants.all(plant => plant.id.day <= id.day)

  claim @plants.size == (old @plants).size + 1 and @plants[@plants.size - 1].id == id

  // Other plants can only be moved, and never one of the other person's.
  claim every at, plant in old @plants {
    identical(@plants[at], Occupant {
      ..plant,
      place: @plants[at].place,
      placed_by: @plants[at].placed_by,
    })
  }

  claim every at, plant in old @plants {
    if plant.place != :bed(id.bed) or plant.belongs_to(gardener.other()) {
      @plants[at] == plant
    } else {
      @plants[at].placed_by is none
    }
  }

  // It pots a plant only if no bed is free, and leaves none free that wasn't.
  claim every at, plant in @plants {
    if plant.place is :pot(_) and (old @plants).get(at) != plant { is_full(old @plants) }
  }

  claim if is_full(old @plants) { is_full(@plants) }

  var place: Place = :bed(id.bed)
  if find_in_bed(@plants, id.bed) is some(at) {
    spare = take_spare_place(@plants, edit @pots, id.bed)
    if @plants[at].gives_way_to(gardener) { @plants[at].shift(spare) } else { place = spare }
  }

  var growth = Growth.new()
  growth.water(gardener)
  @plants.push(Occupant { id, place, growth, started_by: [gardener] })
}

pub fn Plot.water(edit self, gardener: Gardener, id: PlantId) {
  // It goes to the plant that was meant if that's there, and never to another.
  claim @is_watering_of(old self, gardener, [id])

  // The watering may have arrived ahead of the planting. It counts once that comes.
  if recognize(@plants, id) is some(at) { @plants[at].growth.water(gardener) }
}

pub fn Plot.water_each(edit self, gardener: Gardener, ids: [PlantId]) {
  claim @is_watering_of(old self, gardener, ids)

  for done, id in ids {
    invariant @is_watering_of(old self, gardener, ids[..done])

    @water(gardener, id)
  }
}

// Returns the plant whose flower was cut. Late news may leave none to cut, but the picker keeps
// theirs, since baskets aren't replayed.
pub fn Plot.pick(edit self, id: PlantId) -> Occupant? {
  // The plant that was meant is left without a flower, and no other is touched.
  claim every at, plant in old @plants {
    if is_meant(id, plant.id, (old self).names()) {
      @plants[at].growth.stage != :open
    } else {
      @plants[at] == plant
    }
  }

  claim if result is some(cut) {
    any at, plant in old @plants {
      is_meant(id, plant.id, (old self).names())
        and plant.growth.stage == :open
        and cut == @plants[at]
    }
  }

  at = try recognize(@plants, id)
  if @plants[at].growth.cut_flower() { @plants[at] } else { none }
}

// Late news may have undone the plant or made it the other person's, and then nothing happens.
pub fn Plot.move(edit self, gardener: Gardener, id: PlantId, to: Destination) {
  // No plant is lost, doubled or set back.
  claim @plants.size == (old @plants).size
  claim every at, plant in old @plants {
    identical(@plants[at], Occupant {
      ..plant,
      place: @plants[at].place,
      placed_by: @plants[at].placed_by,
    })
  }

  // The other person's plants stay as they are, and so do all that it names neither by name nor by
  // bed.
  claim every at, plant in old @plants {
    is_named =
      is_meant(id, plant.id, (old self).names()) or (to is :bed(bed) and plant.place == :bed(bed))
    if plant.belongs_to(gardener.other()) or not is_named { @plants[at] == plant }
  }

  // Just the named plant becomes placed, by reaching a different bed. Any other change ends that.
  claim every at, plant in old @plants {
    if @plants[at].place == plant.place {
      @plants[at].placed_by == plant.placed_by
    } else if is_meant(id, plant.id, (old self).names()) and @plants[at].place is :bed(_) {
      to is :bed(_) and @plants[at].placed_by == gardener
    } else {
      @plants[at].placed_by is none
    }
  }

  // If nothing of the other person's is in the way, the plant goes where it was sent.
  claim every at, plant in old @plants {
    if is_meant(id, plant.id, (old self).names()) and not plant.belongs_to(gardener.other()) {
      match to {
        :bed(bed) => @plants[at].place == :bed(bed)
          or (old @plants).any(
            other => other.place == :bed(bed) and other.belongs_to(gardener.other())
          )
        :pot => @plants[at].place is :pot(_)
      }
    }
  }

  claim if to is :bed(_) and (old self).pots_only_when_full() { @pots_only_when_full() }

  at = recognize(@plants, id) else return
  if not @plants[at].gives_way_to(gardener) { return }

  from = @plants[at].place
  match to {
    :bed(wanted) => {
      bed = bed_for_move(@plants, gardener, from, wanted) else return
      if from == :bed(bed) { return }

      if find_in_bed(@plants, bed) is some(other) {
        @plants[other].shift(from)
      } else if from is :pot(number) {
        @pots.empty(number)
      }

      @plants[at].place = :bed(bed)
      @plants[at].placed_by = gardener
    }
    :pot => if from is :bed(_) { @plants[at].shift(:pot(@pots.take_lowest())) }
  }
}

// Grows each plant for a night, and returns those that ripened.
pub fn Plot.grow(edit self) -> List<(Occupant, Ripening)> {
  claim @plants.size == (old @plants).size
  claim every at, plant in old @plants {
    identical(@plants[at], Occupant { ..plant, growth: @plants[at].growth })
      and @plants[at].growth.is_night_after(plant.growth)
  }

  claim every pair in result {
    any at, plant in old @plants {
      pair.0 == @plants[at] and plant.growth.can_ripen_on(pair.1.nights, plant.id.seed.species)
    }
  }

  claim every j in 0..result.size {
    every i in 0..j { not is_same_lineage(result[i].0.id, result[j].0.id) }
  }

  var ripe = List<(Occupant, Ripening)>()
  for edit plant in @plants {
    if plant.growth.pass_night(plant.id.seed.species) is some(ripening) {
      ripe.push((plant, ripening))
    }
  }

  ripe
}

// Adds a plant that came up by itself, in dry soil, as near to a bed as there's room.
pub fn Plot.add_wild(
  edit self,
  day: Day,
  mother: PlantId,
  near: Bed,
  seed: Seed,
  credits: [Credit],
) -> PlantId {
  // Only a new kind gets a pot, so wild plants can't multiply without end.
  proved require not is_full(@plants) or @plants.all(plant => plant.id.seed != seed)

  // Siblings are told apart by their birthdays, so a mother has at most one birth a day.
  proved require @can_bear(mother, day)

  claim result.day == day and descends_from(result, mother)
  claim @plants.size == (old @plants).size + 1
  claim every at, plant in old @plants { @plants[at] == plant }

  claim if @plants[@plants.size - 1].place is :pot(_) { is_full(old @plants) }
  claim @plants[@plants.size - 1].id == result and @plants[@plants.size - 1].growth == Growth.new()
  claim every gardener: Gardener {
    @plants[@plants.size - 1].started_by.has(gardener)
      == credits.any(credit => credit.gardener == gardener)
  }

  origin = next_origin(@plants, mother, seed.color)
  place = take_spare_place(@plants, edit @pots, near)
  id = PlantId { day, origin, bed: if place is :bed(bed) { bed } else { near }, seed }
  started_by = Gardener.all.filter(gardener => credits.any(credit => credit.gardener == gardener))
  @plants.push(Occupant { id, place, growth: Growth.new(), started_by })
  id
}
