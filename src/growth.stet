// How one plant grows. It never dies: in dry soil it just waits, however long someone is away.

import ./action { Gardener }
import ./seed { Species }

// How many nights one watering lasts.
export const damp_nights: Int = 3

pub type Stage = seed | sprout | leafy | open

// Whose water a plant grew on, for one night.
pub type Waterer = only(Gardener) | both

// A plant has grown enough for a flower, and if it's a vine, for a runner.
pub data Ripening { has_opened: Bool, nights: List<Waterer> }

type DampNights = Int where 0 <= it <= damp_nights

pub type Growth {
  childs_water: DampNights = 0,
  parents_water: DampNights = 0,
  nights: List<Waterer> = [],                      // Toward the next flower or runner.
  pub readonly flower_nights: List<Waterer> = [],  // Those that grew the latest flower.
  pub readonly stage: Stage = :seed,
}

pub fn Growth.new() -> Growth { Growth {} }

pub spec fn Growth.water_left(self, gardener: Gardener) -> Int {
  if gardener == :child { @childs_water } else { @parents_water }
}

// The most nights of water that this gardener could be thanked for, for a flower or a runner.
pub spec fn Growth.nights_alone(self, gardener: Gardener) -> Int {
  max(
    @nights.count(waterer => waterer == :only(gardener)),
    @flower_nights.count(waterer => waterer == :only(gardener)),
  )
}

pub spec fn Growth.nights_alone_by_morning(self, gardener: Gardener) -> Int {
  @nights_alone(gardener) + Int(@water_left(gardener) > 0 and @water_left(gardener.other()) == 0)
}

pub spec fn Growth.is_night_after(self, evening: Growth) -> Bool {
  every gardener: Gardener {
    @water_left(gardener) == max(evening.water_left(gardener) - 1, 0)
      and @nights_alone(gardener) <= evening.nights_alone_by_morning(gardener)
  }
}

// This gardener's water is full, and nothing else has changed.
pub spec fn Growth.is_watering_of(self, before: Growth, gardener: Gardener) -> Bool {
  self == match gardener {
    :child => Growth { ..before, childs_water: damp_nights }
    :parent => Growth { ..before, parents_water: damp_nights }
  }
}

pub spec fn Growth.suits(self, species: Species) -> Bool {
  @nights.size < species.nights_to_flower and @flower_nights.size <= species.nights_to_flower
}

// These nights are few enough for one flower, and by morning each of them is owed.
pub spec fn Growth.can_ripen_on(self, nights: [Waterer], species: Species) -> Bool {
  nights.size <= species.nights_to_flower and every gardener: Gardener {
    nights.count(waterer => waterer == :only(gardener)) <= @nights_alone_by_morning(gardener)
  }
}

pub fn Growth.is_damp(self) -> Bool { @waterer() is not none }

pub fn Growth.water(edit self, gardener: Gardener) {
  match gardener {
    :child => @childs_water = damp_nights
    :parent => @parents_water = damp_nights
  }
}

// Returns false if there's no flower. The plant stays, and can flower again.
pub fn Growth.cut_flower(edit self) -> Bool {
  if @stage != :open { return false }
  @stage = :leafy
  true
}

pub fn Growth.pass_night(edit self, species: Species) -> Ripening? {
  proved require @suits(species)

  claim @suits(species) and @is_night_after(old self)
  claim if result is some(ripening) { (old self).can_ripen_on(ripening.nights, species) }

  // No night counts toward two ripenings.
  claim if result is some(ripening) {
    ripening.nights.size == species.nights_to_flower
      and (old @nights).is_prefix_of(ripening.nights)
      and @nights.is_empty()
  }

  waterer = try @waterer()
  if @childs_water > 0 { @childs_water -= 1 }
  if @parents_water > 0 { @parents_water -= 1 }

  // Only a vine goes on growing while its flower is open.
  if @stage == :open and species != :vine { return none }

  @nights.push(waterer)
  if @stage == :seed { @stage = :sprout }
  if @stage == :sprout and @nights.size > species.nights_to_flower / 2 { @stage = :leafy }
  if @nights.size < species.nights_to_flower { return none }

  has_opened = @stage != :open
  if has_opened { @flower_nights = @nights }
  @stage = :open
  Ripening { has_opened, nights: replace(edit @nights, []) }
}

fn Growth.waterer(self) -> Waterer? {
  match (@childs_water > 0, @parents_water > 0) {
    (true, true) => :both
    (true, false) => :only(:child)
    (false, true) => :only(:parent)
    (false, false) => none
  }
}
