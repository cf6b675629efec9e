// How one plant grows. It never dies: in dry soil it just waits, however long someone is away.

import ./seed { Species }

// How many nights one watering lasts.
export const damp_nights: Int = 3

pub type Stage = seed | sprout | leafy | open

type DampNights = Int where 0 <= it <= damp_nights

pub type Growth {
  damp_for: DampNights = 0,
  nights_grown: Int = 0,  // Toward the next flower or runner.
  pub readonly stage: Stage = :seed,
}

pub fn Growth.new() -> Growth { Growth {} }

pub fn Growth.is_damp(self) -> Bool { @damp_for > 0 }

pub fn Growth.water(edit self) { @damp_for = damp_nights }

// The plant stays, and can flower again.
pub fn Growth.cut_flower(edit self) {
  if @stage == :open { @stage = :leafy }
}

// Returns true if the plant has just ripened. A vine goes on growing while its flower is open.
pub fn Growth.pass_night(edit self, species: Species) -> Bool {
  if not @is_damp() { return false }
  @damp_for -= 1
  if @stage == :open and species != :vine { return false }

  @nights_grown += 1
  if @stage == :seed { @stage = :sprout }
  if @stage == :sprout and @nights_grown > species.nights_to_flower / 2 { @stage = :leafy }
  if @nights_grown < species.nights_to_flower { return false }

  @nights_grown = 0
  @stage = :open
  true
}
