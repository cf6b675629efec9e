// What the gardeners do and send each other, and the one order in which both devices replay it.

import ./bed { Bed, Destination }
import ./seed { Color, Seed }

pub type Gardener = child | parent

pub fn Gardener.other(self) -> Gardener {
  if self == :child { :parent } else { :child }
}

// A date, as a count of days from any start that both devices agree on.
pub type Day = u32

// Orders the actions of one day.
pub type Turn = u32

pub type Origin = sown(gardener: Gardener, turn: Turn) | wild(Lineage)

// Names a plant by how it began. `bed` is where it was meant to grow, which may not be where it is.
// A planting's name never changes. Late news can change a wild plant's `day`, `bed` and `origin`.
pub data PlantId { day: Day, origin: Origin, bed: Bed, seed: Seed }

// The planting that a plant descends from, and each step from mother to offspring since.
pub data Lineage { planting: Planting, births: List<Birth> }

pub data Planting { day: Day, turn: Turn, gardener: Gardener, bed: Bed, seed: Seed }

// Which of its mother's runners or seedlings of this color a plant is, counted from 0.
pub data Birth { color: Color, number: Int }

pub fn PlantId.lineage(self) -> Lineage {
  match @origin {
    :sown(gardener, turn) => Lineage {
      planting: Planting { day: @day, turn, gardener, bed: @bed, seed: @seed },
      births: [],
    }
    :wild(lineage) => lineage
  }
}

pub fn Lineage.then(self, birth: Birth) -> Lineage { Lineage { ..self, births: @births + [birth] } }

// True if both are wild, and have the same mother and color.
pub fn PlantId.is_sibling_of(self, other: PlantId) -> Bool {
  :wild(ours) = @origin else return false
  :wild(theirs) = other.origin else return false
  if ours.planting != theirs.planting or ours.births.size != theirs.births.size { return false }

  last = ours.births.size - 1
  last >= 0
    and ours.births[last].color == theirs.births[last].color
    and ours.births[..last] == theirs.births[..last]
}

// Care names a plant and not its bed, so that it follows the plant if late news shifts it.
// A new case goes last, since an app may have saved these by their positions.
pub type Deed =
  | plant(bed: Bed, seed: Seed)
  | water(PlantId)
  | pick(PlantId)
  | move(plant: PlantId, to: Destination)
  | water_row(List<PlantId>)  // The plants that its gardener saw in the row.

// One thing that a gardener did. Two actions are duplicates only if all of their fields are equal.
pub data Action { day: Day, turn: Turn, gardener: Gardener, deed: Deed }

// True if `a` is replayed before `b`.
pub fn comes_before(a: Action, b: Action) -> Bool {
  // A whole key is slow to build, and is seldom needed.
  if (a.day, a.turn) != (b.day, b.turn) { return (a.day, a.turn) < (b.day, b.turn) }
  if a.gardener != b.gardener { return a.gardener == :child }
  a != b and a.key() < b.key()
}

// Those that are dated before that day.
pub fn before_day(actions: [Action], day: Day) -> [Action] {
  proved require actions.strictly_sorted(comes_before)

  claim result.size <= actions.size and result == actions[..result.size]
  claim every at, action in actions { (at < result.size) == (action.day < day) }

  actions[..actions.partition_point(action => action.day < day)]
}

type SpotKey = (Int, Int, Int, Int)
type LineageKey = (Int, Int, Int, SpotKey, List<(Int, Int)>)
type PlantKey = (Int, Bool, SpotKey, LineageKey)

// A key has every field, since a device that's restored from a backup may use a turn again, and a
// tie would then be settled by which action arrived first.
fn Action.key(self) -> (Int, Int, Int, (Int, Int, Int), List<PlantKey>) {
  (rank, plants): ((Int, Int, Int), List<PlantKey>) = match @deed {
    :plant(bed, seed) => ((0, 0, 0), [@sown(bed, seed).key()])
    :water(id) => ((1, 0, 0), [id.key()])
    :pick(id) => ((2, 0, 0), [id.key()])
    :move(id, :bed(bed)) => ((3, Int(bed.row), Int(bed.column)), [id.key()])
    :move(id, :pot) => ((4, 0, 0), [id.key()])
    :water_row(ids) => ((5, 0, 0), ids.map(id => id.key()))
  }

  (@day, @turn, Int(@gardener), rank, plants)
}

fn PlantId.key(self) -> PlantKey {
  (@day, @origin is :sown(_, _), spot_key(@bed, @seed), @lineage().key())
}

fn Lineage.key(self) -> LineageKey {
  Planting { day, turn, gardener, bed, seed } = @planting
  births = @births.map(birth => (Int(birth.color), birth.number))
  (day, turn, Int(gardener), spot_key(bed, seed), births)
}

fn spot_key(bed: Bed, seed: Seed) -> SpotKey {
  (bed.row, bed.column, Int(seed.species), Int(seed.color))
}

// The name of the plant that this action sows.
pub fn Action.sown(self, bed: Bed, seed: Seed) -> PlantId {
  PlantId { day: @day, origin: :sown(@gardener, @turn), bed, seed }
}
