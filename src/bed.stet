// The garden's layout. It's fixed, so that two devices can't disagree about it.

// How many beds there are from left to right.
export const columns: Int = 6

// How many beds there are from top to bottom.
export const rows: Int = 4

pub type Column = Int where 0 <= it < columns
pub type Row = Int where 0 <= it < rows

// A spot for one plant, counted from 0 at the top left.
pub data Bed { column: Column, row: Row }

// Every bed, in reading order, which is how ties between beds are settled.
pub const all_beds: List<Bed> =
  List.filled_by(columns * rows, at => Bed { column: at % columns, row: at / columns })

// The number of steps up, down, left or right from one bed to the other.
pub fn Bed.distance(self, other: Bed) -> Int {
  (@column - other.column).abs() + (@row - other.row).abs()
}

pub fn Bed.touches(self, other: Bed) -> Bool { @distance(other) == 1 }

// Where a plant stands. Pots are numbered from 0, and never run out.
pub type Place = bed(Bed) | pot(Int)

// Where a gardener asks for a plant to go. They can't choose which pot.
pub type Destination = bed(Bed) | pot
