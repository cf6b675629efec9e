// The garden's layout. It's fixed, so that two devices can't disagree about it.

// How many beds there are from left to right.
export const columns: Int = 6

// How many beds there are from top to bottom.
export const rows: Int = 4

pub type Column = Int where 0 <= it < columns
pub type Row = Int where 0 <= it < rows

// A spot for one plant, counted from 0 at the top left.
pub data Bed { column: Column, row: Row }
