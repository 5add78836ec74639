// The floor of the pen is a grid of small square patches, numbered in rows from the top left.
// Light, air, smells and puddles are all kept patch by patch.

pub const columns = 64
pub const rows = 40
pub const count = columns * rows

pub type Column = Int where 0 <= it < columns
pub type Row = Int where 0 <= it < rows
pub type Patch = Int where 0 <= it < count

pub fn at(column: Column, row: Row) -> Patch {
  claim column_of(result) == column and row_of(result) == row

  row * columns + column
}

pub fn column_of(patch: Patch) -> Column { patch % columns }

pub fn row_of(patch: Patch) -> Row { patch / columns }

// Calls `visit` once for each two patches that share a side.
pub fn each_border(visit: fn(Patch, Patch)) {
  for patch in 0..count {
    if column_of(patch) < columns - 1 { visit(patch, patch + 1) }
    if row_of(patch) < rows - 1 { visit(patch, patch + columns) }
  }
}
