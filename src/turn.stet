// The eight ways to rotate or mirror a grid.

// The grid is flipped, and then its axes are swapped.
pub data Turn { flips_rows: Bool, flips_columns: Bool, swaps_axes: Bool }

pub const all_turns: List<Turn> = List.filled_by(8, i => Turn {
  flips_rows: i % 2 == 1,
  flips_columns: i % 4 >= 2,
  swaps_axes: i >= 4,
})

// Returns the height and the width that a grid of this size has once it's turned.
pub inline fn Turn.size_after(self, height: Int, width: Int) -> (Int, Int) {
  if @swaps_axes { (width, height) } else { (height, width) }
}

// Returns the cell, in a grid of this size, that the turn takes to this row and column.
pub inline fn Turn.source(self, height: Int, width: Int, row: Int, column: Int) -> (Int, Int) {
  (r, c) = if @swaps_axes { (column, row) } else { (row, column) }
  (if @flips_rows { height - 1 - r } else { r }, if @flips_columns { width - 1 - c } else { c })
}

// These give the one turn that does as much as a quarter turn, or a mirroring, and then this one.
pub spec fn Turn.after_quarter_turn(self) -> Turn {
  Turn { flips_rows: not @flips_columns, flips_columns: @flips_rows, swaps_axes: not @swaps_axes }
}

pub spec fn Turn.after_mirror(self) -> Turn { Turn { ..self, flips_columns: not @flips_columns } }
