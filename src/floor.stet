// A room as the robot meets it: a grid of cells, each of them free or blocked.

pub const max_side = 256

pub type Side = Int where 0 <= it <= max_side
pub type Coordinate = Int where 0 <= it < max_side

// Rows count down from the top, and columns from the left.
pub data Cell { row: Coordinate, column: Coordinate }

pub type Floor {
  pub readonly height: Side,
  pub readonly width: Side,
  pub readonly free: List<List<Bool>>,
}
  claim @free.size == @height
  claim every cells in @free { cells.size == @width }

pub inline fn Floor.new(height: Side, width: Side, is_free: fn(Int, Int) -> Bool) -> Floor {
  claim result.height == height and result.width == width
  claim every row in 0..height {
    every column in 0..width { result.free[row][column] == is_free(row, column) }
  }

  free = List.filled_by(height, row => List.filled_by(width, column => is_free(row, column)))
  Floor { height, width, free }
}

// Everything outside the grid is blocked.
pub spec fn Floor.has_space(self, row: Int, column: Int) -> Bool {
  0 <= row < @height and 0 <= column < @width and @free[row][column]
}

pub fn Floor.is_free(self, row: Int, column: Int) -> Bool {
  claim result == @has_space(row, column)

  0 <= row < @height and 0 <= column < @width and @free[row][column]
}

// A room as its designer draws it, with a character for each cell.
pub type GridRow = Text
  where 1 <= it.size <= max_side, "must have 1 to 256 cells",
    it.bytes.all(cell => cell is '.' | '#' | 'A'..='Z'),
    "may only have . for floor, # for wall and A to Z for furniture"

pub type Grid = List<GridRow>
  where 1 <= it.size <= max_side, "must have 1 to 256 rows",
    it.all(row => row.size == it[0].size), "must have rows of the same length"

pub fn Floor.of(grid: Grid) -> Floor {
  claim result.height == grid.size and result.width == grid[0].size
  claim every row in 0..result.height {
    every column in 0..result.width { result.has_space(row, column) == (grid[row][column] == '.') }
  }

  Floor(grid.size, grid[0].size, (row, column) => grid[row][column] == '.')
}
