// A scene's plan: the floor that its start or its goal is joined to, whatever the robot's width.
import ./bitmap { Bitmap }
import ./floor { Cell, Grid, GridRow, max_side }

// The smallest rectangle that holds a scene's open cells, which are the ones that are set.
pub type Plan = Bitmap where it.height <= max_side and it.width <= max_side

// Returns none if no cell is open. Plans aren't saved, so this runs for every scene that's
// compared, which would take too long with the search in reach.stet.
pub fn plan_of(grid: Grid, start: Cell, goal: Cell) -> Plan? {
  // A scene that broke either of these would stop every later comparison with it.
  claim never panics
  claim terminates

  floor = Bitmap(grid.size, grid[0].size, (row, column) => is_floor(grid, row, column))
  floor.joined_to([start, goal]).trimmed()
}

// Everything outside the grid is blocked.
inline fn is_floor(rows: [GridRow], row: Int, column: Int) -> Bool {
  0 <= row < rows.size and 0 <= column < rows[row].size and rows[row][column] == '.'
}
