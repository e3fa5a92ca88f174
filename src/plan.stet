// A scene's plan: the floor that its start or its goal is joined to, whatever the robot's width.
import ./bitmap { Bitmap }
import ./floor { Cell, Grid, max_side }

// The smallest rectangle that holds a scene's open cells, which are the ones that are set.
pub type Plan = Bitmap where it.height <= max_side and it.width <= max_side

// Returns none if no cell is open. Plans aren't saved, so this runs for every scene that's
// compared, which would take too long with the search in reach.stet.
pub fn plan_of(grid: Grid, start: Cell, goal: Cell) -> Plan? {
  floor = Bitmap(grid.size, grid[0].size, (row, column) => grid[row][column] == '.')
  floor.joined_to([start, goal]).trimmed()
}
