// A scene's plan: the floor that its start or its goal is joined to, whatever the robot's width.
import ./bitmap { Bitmap }
import ./copies { bounds }
import ./floor { Cell, Floor, max_side }

// The smallest rectangle that holds a scene's open cells, which are the ones that are set.
pub type Plan = Bitmap where it.height <= max_side and it.width <= max_side

// Returns none if no cell is open.
pub fn plan_of(floor: Floor, start: Cell, goal: Cell) -> Plan? {
  open = open_floor(floor, start, goal)
  box = try bounds(open)
  Bitmap(box.bottom - box.top + 1, box.right - box.left + 1, (row, column) => {
    open.is_free(box.top + row, box.left + column)
  })
}

// Returns a floor on which only the open cells are free. A start of the server does this for every
// scene, which would take too long with the search in reach.stet.
fn open_floor(floor: Floor, start: Cell, goal: Cell) -> Floor {
  var open = List.filled(floor.height, List.filled(floor.width, false))
  var pending = List<Cell>()
  for seed in [start, goal] { visit(floor, edit open, edit pending, seed.row, seed.column) }

  while pending.pop() is some(Cell { row, column }) {
    visit(floor, edit open, edit pending, row - 1, column)
    visit(floor, edit open, edit pending, row + 1, column)
    visit(floor, edit open, edit pending, row, column - 1)
    visit(floor, edit open, edit pending, row, column + 1)
  }

  Floor(floor.height, floor.width, (row, column) => open[row][column])
}

inline fn visit(
  floor: Floor,
  edit open: List<List<Bool>>,
  edit pending: List<Cell>,
  row: Int,
  column: Int,
) {
  if floor.is_free(row, column) and not open[row][column] {
    open[row][column] = true
    pending.push(Cell { row, column })
  }
}
