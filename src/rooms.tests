// The sample rooms that tests share, and the ways that they disguise them.
import ./floor { Cell, Grid }
import ./inspection { Design, Layout }
import ./scene { Kind }

pub const galley: Grid = [".TT..", ".....", "...C."]
pub const rotated_galley: Grid = ["...", "..T", "..T", "C..", "..."]
pub const mirrored_galley: Grid = ["..TT.", ".....", ".C..."]
pub const study: Grid = ["..D", "..."]
pub const walled: Grid = ["..#..", "..#.."]

// This one is JSON, so that a test can spoil it.
pub const doorway = `{"title":"Doorway","kind":"hallway","layout":{"grid":["..#..","....."],"start":{"row":0,"column":0},"goal":{"row":0,"column":3},"robot_width":1}}`

pub fn design_of(
  layout: Layout,
  kind: Kind = :kitchen,
  deliberately_unreachable: Bool = false,
) -> Design {
  Design { title: "A room", kind, layout, deliberately_unreachable }
}

// A scene whose robot goes from the top left corner to the bottom right one.
pub fn design(grid: Grid, kind: Kind = :kitchen, deliberately_unreachable: Bool = false) -> Design {
  goal = Cell { row: grid.size - 1, column: grid[0].size - 1 }
  layout = Layout { grid, start: Cell { row: 0, column: 0 }, goal, robot_width: 1 }
  design_of(layout, kind, deliberately_unreachable)
}

// The tests of likeness start from this one, and call it scene A. C is its chair.
pub const scene_a = Layout {
  grid: ["TTT.....SS", "TTT.....SS", "..........", "....C.....", "B........."],
  start: Cell { row: 2, column: 0 },
  goal: Cell { row: 2, column: 9 },
  robot_width: 1,
}

// It's A with its chair moved.
pub fn scene_m() -> Layout {
  painted(without(scene_a, "C"), 'C', (r, c) => r == 3 and c == 6)
}

fn redrawn(
  layout: Layout,
  height: Int,
  width: Int,
  mark: fn(Int, Int) -> u8,
  moved: fn(Int, Int) -> Cell,
) -> Layout {
  Layout {
    grid: List.filled_by(height, r => List.filled_by(width, c => "{Char(mark(r, c))}").join("")),
    start: moved(layout.start.row, layout.start.column),
    goal: moved(layout.goal.row, layout.goal.column),
    robot_width: layout.robot_width,
  }
}

pub fn painted(layout: Layout, mark: u8, is_painted: fn(Int, Int) -> Bool) -> Layout {
  grid = layout.grid
  redrawn(
    layout,
    grid.size,
    grid[0].size,
    (r, c) => if is_painted(r, c) { mark } else { grid[r][c] },
    (row, column) => Cell { row, column },
  )
}

pub fn without(layout: Layout, furniture: Str) -> Layout {
  painted(layout, '.', (r, c) => furniture.bytes.has(layout.grid[r][c]))
}

pub fn quarter_turned(layout: Layout) -> Layout {
  last = layout.grid.size - 1
  redrawn(
    layout,
    layout.grid[0].size,
    last + 1,
    (r, c) => layout.grid[last - c][r],
    (r, c) => Cell { row: c, column: last - r },
  )
}

pub fn mirrored(layout: Layout) -> Layout {
  last = layout.grid[0].size - 1
  redrawn(
    layout,
    layout.grid.size,
    last + 1,
    (r, c) => layout.grid[r][last - c],
    (r, c) => Cell { row: r, column: last - c },
  )
}

pub fn enlarged(layout: Layout, scale: Int) -> Layout {
  redrawn(
    layout,
    layout.grid.size * scale,
    layout.grid[0].size * scale,
    (r, c) => layout.grid[r / scale][c / scale],
    (r, c) => Cell { row: r * scale, column: c * scale },
  )
}

pub fn ringed(layout: Layout, mark: u8) -> Layout {
  redrawn(
    layout,
    layout.grid.size + 2,
    layout.grid[0].size + 2,
    (r, c) => layout.grid.get(r - 1)?.get(c - 1) else mark,
    (r, c) => Cell { row: r + 1, column: c + 1 },
  )
}

// Adds columns of floor on the left.
pub fn widened(layout: Layout, columns: Int) -> Layout {
  redrawn(
    layout,
    layout.grid.size,
    layout.grid[0].size + columns,
    (r, c) => layout.grid[r].get(c - columns) else '.',
    (r, c) => Cell { row: r, column: c + columns },
  )
}

// A's look-alikes, and then some scenes that fall short, each with its likeness to A.
pub fn variants_of_a() -> List<(Layout, Int)> {
  [
    (quarter_turned(scene_m()), 84),
    (ringed(ringed(scene_a, '#'), '.'), 100),
    (painted(ringed(scene_a, '#'), '.', (r, c) => r == 0 and c == 0), 100),
    (enlarged(scene_a, 4), 100),
    (enlarged(scene_m(), 2), 84),
    (widened(scene_a, 1), 100),
    (divided_a(), 70),
    (painted(scene_a, 'B', (r, c) => r == 4 and c < 9), 60),
    (without(scene_a, "SC"), 58),
    (without(scene_a, "T"), 50),
    (without(scene_a, "TC"), 41),
    (widened(scene_a, 2), 0),
    (enlarged(scene_a, 5), 0),
  ]
}

// Its goal can't be reached.
pub fn divided_a() -> Layout { painted(scene_a, 'D', (_, c) => c == 5) }
