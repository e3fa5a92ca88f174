// The rooms that the scripts on slow acceptances share.
import ./team { Cell, Layout }

const corner = Cell { row: 0, column: 0 }

// Scene A (see src/rooms.tests), with its chair in this column. Any two of these are look-alikes.
pub fn lounge(chair: Int) -> Layout {
  seats = ".".repeat(chair) + "C" + ".".repeat(9 - chair)
  Layout {
    grid: ["TTT.....SS", "TTT.....SS", "..........", seats, "B........."],
    start: Cell { row: 2, column: 0 },
    goal: Cell { row: 2, column: 9 },
    robot_width: 1,
  }
}

// It's like neither a lounge nor a maze.
pub const closet = Layout { grid: ["..", ".S"], start: corner, goal: corner, robot_width: 1 }

// Every odd column is a wall, with a gap at the bottom and the top by turns.
pub fn maze() -> Layout {
  grid = List.filled_by(
    256,
    row => List
      .filled_by(256, column => {
        gap = if column % 4 == 1 { 255 } else { 0 }
        if column % 2 == 1 and row != gap { "#" } else { "." }
      })
      .join(""),
  )

  Layout { grid, start: corner, goal: corner, robot_width: 1 }
}
