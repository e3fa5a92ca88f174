import ./floor { Grid }

fn at(row: Coordinate, column: Coordinate) -> Cell { Cell { row, column } }

test "a robot gets through a door as wide as itself, and no narrower" {
  floor = Floor.of(["...#...", ".......", ".......", "...#..."])
  expect reach(floor, 2, at(0, 0), at(0, 4)) == :reachable
  expect reach(floor, 3, at(0, 0), at(0, 4)) == :unreachable
}

test "a robot doesn't squeeze between two corners" {
  expect reach(Floor.of([".T", "C."]), 1, at(0, 0), at(1, 1)) == :unreachable
  expect reach(Floor.of(["..T", "...", "C.."]), 2, at(0, 0), at(1, 1)) == :unreachable
}

test "the whole robot has to fit at the start and at the goal" {
  floor = Floor.of(["....", "...T"])
  expect reach(floor, 2, at(0, 0), at(0, 0)) == :reachable
  expect reach(floor, 2, each(at(0, 2), at(1, 0), at(9, 9)), at(0, 0)) == :start_blocked
  expect reach(floor, 2, at(0, 0), each(at(0, 2), at(1, 0), at(9, 9))) == :unreachable
  expect reach(floor, 3, at(0, 0), at(0, 0)) == :start_blocked
}

test "a route may wind in all four directions" {
  spiral: Grid = [".....", "####.", "...#.", ".###.", "....."]
  expect reach(Floor.of(spiral), 1, at(0, 0), at(2, 2)) == :reachable
}
