// Draws the plan with . for an open cell and # for a blocked one. With no plan, there are no rows.
fn drawing(grid: Grid, start: (Int, Int), goal: (Int, Int)) -> List<Text> {
  (from, to) = (Cell { row: start.0, column: start.1 }, Cell { row: goal.0, column: goal.1 })
  plan = plan_of(grid, from, to) else return []
  List.filled_by(plan.height, row => {
    List.filled_by(plan.width, column => if plan.is_set(row, column) { "." } else { "#" }).join("")
  })
}

test "a plan leaves out the walls, and the floor outside them" {
  grid: Grid = ["......", ".####.", ".#..#.", ".#T.#.", ".####."]
  expect drawing(grid, (2, 2), (3, 3)) == ["..", "#."]
}

test "floor that's only joined across a corner is blocked" {
  expect drawing([".T.", "T..", "..."], (2, 0), (0, 2)) == ["##.", "#..", "..."]
}

test "the floor around the goal is open, even if the start isn't joined to it" {
  expect drawing(["..D.D..D."], (0, 0), (0, 5)) == ["..###.."]
}

test "a start or a goal that isn't on floor opens nothing" {
  expect drawing([".T.."], (0, 1), (0, 3)) == [".."]
  expect drawing([".T.."], (0, 0), (0, 1)) == ["."]
  expect drawing([".T.."], (0, 1), (0, 1)).is_empty()
}
