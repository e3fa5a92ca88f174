// Whether a robot can get from one cell to another.
//
// The robot is a square of `size` by `size` cells, and is said to be at its top left cell. It moves
// one cell at a time: up, down, left or right.
import ./floor { Cell, Coordinate, Floor, max_side }

pub type RobotWidth = Int where 1 <= it <= max_side

// Every cell under the robot is free.
pub spec fn fits(floor: Floor, size: Int, row: Int, column: Int) -> Bool {
  every r in row..row + size { fits_across(floor, size, r, column) }
}

spec fn fits_across(floor: Floor, size: Int, row: Int, column: Int) -> Bool {
  every c in column..column + size { floor.has_space(row, c) }
}

spec fn is_step(from: Cell, to: Cell) -> Bool {
  (from.row - to.row).abs() + (from.column - to.column).abs() == 1
}

spec data Route { cells: List<Cell> }

spec fn is_route(floor: Floor, size: Int, route: [Cell], start: Cell, goal: Cell) -> Bool {
  route.size > 0
    and route[0] == start
    and route[route.size - 1] == goal
    and (every i in 0..route.size { fits(floor, size, route[i].row, route[i].column) })
    and (every i in 1..route.size { is_step(route[i - 1], route[i]) })
}

pub spec fn has_route(floor: Floor, size: Int, start: Cell, goal: Cell) -> Bool {
  any route: Route { is_route(floor, size, route.cells, start, goal) }
}

pub type Reach = start_blocked | unreachable | reachable

pub fn reach(floor: Floor, size: RobotWidth, start: Cell, goal: Cell) -> Reach {
  claim (result is :start_blocked) == not fits(floor, size, start.row, start.column)
  claim (result is :reachable) == has_route(floor, size, start, goal)

  places = standing_places(floor, size)
  if not places.is_free(start.row, start.column) { return :start_blocked }

  var seen = Set<Cell>(), pending: List<Cell> = [start]
  seen.add(start)
  prove is_route(floor, size, [start], start, start)
  while pending.pop() is some(here) {
    invariant seen.has(start)
    invariant every cell in pending { seen.has(cell) }
    invariant every cell in seen { has_route(floor, size, start, cell) }
    invariant every cell in seen { pending.has(cell) or is_explored(floor, size, seen, cell) }

    next = steps_from(places, here).filter(cell => not seen.has(cell))
    prove every cell in next { has_route(floor, size, start, cell) } by {
      route_extends(floor, size, start, here, cell)
    }

    seen.extend(next)
    pending.extend(next)
    prove is_explored(floor, size, seen, here)
  }

  prove every route: Route {
    if is_route(floor, size, route.cells, start, goal) { seen.has(goal) }
  } by {
    route_stays_inside(floor, size, seen, route.cells, start, goal)
  }

  if seen.has(goal) { :reachable } else { :unreachable }
}

// Returns a floor whose free cells are those where the robot fits. It looks across and then down,
// so that the work for a cell grows with the robot's width, and not with its area.
fn standing_places(floor: Floor, size: RobotWidth) -> Floor {
  claim every row: Int, column: Int {
    result.has_space(row, column) == fits(floor, size, row, column)
  }

  across =
    Floor(floor.height, floor.width, (row, column) => is_free_across(floor, size, row, column))

  Floor(floor.height, floor.width, (row, column) => is_free_down(across, size, row, column))
}

fn is_free_across(floor: Floor, size: RobotWidth, row: Coordinate, column: Coordinate) -> Bool {
  claim result == fits_across(floor, size, row, column)

  every c in column..column + size { floor.is_free(row, c) }
}

fn is_free_down(floor: Floor, size: RobotWidth, row: Coordinate, column: Coordinate) -> Bool {
  claim result == every r in row..row + size { floor.has_space(r, column) }

  every r in row..row + size { floor.is_free(r, column) }
}

fn steps_from(places: Floor, here: Cell) -> List<Cell> {
  claim every cell: Cell {
    result.has(cell) == (is_step(here, cell) and places.has_space(cell.row, cell.column))
  }

  Cell { row, column } = here
  var steps = List<Cell>()
  if places.is_free(row - 1, column) { steps.push(Cell { row: row - 1, column }) }
  if places.is_free(row + 1, column) { steps.push(Cell { row: row + 1, column }) }
  if places.is_free(row, column - 1) { steps.push(Cell { row, column: column - 1 }) }
  if places.is_free(row, column + 1) { steps.push(Cell { row, column: column + 1 }) }
  steps
}

// Every step that the robot can take from this cell leads to one that has been seen.
spec fn is_explored(floor: Floor, size: Int, seen: Set<Cell>, cell: Cell) -> Bool {
  every next: Cell {
    if is_step(cell, next) and fits(floor, size, next.row, next.column) { seen.has(next) }
  }
}

proof fn route_extends(floor: Floor, size: Int, start: Cell, here: Cell, next: Cell) {
  require has_route(floor, size, start, here),
    is_step(here, next),
    fits(floor, size, next.row, next.column)
  claim has_route(floor, size, start, next)

  prove every route: Route {
    if is_route(floor, size, route.cells, start, here) { has_route(floor, size, start, next) }
  } by {
    route_is_found(floor, size, Route { cells: route.cells + [next] }, start, next)
  }
}

proof fn route_is_found(floor: Floor, size: Int, route: Route, start: Cell, goal: Cell) {
  require is_route(floor, size, route.cells, start, goal)
  claim has_route(floor, size, start, goal)
}

proof fn route_stays_inside(
  floor: Floor,
  size: Int,
  seen: Set<Cell>,
  route: [Cell],
  start: Cell,
  goal: Cell,
) {
  require seen.has(start), every cell in seen { is_explored(floor, size, seen, cell) }
  claim if is_route(floor, size, route, start, goal) { seen.has(goal) }

  if route.size > 1 {
    route_stays_inside(floor, size, seen, route[..route.size - 1], start, route[route.size - 2])
  }
}
