// What a designer submits, and the checks that it gets before any person looks at it.
import json { Json }
import ./copies
import ./floor { Cell, Floor, Grid }
import ./plan { Plan, plan_of }
import ./reach { RobotWidth, fits, has_route }
import ./scene { Fault, Kind, Title }

// The part of a scene that's secret once it's in the test collection.
pub data Layout is Json { grid: Grid, start: Cell, goal: Cell, robot_width: RobotWidth }
  where is_inside(grid, start), "must have its start inside the grid",
    is_inside(grid, goal), "must have its goal inside the grid"

fn is_inside(grid: Grid, cell: Cell) -> Bool { cell.row < grid.size and cell.column < grid[0].size }

pub fn Layout.plan(self) -> Plan? { plan_of(@grid, @start, @goal) }

pub data Design is Json {
  title: Title,
  kind: Kind,
  layout: Layout,
  deliberately_unreachable: Bool = false,
}

// The robot fits where it starts, and can reach its goal unless the designer says that it can't.
pub spec fn Layout.is_sound(self, deliberately_unreachable: Bool) -> Bool {
  @fits_at_start() and @reaches_goal() != deliberately_unreachable
}

// What this fault's notice tells the designer is true.
pub spec fn Layout.has_fault(self, deliberately_unreachable: Bool, fault: Fault) -> Bool {
  match fault {
    :start_blocked => not @fits_at_start()
    :goal_unreachable => @fits_at_start() and not @reaches_goal() and not deliberately_unreachable
    :goal_reachable => @fits_at_start() and @reaches_goal() and deliberately_unreachable
  }
}

spec fn Layout.fits_at_start(self) -> Bool {
  opaque
  fits(Floor.of(@grid), @robot_width, @start.row, @start.column)
}

spec fn Layout.reaches_goal(self) -> Bool {
  opaque
  has_route(Floor.of(@grid), @robot_width, @start, @goal)
}

// Only `inspect` makes one of these.
pub type Inspection {
  pub readonly design: Design,
  pub readonly fault: Fault?,
  pub readonly fingerprint: Text,
}
  claim (@fault is none) == @design.layout.is_sound(@design.deliberately_unreachable)
  claim if @fault is some(found) {
    @design.layout.has_fault(@design.deliberately_unreachable, found)
  }
  claim @fingerprint == copies.fingerprint(Floor.of(@design.layout.grid))

pub fn inspect(design: Design) -> Inspection {
  Layout { grid, start, goal, robot_width } = design.layout
  floor = Floor.of(grid)
  fault = fault_for(reach.reach(floor, robot_width, start, goal), design.deliberately_unreachable)
  Inspection { design, fault, fingerprint: copies.fingerprint(floor) }
}

table fault_for(found: reach.Reach, deliberately_unreachable: Bool) -> Fault? {
  :start_blocked | _     => :start_blocked
  :unreachable   | false => :goal_unreachable
  :unreachable   | true  => none
  :reachable     | false => none
  :reachable     | true  => :goal_reachable
}
