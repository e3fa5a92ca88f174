// A server whose practice collection is so large that accepting a scene into test is slow.
import exec
import tasks
import web
import ./harness { Cell, Layout, Team, enter, hire, start_with }

const corner = Cell { row: 0, column: 0 }

// Scene A (see src/rooms.tests), with its chair in this column. Any two of these are look-alikes.
pub fn lounge(chair: Int) -> Layout {
  seats = ".".repeat(chair) + "C" + ".".repeat(9 - chair)
  Layout {
    grid: ["TTT.....SS", "TTT.....SS", "..........", seats, "B........."],
    start: Cell { row: 2, column: 0 },
    goal: Cell { row: 2, column: 9 },
    robot_width: 1,
  }
}

// It's like neither a lounge nor a maze.
pub const closet = Layout { grid: ["..", ".S"], start: corner, goal: corner, robot_width: 1 }

// Every odd column is a wall, with a gap at the bottom and the top by turns.
fn maze() -> Layout {
  grid = List.filled_by(
    256,
    row => List
      .filled_by(256, column => {
        gap = if column % 4 == 1 { 255 } else { 0 }
        if column % 2 == 1 and row != gap { "#" } else { "." }
      })
      .join(""),
  )

  Layout { grid, start: corner, goal: corner, robot_width: 1 }
}

pub fn start() -> exec.Child {
  start_with([exec.Variable { name: "DAILY_SCENES", value: "1000000" }])
}

// The two teams differ only in their custodians, cy and cal. The stranger has no role.
pub data Cast { admin: web.Client, team: Team, rivals: Team, stranger: web.Client }

pub fn Cast.new() -> Cast {
  admin = enter("/login", "root")
  team = Team {
    designer: hire(admin, "dee", "designer"),
    reviewer: hire(admin, "rae", "reviewer"),
    custodian: hire(admin, "cy", "custodian"),
  }

  rivals = Team { ..Team.log_in(), custodian: hire(admin, "cal", "custodian") }
  Cast { admin, team, rivals, stranger: enter("/join", "sam") }
}

// Adds mazes to practice until an idle server takes at least this long to accept a scene into test,
// and returns how long that is.
pub fn Cast.slow_down_to(self, least: Duration, mazes_at_a_time: Int) -> Duration {
  layout = maze()
  loop {
    _ = tasks.map_index(mazes_at_a_time, max_tasks: 4, _ => {
      if @team.accept(@team.approved(layout), "practice") != "accepted" {
        panic("a maze was refused")
      }
    })

    id = @team.approved(closet)
    began = Clock.monotonic()
    if @team.accept(id, "test") != "accepted" { panic("an idle server refused a scene") }
    taken = Clock.monotonic() - began
    if taken >= least { return taken }
  }
}

pub fn Cast.publish_as_stranger(self) {
  call = web.Request { method: "POST", effect: :once }
  if @stranger.send("/releases", call) is not :response(web.Response { status: 403, .. }) {
    panic("the stranger didn't get 403")
  }
}
