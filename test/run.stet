// Takes the largest rooms through the built server, from submission to a release, with a kill on
// the way, and then has a runaway designer try to fill its memory.
import exec
import json { Json }
import tasks
import unix
import web
import ./harness { launch, small_memory, start }
import ./team { Cell, Design, Layout, Scene, Team, enter, hire }

const side = 256

data Coverage { missing_kinds: List<Text> }
data Release is Json { number: Int, practice: Coverage, test: Coverage }

// A room that the robot has to cross from one corner to the opposite one.
fn hall(robot_width: Int, is_blocked: fn(Int, Int) -> Bool) -> Layout {
  grid = List.filled_by(side, row => {
    List.filled_by(side, column => if is_blocked(row, column) { "S" } else { "." }).join("")
  })

  far = side - robot_width
  Layout {
    grid,
    start: Cell { row: 0, column: 0 },
    goal: Cell { row: far, column: far },
    robot_width,
  }
}

// A scenario can't try this, since it takes an empty setting for none.
fn check_empty_quota() {
  server = launch([exec.Variable { name: "DAILY_SCENES", value: "" }])
  if Exec.stream(server, :output)?.next() is not none or Exec.wait(server) is not :exited(2) {
    panic("an empty DAILY_SCENES wasn't refused")
  }
}

// If they were all saved, these would take more than the server's memory.
fn flood(runaway: web.Client) {
  body = json.encode(Design { layout: hall(1, (row, _) => row == 1) })
  call = web.Request { method: "POST", body: :json(body), effect: :once }
  batches = tasks.map_index(12, _ => List.filled_by(500, _ => {
    :response(reply) = runaway.send("/scenes", call) else panic("a scene got no reply")
    reply.status
  }))

  saved = batches.sum(statuses => statuses.count(it => it == 201))
  refused = batches.sum(statuses => statuses.count(it => it == 429))
  if saved != 200 or refused != 5_800 { panic("the flood wasn't stopped at 200 scenes") }
}

fn main() {
  check_empty_quota()
  var server = start([small_memory])
  admin = enter("/login", "root")
  team = Team.hired_by(admin)

  // The longest route, the most cells to visit, and the robots that take the most work to fit.
  rooms = [
    (
      hall(1, (row, column) => row % 2 == 1 and column != if row % 4 == 1 { 0 } else { side - 1 }),
      "test",
    ),
    (hall(1, (_, _) => false), "practice"),
    (hall(side / 3, (_, _) => false), "practice"),
    (hall(side, (_, _) => false), "practice"),
  ]
  var ids = List<Text>()
  for (layout, collection) in rooms {
    id = team.approved(layout)
    if team.accept(id, collection) != "accepted" { panic("one of the largest rooms was refused") }
    ids.push(id)
  }

  team.publish()
  _ = exec.stop(server, :kill, 0s)
  server = start([small_memory])

  for i, id in ids {
    if team.custodian.get_json<Scene>("/scenes/{id}").layout != rooms[i].0 {
      panic("a room is lost")
    }
  }

  if team.designer.get_json<Scene>("/scenes/{ids[0]}").layout is not none {
    panic("the test room leaked")
  }

  release = team.custodian.get_json<Release>("/releases/1")
  if release.practice.missing_kinds.size != 7 or release.test.missing_kinds.size != 7 {
    panic("the release's report is wrong")
  }

  waiting = team.approved(rooms[1].0)
  flood(hire(admin, "dan", "designer"))
  if team.accept(waiting, "practice") != "accepted" { panic("the flood stopped other work") }
  team.publish()

  // On Windows, :term is a kill.
  stopped = exec.stop(server, :term, 10s)
  if stopped is not :exited(0) and Process.system() is not :windows {
    panic("the server didn't stop cleanly")
  }
}
