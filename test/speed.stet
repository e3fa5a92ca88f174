// Times accepting a scene, and listing those that are similar to it, across from a large
// collection.
import exec
import random
import ./harness { small_memory, start }
import ./team { Cell, Layout, Team, enter, hire }

const scenes_per_designer = 100  // to stay under the quota

// A sixth of it is furniture, apart from the top row, which the robot goes along.
fn cluttered(side: Int, seed: Int) -> Layout {
  var rng = random.new(seed)
  grid = List.filled_by(side, row => {
    List.filled_by(side, _ => if row > 0 and rng.below(6) == 0 { "S" } else { "." }).join("")
  })

  goal = Cell { row: 0, column: side - 1 }
  Layout { grid, start: Cell { row: 0, column: 0 }, goal, robot_width: 1 }
}

// The new scene is like none of the others, so it has to be compared with them all.
fn check_speed(team: Team, side: Int) {
  id = team.approved(cluttered(side, seed: 0))
  began = Clock.monotonic()
  if not team.similar(id).is_empty() { panic("an unlike scene was listed") }
  listed = Clock.monotonic()
  if team.accept(id, "practice") != "accepted" { panic("an unlike scene was refused") }
  if Clock.monotonic() - listed >= 2s { panic("accepting took too long") }
  if listed - began >= 2s { panic("listing took too long") }
}

fn main() {
  server = start([small_memory])
  admin = enter("/login", "root")
  var team = Team.hired_by(admin)

  // The second round keeps the first one's scenes, each of which then has to be enlarged.
  for (count, side) in [(2_000, 64), (200, 256)] {
    for batch in 0..count / scenes_per_designer {
      for i in 0..scenes_per_designer {
        id = team.approved(cluttered(side, seed: 1 + batch * scenes_per_designer + i))
        if team.accept(id, "test") != "accepted" { panic("the collection wasn't filled") }
      }

      team.designer = hire(admin, "dan-{side}-{batch}", "designer")
    }

    check_speed(team, side)
  }

  _ = exec.stop(server, :term, 10s)
}
