// Starts the built server on data that was written by the last build in which no scene could be
// withdrawn. It has dee's scene A (see src/rooms.tests) in review.
import exec
import ./harness { small_memory, start, unpack }
import ./team { Scene, Team }

const saved_files = embed "older_waiting/"
const a = "8063485c60d162e63fd99d31d29edba4"

fn status(team: Team) -> Text { team.designer.get_json<Scene>("/scenes/{a}").status }

fn main() {
  unpack(saved_files)
  var server = start([small_memory])
  team = Team.log_in()
  if status(team) != "in_review" { panic("the older scene isn't in review") }
  if team.withdraw(a) != "withdrawn" { panic("the older scene wasn't withdrawn") }

  _ = exec.stop(server, :kill, 0s)
  server = start([small_memory])
  if status(team) != "withdrawn" { panic("the withdrawal was lost") }
  _ = exec.stop(server, :term, 10s)
}
