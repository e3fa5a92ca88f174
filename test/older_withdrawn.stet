// Starts the built server on data that was written by the last build to hide a test scene's
// withdrawal from custodians. It has scene A (see src/rooms.tests) in test and in release 1, and
// dee has withdrawn it. Eight more scenes are in review, six of them from one millisecond.
import exec
import web
import ./harness { small_memory, start, unpack }
import ./team { Team, listed }

const saved_files = embed "older_withdrawn/"
const a = "515d08ff3abc4509eccb69abed29dd20"

fn is_warned(person: web.Client, path: Url) -> Bool {
  person.get(path).body.contains(`"withdrawn_by_designer":true`)
}

fn main() {
  unpack(saved_files)
  server = start([small_memory])
  team = Team.log_in()
  if not is_warned(team.custodian, "/scenes/{a}")
      or not is_warned(team.custodian, "/releases/1/test") {
    panic("the custodian isn't told of the older withdrawal")
  }

  if is_warned(team.reviewer, "/scenes/{a}") {
    panic("the reviewer is told that it's a test scene")
  }

  titles = listed(team.reviewer, "/queue").map(it => it.title)
  if titles.join("") != "adbechgf" {
    panic("the older scenes aren't in the order that they were saved")
  }

  _ = exec.stop(server, :term, 10s)
}
