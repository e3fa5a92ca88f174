// The people who make accepting a scene slow, and who then write while that's under way.
import tasks
import web
import ./rooms { closet, maze }
import ./team { Team, enter, hire }

// The two teams differ only in their custodians, cy and cal. The stranger has no role.
pub data Cast { admin: web.Client, team: Team, rivals: Team, stranger: web.Client }

pub fn Cast.new() -> Cast {
  admin = enter("/login", "root")
  team = Team.hired_by(admin)
  rivals = Team { ..Team.log_in(), custodian: hire(admin, "cal", "custodian") }
  Cast { admin, team, rivals, stranger: enter("/join", "sam") }
}

// Adds mazes to practice until an idle server takes at least this long to accept a scene into test,
// and returns how long that is.
pub fn Cast.slow_down_to(self, least: Duration, mazes_at_a_time: Int) -> Duration {
  layout = maze()
  loop {
    _ = tasks.map_index(mazes_at_a_time, max_tasks: 4, _ => {
      if @team.accept(@team.approved(layout), "practice") != "accepted" {
        panic("a maze was refused")
      }
    })

    id = @team.approved(closet)
    began = Clock.monotonic()
    if @team.accept(id, "test") != "accepted" { panic("an idle server refused a scene") }
    taken = Clock.monotonic() - began
    if taken >= least { return taken }
  }
}

pub fn Cast.publish_as_stranger(self) {
  call = web.Request { method: "POST", effect: :once }
  if @stranger.send("/releases", call) is not :response(web.Response { status: 403, .. }) {
    panic("the stranger didn't get 403")
  }
}
