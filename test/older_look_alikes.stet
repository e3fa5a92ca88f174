// Starts the built server on data that was written by the last build to allow look-alikes on
// opposite sides. It has scene A in test and M in practice (see src/rooms.tests), both in
// release 1.
import exec
import json
import web
import ./harness { small_memory, start, unpack }
import ./team { Cell, Layout, Scene, Team, listed }

const saved_files = embed "older_look_alikes/"
const a = "8f84d648fa6bd61ac738910fb7db30b1"
const m = "978e1d4b3cf733c9255f0259974d291b"
const report = `{"kinds":[{"kind":"office","scenes":1}],"missing_kinds":["kitchen","living_room","bedroom","bathroom","hallway","storeroom","workshop"]}`

fn ids_in(team: Team, list: Url) -> List<Text> { listed(team.custodian, list).map(it => it.id) }

fn check_first_release(team: Team) {
  release = json.parse(team.custodian.request("/releases/1", web.Request {}).body)
  is_unchanged = release.at("published_at").text() == "2027-01-08T01:42:11.601Z"
    and release.at("practice").json() == report
    and release.at("test").json() == report
    and ids_in(team, "/releases/1/test") == [a]
    and ids_in(team, "/releases/1/practice") == [m]
  if not is_unchanged { panic("release 1 has changed") }
}

fn main() {
  unpack(saved_files)
  server = start([small_memory])
  team = Team.log_in()
  if team.similar(a) != [(m, 84)] or team.similar(m) != [(a, 84)] {
    panic("the older scenes don't list each other")
  }

  layout = team.custodian.get_json<Scene>("/scenes/{a}").layout else panic("scene A is lost")
  again = team.approved(layout)
  if team.accept(again, "practice") != "crosses_divide" { panic("a copy crossed the divide") }
  if team.accept(again, "test") != "too_similar" { panic("an older look-alike was missed") }

  (left, right) = (Cell { row: 0, column: 0 }, Cell { row: 0, column: 1 })
  bare = team.approved(Layout { grid: [".."], start: left, goal: right, robot_width: 1 })
  if team.accept(bare, "practice") != "accepted" { panic("the older pair stopped other work") }
  if team.withdraw(a) != "withdrawn" { panic("the older test scene doesn't seem withdrawn") }

  team.publish()
  if ids_in(team, "/releases/2/test") != [a] or ids_in(team, "/releases/2/practice") != [m, bare] {
    panic("release 2 has the wrong scenes")
  }

  check_first_release(team)
  _ = exec.stop(server, :term, 10s)
}
