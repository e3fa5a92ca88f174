// Has others write during acceptances that take an idle server 15 to 25 seconds. It takes some
// minutes and about 3 GB, so the gate doesn't run it. README.md says how to.
import exec
import tasks
import ../test/cast { Cast }
import ../test/harness { huge_quota, start }
import ../test/rooms { closet, lounge }
import ../test/team { enter }

fn check_bystanders(cast: Cast, seconds: Int) {
  id = cast.team.approved(closet)
  (outcome, _, _) = tasks.all(
    () => cast.team.accept(id, "test"),
    () => tasks.map_index(seconds, i => {
      _ = tasks.sleep(1s * (i + 1))
      cast.publish_as_stranger()
    }),
    () => {
      _ = tasks.sleep(1s)
      _ = cast.team.approved(closet)
      _ = enter("/login", "rae")
    },
  )

  if outcome != "accepted" { panic("others' writes made an acceptance fail") }
}

fn check_look_alikes(cast: Cast) {
  (a, b) = (cast.team.approved(lounge(4)), cast.team.approved(lounge(6)))
  (first, second) = tasks.all(
    () => cast.team.accept(a, "test"),
    () => {
      _ = tasks.sleep(1s)
      cast.rivals.accept(b, "practice")
    },
  )

  if [first, second].sorted() != ["accepted", "too_similar"] {
    panic("of two look-alikes, there wasn't just one that joined")
  }
}

fn main() {
  server = start([huge_quota])
  cast = Cast()
  taken = cast.slow_down_to(15s, mazes_at_a_time: 4_000)
  Console.print("An idle server accepts a scene in {taken}.")
  check_bystanders(cast, taken.seconds())
  check_look_alikes(cast)
  _ = exec.stop(server, :term, 10s)
}
