// Has others write while a scene is compared with a large collection. An acceptance that held up
// their writes would fail once they'd waited ten seconds, so each has to go first, and to count.
import exec
import tasks
import web
import ./cast { Cast }
import ./harness { huge_quota, start }
import ./rooms { closet, lounge }
import ./team { enter }

type Interruption =
  | refused_write
  | login
  | submission
  | release
  | decline
  | withdrawal
  | look_alike
  | dismissal

table outcome_after(interruption: Interruption) -> Str {
  :decline or :withdrawal => "wrong_stage"
  :look_alike             => "too_similar"
  :dismissal              => "no_role"
  else                    => "accepted"
}

fn interrupt(cast: Cast, interruption: Interruption, id: Str) {
  match interruption {
    :refused_write => cast.publish_as_stranger()
    :login => _ = enter("/login", "rae")
    :submission => _ = cast.team.approved(closet)
    :release => cast.rivals.publish()
    :decline => cast.rivals.decline(id)
    :withdrawal => _ = cast.team.withdraw(id)
    :look_alike => if cast.rivals.accept(cast.team.approved(lounge(6)), "practice") != "accepted" {
      panic("the look-alike didn't go first")
    }
    :dismissal => _ = cast.admin.request("/people/cy/role", web.Request { method: "DELETE" })
  }
}

fn main() {
  server = start([huge_quota])
  cast = Cast()
  taken = cast.slow_down_to(1.5s, mazes_at_a_time: 500)
  for interruption in Interruption.all {
    id = cast.team.approved(if interruption is :look_alike { lounge(4) } else { closet })
    began = Clock.monotonic()
    ((outcome, accepted_at), interrupted_at) = tasks.all(
      () => (cast.team.accept(id, "test"), Clock.monotonic()),
      () => {
        _ = tasks.sleep(taken / 20)
        interrupt(cast, interruption, id)
        Clock.monotonic()
      },
    )

    lead = accepted_at - interrupted_at
    if lead < (accepted_at - began) / 4 { panic("a {interruption.name} had to wait") }
    if outcome != outcome_after(interruption) { panic("a {interruption.name} led to {outcome}") }
  }

  _ = exec.stop(server, :term, 10s)
}
