// A service that admits simulated rooms to a robot's practice and test collections.
//
// What must never happen, in the order of the rules in NOTES.md, and what stops it:
// 1. A room and its copy are on opposite sides of the divide. copies.stet gives them one
//    fingerprint, `State.rules` keeps a fingerprint on one side, and divide.stet joins the two.
//    Or a scene joins a collection while the other has a look-alike of it. `State.accept` refuses
//    that, by the comparison in screening.stet, and `State.rules` has every change prove it.
// 2. Likeness depends on which plan is laid on which, or how one is turned. symmetry.stet rules
//    that out.
// 3. An undeclared unreachable goal gets in. Every change has to prove that each scene's verdict is
//    true of its saved layout (valid.stet), which rests on the claims of reach.stet.
// 4. Anyone but a custodian learns a secret. Replies about scenes are made in access.stet, under
//    its claims, only `State.similar` gives a likeness, and notices have the fixed words in
//    scene.stet. secrecy.stet proves that what outsiders are told depends on no secret.
// 5. A scene skips a step, or one person takes two of them. `State.allows_step` refuses that.
// 6. Someone withdraws another person's scene, or a withdrawn one goes on to be approved or
//    accepted. `State.allows_step` refuses both, and withdrawals.stet has every change prove it.
// 7. A release changes, takes the wrong number or has a false report. `State.rules` refuses the
//    first two, and reports.stet rules out the third.
// 8. A submission takes someone over the quota. `State.rules` refuses that, by quota.stet's count.
// 9. An old password or token outlasts a change of password. server/members ends both in one
//    change.
// 10. A replaced admin has any power. people.stet takes their rank in the change that adds the next
//    one, and `State.rules` lets no change give it back.
// 11. A start adds an admin with a password that sign-up would refuse. people.stet checks it first.
import cores
import settings
import system
import server/auth
import server/config
import server/http
import server/members
import server/rules
import server/saved_state
import ./accounts
import ./people
import ./release_routes
import ./scene_routes
import ./state { admin_rank, database, default_quota, Quota }

// Nobody who already has an account is made an admin.
claim before members.set_role(_, _, rank, _, _) { rank < admin_rank }

fn add_routes(edit router: http.Router<Text>) {
  accounts.add_routes(edit router)
  people.add_routes(edit router)
  scene_routes.add_routes(edit router)
  release_routes.add_routes(edit router)
  router.health("/healthz", () => true)
}

fn sign_in(request: http.SignInRequest) -> auth.SignIn<Text> {
  members.identify_caller(request, database.members())
}

// `settings.int` would take an empty value for one that isn't set.
fn read_quota() -> Quota {
  setting = Env.get("DAILY_SCENES") else return default_quota
  if setting.to_int() is some(number) and number >= 1 { return number }
  fail settings.invalid("DAILY_SCENES", "it has to be a whole number of 1 or more")
}

fn main() {
  system.private_file_modes()  // so that this machine's other users can't read the secret rooms
  host = settings.host("HOST") else "127.0.0.1"
  port = settings.port("PORT") else 8080
  quota = read_quota()
  http_config = http.Config { max_body: 65_536, staff_role: admin_rank, logged_params: ["id"] }

  // Check the settings first, since opening the data may upgrade it, and that can't be undone.
  http_config.validate(host)
  with saved_state.Store = database.open() {
    if database.state().quota != quota {
      database.change(rules.no_caller(), (state, tx) => {
        tx.allow_when_full()  // A full store is a likely reason for a new quota.
        state.set_quota(quota)
      })
    }

    people.install_admin()
    cores.each(config.core_count(port), _ => {
      http.serve(
        host,
        port,
        http_config,
        sign_in,
        http.coded_errors,
        add_routes,
        store: database.upkeep(),
      )
    })
  }
}
