// Who the admin is, and their routes for giving people roles.
import error
import json { Json }
import settings
import server/account
import server/http { Request, Response, Staff }
import server/members { Member }
import server/saved_state { Draft, Tx }
import server/verbs { Verbs }
import ./accounts { is_own_name }
import ./state { admin_rank, database, Paging, Role }

// Adds an admin if ADMIN_NAME is a new name. The earlier ones lose their rank in the same change,
// so a crash can't leave both in power, or neither.
pub fn install_admin() {
  check_admin_password() catch refusal {
    if not database.members().list().items.any(it => it.role >= admin_rank) { fail refusal }
    Log.line("WARNING: the admin can't be added, and the server starts without them: {refusal}")
    return
  }

  members.add_admin_from_env_with(
    "ADMIN_NAME",
    "ADMIN_PASSWORD",
    database,
    role: admin_rank,
    (Draft { tx, .. }, added) => {
      earlier = tx.members.list().items.filter(it => it.role >= admin_rank and it.id != added.id)
      for admin in earlier {
        members.set_role(edit tx, admin.id, role: 0, members.allowed_by_app(), database)
      }
    },
  )
}

// Fails if sign-up would refuse ADMIN_PASSWORD, which the library checks less strictly. It's left
// alone if ADMIN_NAME is unset or is already an admin's.
fn check_admin_password() {
  name = Env.get("ADMIN_NAME") else return
  if name.is_empty() or (database.members().by_name(name)?.role else 0) >= admin_rank { return }

  password =
    settings.secret("ADMIN_PASSWORD") else fail settings.invalid("ADMIN_PASSWORD", "it isn't set")
  if is_own_name(password.expose(), name) {
    fail settings.invalid("ADMIN_PASSWORD", "it can't be the admin's name")
  }

  rules = account.PasswordRules {}
  _ = account.check_and_hash(
    password.expose(),
    rules,
  ) catch error.Error { status: 400, reason, .. } {
    fail settings.invalid("ADMIN_PASSWORD", reason)
  }
}

pub fn add_routes(edit router: http.Router<Text>) {
  router.read("GET /people", list)
  router.write("PUT /people/:name/role", appoint)
  router.write("DELETE /people/:name/role", dismiss)
}

data Person { name: Text, role: Role? }
Person is Json { writes_null = true }

data PeoplePage is Json { people: List<Person>, next: Text? }

fn list(_: Staff<Text>, request: Request, paging: Paging) -> PeoplePage {
  page = database.members().list(paging.from, paging.limit)
  people = database.read(request, state => {
    page.items.map(member => Person { name: member.name, role: state.roles.get(member.id) })
  })

  PeoplePage { people, next: page.next }
}

data Appointment is Json { role: Role }

fn appoint(admin: Staff<Text>, request: Request, name: Str, wanted: Appointment) -> Response {
  database.write(request, admin, (state, tx) => {
    member = find_non_admin(tx, name)
    state.roles.put(member.id, wanted.role)
    tx.withhold_stored_responses(member.id)
    http.json_of(200, Person { name: member.name, role: wanted.role })
  })
}

fn dismiss(admin: Staff<Text>, request: Request, name: Str) -> Response {
  database.write(request, admin, (state, tx) => {
    member = find_non_admin(tx, name)
    state.roles.remove(member.id)
    tx.withhold_stored_responses(member.id)
    http.empty(204)
  })
}

fn find_non_admin(tx: Tx, name: Str) -> Member {
  member = error.found(tx.members.by_name(name))
  if member.id == tx.user_id or member.role >= admin_rank {
    fail error.conflict("An admin can't hold a role.", code: "is_admin")
  }

  member
}
