// The admin's routes for giving people their roles.
import error
import json { Json }
import server/http { Request, Response, Staff }
import server/verbs { Verbs }
import ./state { admin_rank, database, Role }

pub fn add_routes(edit router: http.Router<Text>) {
  router.write("PUT /people/:name/role", appoint)
}

data Person { name: Text, role: Role? }
Person is Json { writes_null = true }

data Appointment is Json { role: Role }

fn appoint(admin: Staff<Text>, request: Request, name: Str, wanted: Appointment) -> Response {
  database.write(request, admin, (state, tx) => {
    member = error.found(tx.members.by_name(name))
    if member.id == tx.user_id or member.role >= admin_rank {
      fail error.conflict("An admin can't hold a role.", code: "is_admin")
    }

    state.roles.put(member.id, wanted.role)
    tx.withhold_stored_responses(member.id)
    http.json_of(200, Person { name: member.name, role: wanted.role })
  })
}
