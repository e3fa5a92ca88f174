// A search for requests that the server mishandles.
import server/access_test { Customer }
import server/request_search
import server/scenarios
import /src/main { with_server }
import /src/rooms { design, galley, mirrored_galley, rotated_galley, study, walled }
import ./helpers/calls { decline, hire, log_in, reject, withdraw }
import ./helpers/team { Team }

// Takes scenes to every stage, so that the search has each to start from.
fn set_up_team(name: Str) -> Customer {
  admin = log_in("root")
  team = Team {
    admin,
    designer: hire(admin, "{name}-d", "designer"),
    reviewer: hire(admin, "{name}-r", "reviewer"),
    custodian: hire(admin, "{name}-c", "custodian"),
  }.after_password_request()

  _ = team.submitted(design(walled))
  _ = team.submitted(design(rotated_galley))
  _ = reject(team.reviewer, team.submitted(design(study)))
  _ = team.approved(design(mirrored_galley))
  _ = withdraw(team.designer, team.submitted(design(study)))
  _ = decline(team.custodian, team.approved(design(study)))
  _ = team.accepted(design(galley), "test")
  _ = team.accepted(design(study), "practice")
  _ = team.publish()
  Customer { people: [admin, team.custodian, team.reviewer, team.designer] }
}

test "no sequence of requests breaks a rule or gets a 500" (seed: request_search.Seed)
    with scenarios {
  set_time_limit(5m)
  request_search.run(with_server, seed, set_up_team)
}
