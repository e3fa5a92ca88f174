// Accepting and declining scenes, and keeping a room's copies on one side of the divide.
import json
import tasks
import server/scenarios
import /src/main { crash_and_restart, with_server }
import /src/rooms { design, galley, mirrored_galley, rotated_galley, study }
import ./helpers/calls { accept, appoint, decline, hire, is_wrong_stage, submit, with_key }
import ./helpers/team { Team }

test "only a custodian who is new to a scene places it, once, after its review" with scenarios {
  with_server(() => {
    team = Team()
    expect accept(team.custodian, team.submitted(design(study)), "test").status() == 409

    path = team.approved(design(galley))
    for person in [team.designer, team.reviewer] {
      expect accept(person, path, "test").text_at("error") == "wrong_role"
      expect decline(person, path).text_at("error") == "wrong_role"
      _ = appoint(team.admin, person.name, "custodian")
      expect accept(person, path, "test").text_at("error") == "own_work"
    }

    expect accept(team.custodian, path, "test").status() == 200
    expect accept(team.custodian, path, "practice").text_at("error") == "wrong_stage"
    expect decline(team.custodian, path).text_at("error") == "wrong_stage"
  })
}

test "a repeated acceptance gets its first reply, even while the first is under way"
    with scenarios {
  with_server(() => {
    team = Team()
    path = team.approved(design(galley))
    retrying = with_key(team.custodian, "key")
    replies = simulate(only: [], () => tasks.map_index(2, _ => accept(retrying, path, "test")))
    last = accept(retrying, path, "test")
    expect last.status() == 200 and replies.all(it => it.body == last.body)
    expect is_wrong_stage(accept(team.custodian, path, "test"))
  })
}

test "a copy of a room can only join the collection that the room is in" with scenarios {
  (home, other) = each(("practice", "test"), ("test", "practice"))
  with_server(() => {
    team = Team()
    original = team.accepted(design(galley), home)
    crash_and_restart()
    for grid in [galley, rotated_galley, mirrored_galley] {
      path = team.approved(design(grid, :office))
      shown = team.custodian.get(path)
      expect original.ends_with(shown.text_at("copy_of.id"))
      expect shown.text_at("copy_of.collection") == home
      expect accept(team.custodian, path, other).text_at("error") == "crosses_divide"
      expect accept(team.custodian, path, home).text_at("status") == "accepted"
    }

    _ = team.accepted(design(study), other)
  })
}

test "when two custodians send copies to opposite sides at once, only one succeeds" with scenarios {
  with_server(() => {
    team = Team()
    custodians = [team.custodian, hire(team.admin, "cal", "custodian")]
    paths = [team.approved(design(galley)), team.approved(design(mirrored_galley))]
    statuses = simulate(only: [], () => {
      tasks.map_index(2, i => accept(custodians[i], paths[i], ["practice", "test"][i]).status())
    })

    expect statuses.has(200) and statuses.has(409)
  })
}

test "every role sees a practice room, and is told of a copy of one" with scenarios {
  with_server(() => {
    team = Team()
    path = team.accepted(design(galley), "practice")
    dan = hire(team.admin, "dan", "designer")
    for person in [dan, team.reviewer] {
      expect person.get(path).json_at("layout.grid") == json.encode(galley)
    }

    expect not dan.get(path).contains("copy_of")
    expect path.ends_with(submit(dan, design(rotated_galley)).text_at("copy_of.id"))
  })
}
