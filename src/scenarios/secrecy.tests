// What anyone but a custodian can learn of the test collection, and of others' scenes.
import json
import server/scenarios { Reply, TestClient, anonymous }
import server/two_worlds
import /src/floor { Grid }
import /src/main { with_server }
import /src/rooms {
  design, design_of, galley, mirrored_galley, quarter_turned, rotated_galley, scene_a, scene_m,
  study,
}
import ./helpers/calls {
  accept, appoint, decline, dismiss, hire, publish_once, reject, sign_up, submit, with_key,
  withdraw,
}
import ./helpers/team { Team }

test "only a current custodian sees a test room" with scenarios {
  with_server(() => {
    team = Team()
    path = team.accepted(design(galley), "test")
    expect team.custodian.get(path).json_at("layout.grid") == json.encode(galley)

    _ = appoint(team.admin, "cy", "reviewer")
    for person in [team.designer, team.reviewer, team.custodian] {
      shown = person.get(path)
      expect shown.text_at("status") == "approved"
      expect not shown.contains("layout") and not shown.contains("collection")
    }
  })
}

test "a copy of a test room is shown while it's in review, like any scene, and never after"
    with scenarios {
  (step, body) = each(("approve", ""), ("reject", `{"reason":"wrong_kind"}`))
  with_server(() => {
    team = Team()
    dan = hire(team.admin, "dan", "designer")
    earlier = team.submitted(design(mirrored_galley))
    secret = team.accepted(design(galley), "test")
    later = team.submitted(design(mirrored_galley))
    for path in [earlier, later] {
      expect dan.get(path).status() == 404
      for person in [team.designer, team.reviewer] {
        shown = person.get(path)
        expect shown.json_at("layout.grid") == json.encode(mirrored_galley)
        expect not shown.contains("copy_of") and not person.get(secret).contains("layout")
      }

      expect team.reviewer.post("{path}/{step}", body).status() == 200
      for person in [team.designer, team.reviewer] {
        expect not person.get(path).contains("layout")
      }
    }
  })
}

test "a copy of a test room is declined in the same words as any other scene" with scenarios {
  with_server(() => {
    team = Team()
    _ = team.accepted(design(galley), "test")
    for grid in [mirrored_galley, study] {
      path = team.approved(design(grid))
      expect decline(team.custodian, path).text_at("status") == "declined"
      shown = team.designer.get(path)
      expect shown.json_at("notice")
        == `{"reason":"not_selected","message":"The scene wasn't selected."}`
      expect not shown.contains("layout") and not shown.contains("copy_of")
    }
  })
}

fn try_to_judge(outsider: TestClient, path: Str) {
  _ = reject(outsider, path)
  _ = decline(outsider, path)
}

// Each of the next seven runs in two worlds. The outsiders then try every route, and the test fails
// if they're sent anything different.
test "no route tells an outsider that a scene joined the test collection" with scenarios {
  set_time_limit(5m)
  two_worlds.run(with_server, worlds => {
    team = Team().after_password_request()
    _ = team.accepted(design(study), "practice")
    path = team.approved(design(galley))
    _ = worlds.secretly(
      owner: team.custodian,
      outsiders: [team.designer, team.reviewer, anonymous()],
      () => accept(team.custodian, path, "test"),
    )
    for outsider in [team.designer, team.reviewer, anonymous()] { try_to_judge(outsider, path) }
    _ = team.submitted(design(mirrored_galley))
    _ = team.publish()
  })
}

test "withdrawing a scene tells no outsider whether it had joined the test collection"
    with scenarios {
  set_time_limit(5m)
  two_worlds.run(with_server, worlds => {
    team = Team().after_password_request()
    path = team.approved(design(galley))
    _ = worlds.secretly(
      owner: team.custodian,
      outsiders: [team.designer, team.reviewer],
      () => accept(team.custodian, path, "test"),
    )
    _ = team.publish()
    retrying = with_key(team.designer, "key")
    for designer in [retrying, retrying, team.designer] { _ = withdraw(designer, path) }
    for outsider in [team.designer, team.reviewer] { try_to_judge(outsider, path) }
    _ = team.submitted(design(galley))
    _ = team.publish()
  })
}

test "a designer can't find out whether a guess at a secret room was right" with scenarios {
  set_time_limit(5m)
  two_worlds.run(with_server, worlds => {
    team = Team().after_password_request()
    prober = Team { ..team, designer: hire(team.admin, "dan", "designer") }
    (guessed, other) = (team.approved(design(galley)), team.approved(design(study)))
    _ = worlds.secretly_either(
      owner: team.custodian,
      outsiders: [prober.designer, team.reviewer],
      () => accept(team.custodian, guessed, "test"),
      () => accept(team.custodian, other, "test"),
    )
    for outsider in [prober.designer, team.reviewer] { try_to_judge(outsider, guessed) }
    guess = prober.approved(design(rotated_galley))
    _ = decline(team.custodian, guess)
    expect prober.designer.get(guess).text_at("status") == "declined"
  })
}

test "a designer can't find out whether their scene is like a secret room" with scenarios {
  set_time_limit(5m)
  two_worlds.run(with_server, worlds => {
    team = Team().after_password_request()
    prober = Team { ..team, designer: hire(team.admin, "dan", "designer") }
    (guessed, other) = (team.approved(design_of(scene_a)), team.approved(design(study)))
    guess = prober.approved(design_of(scene_m()))
    _ = worlds.secretly_either(
      owner: team.custodian,
      outsiders: [prober.designer, team.reviewer, team.admin],
      () => {
        reply = accept(team.custodian, guessed, "test")
        expect accept(team.custodian, guess, "practice").text_at("error") == "too_similar"
        reply
      },
      () => accept(team.custodian, other, "test"),
    )
    for outsider in [prober.designer, team.reviewer, team.admin] {
      try_to_judge(outsider, guess)
      _ = accept(outsider, guess, "practice")
    }

    _ = prober.approved(design_of(quarter_turned(scene_m())))
  })
}

test "no route tells the admin, a person with no role or a former custodian of a test scene"
    with scenarios {
  set_time_limit(5m)
  two_worlds.run(with_server, worlds => {
    team = Team().after_password_request()
    (dismissed, demoted) =
      (hire(team.admin, "cal", "custodian"), hire(team.admin, "cat", "custodian"))
    _ = team.accepted(design(study), "practice")
    for _ in 0..2 { _ = team.accepted(design([".B", ".."]), "test") }
    cursor = demoted.get("/collections/test?limit=1").text_at("next")
    for former in [dismissed, demoted] { _ = publish_once(former, 0) }
    expect dismiss(team.admin, "cal").status() == 204
    expect appoint(team.admin, "cat", "reviewer").status() == 200

    path = team.approved(design(galley))
    outsiders = [team.admin, sign_up("sam"), dismissed, demoted]
    _ = worlds.secretly(
      owner: team.custodian,
      outsiders,
      () => accept(team.custodian, path, "test"),
    )
    _ = team.publish()
    for outsider in outsiders {
      try_to_judge(outsider, path)
      _ = accept(outsider, path, "practice")
      _ = publish_once(outsider, 0)
    }

    lists = [
      "/scenes", "/queue", "/collections/practice", "/collections/test", "/releases/3/practice",
    ]
    worlds.also_get(lists.flat_map(list => ["{list}?limit=1", "{list}?from={cursor}"]))
  })
}

test "no cursor tells a designer how many scenes others have submitted" with scenarios {
  set_time_limit(5m)
  two_worlds.run(with_server, worlds => {
    team = Team().after_password_request()
    dan = hire(team.admin, "dan", "designer")
    _ = worlds.secretly(owner: dan, outsiders: [team.designer], () => submit(dan, design(galley)))
    for _ in 0..2 { _ = team.accepted(design(study), "practice") }
    _ = withdraw(team.designer, team.submitted(design(study)))
    _ = team.publish()
    worlds.also_get([
      "/scenes?limit=1", "/collections/practice?limit=1", "/releases/1/practice?limit=1",
    ])
  })
}

// Takes a scene to each stage at which its layout is hidden, and returns the last reply.
fn Team.hide_everywhere(self, grid: Grid) -> Reply {
  _ = @submitted(design(grid, deliberately_unreachable: true))
  _ = reject(@reviewer, @submitted(design(grid)))
  _ = @approved(design(grid))
  _ = withdraw(@designer, @submitted(design(grid)))
  _ = decline(@custodian, @approved(design(grid)))
  accept(@custodian, @approved(design(grid)), "test")
}

// In the tests above, both worlds have the same layouts, so a route that showed one would pass.
test "no route or notice depends on the layout of a scene whose review is over" with scenarios {
  set_time_limit(5m)
  two_worlds.run(with_server, worlds => {
    team = Team().after_password_request()
    _ = worlds.secretly_either(
      owner: team.custodian,
      outsiders: [team.designer, team.reviewer, team.admin],
      () => team.hide_everywhere(galley),
      () => team.hide_everywhere(study),
    )
    _ = team.submitted(design(mirrored_galley))
    _ = team.publish()
  })
}
