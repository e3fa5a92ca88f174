// Withdrawing a scene, even one that's in the test collection.
import json
import tasks
import server/scenarios { anonymous, start }
import /src/main { crash_and_restart, with_server }
import /src/rooms { design, design_of, galley, scene_a, scene_m, study, walled }
import ./helpers/calls {
  accept, appoint, approve, decline, hire, is_wrong_stage, likenesses, listed, reject, sign_up,
  submit, warning, with_key, withdraw,
}
import ./helpers/team { Team }

test "a scene that's withdrawn in review leaves the queue, and can't be reviewed" with scenarios {
  with_server(() => {
    team = Team()
    a = team.submitted(design_of(scene_a))
    reply = withdraw(team.designer, a)
    expect reply.status() == 200 and reply.text_at("status") == "withdrawn"
    expect not reply.contains("notice") and not reply.contains("layout")
    for _ in 0..2 {
      expect listed(team.reviewer.get("/queue")).is_empty()
      expect is_wrong_stage(approve(team.reviewer, a))
      expect is_wrong_stage(reject(team.reviewer, a))
      expect team.designer.get("/scenes").json_at("scenes") == "[{reply.body}]"
      for person in [team.designer, team.reviewer] { expect person.get(a).body == reply.body }
      expect team.custodian.get(a).json_at("layout") == json.encode(scene_a)
      crash_and_restart()
    }
  })
}

test "a scene that's withdrawn once approved leaves the queue, and can't be placed" with scenarios {
  with_server(() => {
    team = Team()
    a = team.approved(design_of(scene_a))
    expect listed(team.custodian.get("/queue")) == [a]
    expect withdraw(team.designer, a).status() == 200
    expect listed(team.custodian.get("/queue")).is_empty()
    for side in ["practice", "test"] { expect is_wrong_stage(accept(team.custodian, a, side)) }
    expect is_wrong_stage(decline(team.custodian, a))

    expect team.publish().int_at("number") == 1
    for side in ["practice", "test"] {
      expect listed(team.custodian.get("/releases/1/{side}")).is_empty()
    }
  })
}

test "a withdrawn scene is listed as similar, but keeps no room out" with scenarios {
  with_server(() => {
    team = Team()
    a = team.submitted(design_of(scene_a))
    expect withdraw(team.designer, a).status() == 200
    m = team.approved(design_of(scene_m()))
    similar = team.custodian.get("{m}/similar")
    expect likenesses(similar) == [(a, 84)] and similar.text_at("scenes.0.status") == "withdrawn"
    expect accept(team.custodian, m, "practice").status() == 200

    again = submit(team.designer, design_of(scene_a))
    expect again.status() == 201 and again.text_at("status") == "in_review"
  })
}

test "a scene that isn't waiting can't be withdrawn, and stays as it was" with scenarios {
  with_server(() => {
    team = Team()
    (rejected, declined) = (team.submitted(design(galley)), team.approved(design(galley)))
    _ = reject(team.reviewer, rejected)
    _ = decline(team.custodian, declined)
    withdrawn = team.submitted(design(galley))
    _ = withdraw(team.designer, withdrawn)
    scenes = [
      (team.submitted(design(walled)), "returned"),
      (rejected, "rejected"),
      (declined, "declined"),
      (team.accepted(design(galley), "practice"), "accepted"),
      (withdrawn, "withdrawn"),
    ]
    for (path, status) in scenes {
      before = team.custodian.get(path)
      expect before.text_at("status") == status
      expect is_wrong_stage(withdraw(team.designer, path))
      expect team.custodian.get(path).body == before.body
    }
  })
}

test "only the person who submitted a scene withdraws it, and only as a designer" with scenarios {
  with_server(() => {
    team = Team()
    a = team.submitted(design_of(scene_a))
    dan = hire(team.admin, "dan", "designer")
    unknown = withdraw(dan, "/scenes/none")
    expect unknown.status() == 404
    for path in [a, team.accepted(design(study), "practice")] {
      reply = withdraw(dan, path)
      expect reply.status() == 404 and reply.body == unknown.body
    }

    for person in [team.reviewer, team.custodian, team.admin, sign_up("sam")] {
      for path in [a, "/scenes/none"] { expect withdraw(person, path).status() == 403 }
    }

    expect withdraw(anonymous(), a).status() == 401
    for (role, status) in [("reviewer", 403), ("designer", 200)] {
      _ = appoint(team.admin, "dee", role)
      expect withdraw(team.designer, a).status() == status
    }
  })
}

test "withdrawing works at the quota and can be retried, and the scene still counts"
    with scenarios {
  with_server(() => {
    start(["DAILY_SCENES=1"])
    team = Team()
    a = team.submitted(design_of(scene_a))
    retrying = with_key(team.designer, "key")
    (first, second) = (withdraw(retrying, a), withdraw(retrying, a))
    expect first.status() == 200 and second.status() == 200 and second.body == first.body
    expect is_wrong_stage(withdraw(team.designer, a))

    refused = submit(team.designer, design_of(scene_m()))
    expect refused.status() == 429 and refused.text_at("error") == "quota_reached"
  })
}

test "a test scene seems to be withdrawn, but stays in its collection and in releases"
    with scenarios {
  with_server(() => {
    team = Team()
    a = team.accepted(design_of(scene_a), "test")
    (before, release) = (team.custodian.get(a), team.publish())
    reply = withdraw(team.designer, a)
    expect reply.status() == 200 and reply.text_at("status") == "withdrawn"

    crash_and_restart()
    for person in [team.designer, team.reviewer] { expect person.get(a).body == reply.body }
    expect is_wrong_stage(withdraw(team.designer, a))
    expect team.custodian.get(a).body.replace(`"withdrawn_by_designer":true,`, "") == before.body
    expect team.publish().json_at("test") == release.json_at("test")
    for list in ["/collections/test", "/releases/1/test", "/releases/2/test"] {
      expect listed(team.custodian.get(list)) == [a]
    }

    for (layout, refusal) in [(scene_a, "crosses_divide"), (scene_m(), "too_similar")] {
      corrected = team.approved(design_of(layout))
      expect accept(team.custodian, corrected, "practice").text_at("error") == refusal
    }
  })
}

test "a custodian is told that a test scene's designer withdrew it, and nobody else is"
    with scenarios {
  with_server(() => {
    team = Team()
    a = team.accepted(design_of(scene_a), "test")
    release = team.publish()
    expect not team.custodian.get(a).contains(warning)
    reply = withdraw(team.designer, a)
    expect reply.text_at("status") == "withdrawn" and not reply.contains(warning)

    places: List<(Text, Text)> = [
      (a, ""),
      ("/collections/test", "scenes.0."),
      ("/releases/1/test", "scenes.0."),
    ]
    for _ in 0..2 {
      for (path, at) in places {
        shown = team.custodian.get(path)
        expect shown.text_at("{at}status") == "accepted"
          and shown.text_at("{at}collection") == "test"
        expect shown.json_at("{at}{warning}") == "true"
      }

      expect team.custodian.get("/releases/1").body == release.body
      crash_and_restart()
    }

    b = team.approved(design_of(scene_m()))
    similar = team.custodian.get("{b}/similar")
    expect likenesses(similar) == [(a, 84)] and similar.json_at("scenes.0.{warning}") == "true"
    expect accept(team.custodian, b, "practice").text_at("error") == "too_similar"
    expect withdraw(team.designer, b).status() == 200

    cal = hire(team.admin, "cal", "custodian")
    expect cal.get(a).contains(warning) and appoint(team.admin, "cal", "reviewer").status() == 200
    for (person, path) in [
      (team.custodian, b),
      (team.reviewer, a),
      (team.reviewer, b),
      (cal, a),
      (cal, b),
    ] {
      shown = person.get(path)
      expect shown.text_at("status") == "withdrawn" and not shown.contains(warning)
    }
  })
}

test "when a scene is withdrawn and accepted into practice at once, only one succeeds"
    with scenarios {
  accepting = each(0, 1)
  with_server(() => {
    team = Team()
    a = team.approved(design_of(scene_a))
    replies = simulate(only: [], () => tasks.map_index(2, i => {
      if i == accepting {
        accept(team.custodian, a, "practice")
      } else {
        withdraw(team.designer, a)
      }
    }))

    expect replies.any(it => it.status() == 200) and replies.any(it => is_wrong_stage(it))
    is_accepted = replies[accepting].status() == 200
    expect listed(team.designer.get("/collections/practice")).has(a) == is_accepted
    expect team.designer.get(a).text_at("status")
      == if is_accepted { "accepted" } else { "withdrawn" }
  })
}

test "whatever fails, a scene that's withdrawn as it's being judged stays withdrawn"
    with scenarios {
  set_time_limit(5m)
  with_server(() => {
    team = Team()
    a = team.submitted(design_of(scene_a))
    replies = simulate(() => tasks.map_index(2, i => {
      if i == 1 { return withdraw(team.designer, a) }
      _ = approve(team.reviewer, a)
      accept(team.custodian, a, "practice")
    }))

    status = team.custodian.get(a).text_at("status")
    if replies[0].end is :status(200) { expect status == "accepted" }
    if replies[1].end is :status(200) { expect status == "withdrawn" }
  })
}

test "neither a repeated acceptance nor a copy_of says that a test scene was withdrawn"
    with scenarios {
  with_server(() => {
    team = Team()
    a = team.approved(design_of(scene_a))
    retrying = with_key(team.custodian, "k")
    first = accept(retrying, a, "test")
    expect withdraw(team.designer, a).status() == 200
    repeated = accept(retrying, a, "test")
    expect repeated.status() == 200 and repeated.body == first.body
    expect not repeated.contains(warning) and team.custodian.get(a).json_at(warning) == "true"

    again = team.custodian.get(team.submitted(design_of(scene_a)))
    expect again.json_at("copy_of")
      == json.object().put("id", first.text_at("id")).put("collection", "test").finish()
    expect not again.contains(warning)
  })
}
