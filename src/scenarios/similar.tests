// Listing similar scenes, and keeping look-alikes on one side of the divide.
import tasks
import server/scenarios { anonymous }
import /src/floor { Cell }
import /src/inspection { Layout }
import /src/main { crash_and_restart, freeze_time, with_server }
import /src/rooms {
  design, design_of, divided_a, galley, mirrored, quarter_turned, scene_a, scene_m, variants_of_a,
  without,
}
import ./helpers/calls { accept, decline, hire, likenesses, listed_in_order, reject, sign_up }
import ./helpers/team { Team }

test "a similar scene is listed as in any other list, with its likeness" with scenarios {
  with_server(() => {
    team = Team()
    a = team.accepted(design_of(scene_a), "test")
    m = team.approved(design_of(quarter_turned(scene_m())))
    page = team.custodian.get("{m}/similar")
    entry = team.custodian.get("/collections/test").json_at("scenes.0")
    expect page.body == `{"scenes":[` + entry.trim_suffix("}") + `,"likeness":84}]}`
    expect page.text_at("scenes.0.status") == "accepted"
    expect page.text_at("scenes.0.collection") == "test" and not page.contains("layout")
    expect team.similar(a) == [(m, 84)]
  })
}

test "similar scenes of any status are listed in pages, oldest first" with scenarios {
  with_server(() => {
    team = Team()
    on_table = Cell { row: 0, column: 0 }
    a = team.approved(design_of(scene_a))
    layouts = [
      Layout { ..scene_m(), goal: on_table },
      scene_m(),
      Layout { ..scene_a, start: on_table, goal: on_table },
      Layout { ..scene_m(), start: on_table, goal: on_table },
      mirrored(scene_a),
    ]
    paths = layouts.map(layout => team.submitted(design_of(layout)))
    _ = reject(team.reviewer, paths[1])
    expect paths.map(path => team.custodian.get(path).text_at("status"))
      == ["returned", "rejected", "returned", "returned", "in_review"]

    first = team.custodian.get("{a}/similar?limit=3")
    second = team.custodian.get("{a}/similar?limit=3&from={first.text_at("next")}")
    expect likenesses(first) == [(paths[0], 84), (paths[1], 84), (paths[2], 100)]
    expect likenesses(second) == [(paths[4], 100)] and not second.contains("next")

    // A scene with no plan is only like those that have the same room.
    expect team.similar(paths[2]) == [(a, 100), (paths[4], 100)]
    expect accept(team.custodian, a, "test").status() == 200
  })
}

test "similar scenes that were saved in one millisecond are still oldest first" with scenarios {
  with_server(() => {
    team = Team()
    freeze_time()
    paths = List.filled_by(8, _ => team.submitted(design(galley)))
    expect Set.of(paths.map(path => team.custodian.get(path).text_at("submitted_at"))).size == 1
    expect listed_in_order(team.custodian, "{paths[0]}/similar") == paths[1..]
  })
}

test "only a custodian may list similar scenes, and others can't tell whether the id is known"
    with scenarios {
  with_server(() => {
    team = Team()
    list = "{team.approved(design_of(scene_a))}/similar"
    for person in [team.designer, team.reviewer, team.admin, sign_up("sam")] {
      (known, unknown) = (person.get(list), person.get("/scenes/none/similar"))
      expect known.status() == 403 and unknown.status() == 403 and known.body == unknown.body
    }

    expect team.custodian.get("/scenes/none/similar").status() == 404
    expect anonymous().get(list).status() == 401
  })
}

test "a look-alike can only join the collection that the room is in" with scenarios {
  with_server(() => {
    team = Team()
    _ = team.accepted(design_of(scene_a), "test")
    m = team.approved(design_of(quarter_turned(scene_m())))
    for _ in 0..2 {
      refused = accept(team.custodian, m, "practice")
      expect refused.status() == 409 and refused.text_at("error") == "too_similar"
      expect refused.text_at("message") == "A look-alike of this room is in the other collection."
      expect team.custodian.get(m).text_at("status") == "approved"
      crash_and_restart()
    }

    expect accept(team.custodian, m, "test").status() == 200
    mirror_image = team.approved(design_of(mirrored(scene_a)))
    expect accept(team.custodian, mirror_image, "practice").text_at("error") == "crosses_divide"
  })
}

test "a likeness of 60 keeps a scene out of the other collection, and one of 50 is listed"
    with scenarios {
  (home, other) = each(("practice", "test"), ("test", "practice"))
  with_server(() => {
    team = Team()
    a = team.accepted(design_of(scene_a), home)
    var similar = List<(Text, Int)>()
    for (layout, likeness) in variants_of_a() {
      path = team.approved(design_of(layout, deliberately_unreachable: layout == divided_a()))
      reply = accept(team.custodian, path, other)
      if likeness >= 60 {
        expect reply.status() == 409 and reply.text_at("error") == "too_similar"
      } else {
        expect reply.status() == 200
      }

      if likeness >= 50 { similar.push((path, likeness)) }
    }

    expect team.similar(a) == similar
  })
}

test "a scene with look-alikes on both sides can only be declined" with scenarios {
  with_server(() => {
    team = Team()
    a = team.accepted(design_of(scene_a), "test")
    bare = team.accepted(design_of(without(scene_a, "SC")), "practice")
    between = team.approved(design_of(without(scene_a, "C")))
    expect team.similar(between) == [(a, 91), (bare, 63)]
    for collection in ["practice", "test"] {
      expect accept(team.custodian, between, collection).text_at("error") == "too_similar"
    }

    expect decline(team.custodian, between).status() == 200
  })
}

test "when two custodians send look-alikes to opposite sides at once, only one succeeds"
    with scenarios {
  with_server(() => {
    team = Team()
    custodians = [team.custodian, hire(team.admin, "cal", "custodian")]
    paths = [team.approved(design_of(scene_a)), team.approved(design_of(scene_m()))]
    replies = simulate(only: [], () => {
      tasks.map_index(2, i => accept(custodians[i], paths[i], ["test", "practice"][i]))
    })

    expect replies.any(it => it.status() == 200)
    expect replies.any(it => it.status() == 409 and it.text_at("error") == "too_similar")
  })
}
