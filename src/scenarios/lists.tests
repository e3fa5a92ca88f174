// Lists of scenes: who gets them, their order and their pages.
import server/scenarios { wait }
import /src/inspection { Design }
import /src/main { crash_and_restart, freeze_time, with_server }
import /src/rooms { design, design_of, galley, scene_a, study, walled }
import ./helpers/calls { accept, approve, hire, listed, listed_in_order, submit }
import ./helpers/team { Team }

test "designers list their own scenes in pages, oldest first" with scenarios {
  with_server(() => {
    team = Team()
    _ = submit(hire(team.admin, "dan", "designer"), design(galley))
    var paths = List<Text>()
    for grid in [galley, walled, study] {
      paths.push(team.submitted(design(grid)))
      wait(1s)
    }

    first = team.designer.get("/scenes?limit=2")
    second = team.designer.get("/scenes?limit=2&from={first.text_at("next")}")
    expect listed(first) == paths[..2] and listed(second) == paths[2..]
    expect not second.contains("next") and not first.contains("layout")
  })
}

test "queues and collections list just their own scenes, to those who may see them" with scenarios {
  with_server(() => {
    team = Team()
    _ = team.submitted(design(walled))
    (in_review, approved) = (team.submitted(design(galley)), team.approved(design(galley)))
    (secret, open) =
      (team.accepted(design(galley), "test"), team.accepted(design(study), "practice"))

    expect listed(team.reviewer.get("/queue")) == [in_review]
    expect listed(team.custodian.get("/queue")) == [approved]
    expect team.designer.get("/queue").status() == 403
    expect listed(team.custodian.get("/collections/test")) == [secret]
    for person in [team.designer, team.reviewer] {
      expect listed(person.get("/collections/practice")) == [open]
      expect person.get("/collections/test").status() == 403
    }
  })
}

test "queues are oldest first, and accepted scenes go by release and then by age" with scenarios {
  collection = each("practice", "test")
  with_server(() => {
    team = Team()
    var paths = List<Text>()
    for _ in 0..5 {
      paths.push(team.submitted(design(galley)))
      wait(1s)
    }

    expect listed_in_order(team.reviewer, "/queue") == paths
    for path in paths.reversed() { _ = approve(team.reviewer, path) }
    expect listed_in_order(team.custodian, "/queue") == paths

    for batch in [paths[3..], paths[..3]] {
      for path in batch.reversed() { _ = accept(team.custodian, path, collection) }
      _ = team.publish()
    }

    for list in ["/collections/{collection}", "/releases/2/{collection}"] {
      expect listed_in_order(team.custodian, list) == paths[3..] + paths[..3]
    }
  })
}

test "scenes that were saved in one millisecond are listed in the order that they were saved"
    with scenarios {
  limit = each(3, 50)
  with_server(() => {
    team = Team()
    freeze_time()
    paths = List.filled_by(20, i => team.submitted(Design { ..design(galley), title: "{i + 1}" }))
    expect Set.of(paths.map(path => team.designer.get(path).text_at("submitted_at"))).size == 1
    expect listed_in_order(team.designer, "/scenes", limit) == paths
    expect listed_in_order(team.reviewer, "/queue", limit) == paths
    for path in paths.reversed() { _ = approve(team.reviewer, path) }
    expect listed_in_order(team.custodian, "/queue", limit) == paths

    for batch in [paths[10..], paths[..10]] {
      for path in batch.reversed() { _ = accept(team.custodian, path, "practice") }
      _ = team.publish()
    }

    for _ in 0..2 {
      for list in ["/collections/practice", "/releases/2/practice"] {
        expect listed_in_order(team.designer, list, limit) == paths[10..] + paths[..10]
      }

      crash_and_restart()
    }
  })
}

test "paging goes on from a scene that has left the queue, and a stray cursor skips nothing"
    with scenarios {
  with_server(() => {
    team = Team()
    freeze_time()
    paths = List.filled_by(6, _ => team.submitted(design(galley)))
    first = team.reviewer.get("/queue?limit=3")
    for path in listed(first) { _ = approve(team.reviewer, path) }
    cursor = first.text_at("next")
    expect listed(team.reviewer.get("/queue?from={cursor}")) == paths[3..]

    for stray in [cursor, "nonsense"] {
      expect listed(team.custodian.get("/queue?from={stray}")) == paths[..3]
      expect listed(team.designer.get("/scenes?from={stray}")) == paths
    }
  })
}

test "one designer's cursor gets another their first page" with scenarios {
  with_server(() => {
    team = Team()
    other = Team { ..team, designer: hire(team.admin, "dan", "designer") }
    paths = List.filled_by(4, i => {
      [team, other][i % 2].submitted(Design { ..design_of(scene_a), title: "{i + 1}" })
    })

    cursor = other.designer.get("/scenes?limit=1").text_at("next")
    expect listed(other.designer.get("/scenes?from={cursor}")) == [paths[3]]
    expect listed(team.designer.get("/scenes?from={cursor}")) == [paths[0], paths[2]]
  })
}

test "a page has 50 scenes, unless it's asked for 1 to 200" with scenarios {
  with_server(() => {
    dee = Team().designer
    for _ in 0..51 { _ = submit(dee, design_of(scene_a)) }
    (usual, largest) = (dee.get("/scenes"), dee.get("/scenes?limit=200"))
    expect usual.int_at("scenes.size") == 50 and usual.contains(`"next"`)
    expect largest.int_at("scenes.size") == 51 and not largest.contains(`"next"`)
    for limit in [0, 201] { expect dee.get("/scenes?limit={limit}").status() == 400 }
  })
}

test "a release takes its collection's cursor, even one that's past its last scene" with scenarios {
  with_server(() => {
    team = Team()
    var paths = List<Text>()
    for _ in 0..2 {
      for _ in 0..2 { paths.push(team.accepted(design(galley), "practice")) }
      _ = team.publish()
    }

    cursor = team.designer.get("/collections/practice?limit=3").text_at("next")
    expect listed(team.designer.get("/releases/2/practice?from={cursor}")) == paths[3..]
    expect listed(team.designer.get("/releases/1/practice?from={cursor}")).is_empty()
  })
}
