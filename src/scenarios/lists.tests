// Lists of scenes: who gets them, their order and their pages.
import server/scenarios { wait }
import /src/inspection { Design }
import /src/main { crash_and_restart, freeze_time, with_server }
import /src/rooms { design, galley, study, walled }
import ./helpers/calls { accept, approve, hire, listed, listed_in_order, submit }
import ./helpers/team { Team }

test "designers list their own scenes in pages, oldest first" with scenarios {
  with_server(() => {
    team = Team()
    _ = submit(hire(team.admin, "dan", "designer"), design(galley))
    var paths = List<Text>()
    for grid in [galley, walled, study] {
      paths.push(team.submitted(design(grid)))
      wait(1s)
    }

    first = team.designer.get("/scenes?limit=2")
    second = team.designer.get("/scenes?limit=2&from={first.text_at("next")}")
    expect listed(first) == paths[..2] and listed(second) == paths[2..]
    expect not second.contains("next") and not first.contains("layout")
  })
}

test "queues and collections list just their own scenes, to those who may see them" with scenarios {
  with_server(() => {
    team = Team()
    _ = team.submitted(design(walled))
    (in_review, approved) = (team.submitted(design(galley)), team.approved(design(galley)))
    (secret, open) =
      (team.accepted(design(galley), "test"), team.accepted(design(study), "practice"))

    expect listed(team.reviewer.get("/queue")) == [in_review]
    expect listed(team.custodian.get("/queue")) == [approved]
    expect team.designer.get("/queue").status() == 403
    expect listed(team.custodian.get("/collections/test")) == [secret]
    for person in [team.designer, team.reviewer] {
      expect listed(person.get("/collections/practice")) == [open]
      expect person.get("/collections/test").status() == 403
    }
  })
}

test "queues are oldest first, and accepted scenes go by release and then by age" with scenarios {
  collection = each("practice", "test")
  with_server(() => {
    team = Team()
    var paths = List<Text>()
    for _ in 0..5 {
      paths.push(team.submitted(design(galley)))
      wait(1s)
    }

    expect listed_in_order(team.reviewer, "/queue") == paths
    for path in paths.reversed() { _ = approve(team.reviewer, path) }
    expect listed_in_order(team.custodian, "/queue") == paths

    for batch in [paths[3..], paths[..3]] {
      for path in batch.reversed() { _ = accept(team.custodian, path, collection) }
      _ = team.publish()
    }

    for list in ["/collections/{collection}", "/releases/2/{collection}"] {
      expect listed_in_order(team.custodian, list) == paths[3..] + paths[..3]
    }
  })
}

test "scenes that were saved in one millisecond are listed in the order that they were saved"
    with scenarios {
  limit = each(3, 50)
  with_server(() => {
    team = Team()
    freeze_time()
    paths = List.filled_by(20, i => team.submitted(Design { ..design(galley), title: "{i + 1}" }))
    expect Set.of(paths.map(path => team.designer.get(path).text_at("submitted_at"))).size == 1
    expect listed_in_order(team.designer, "/scenes", limit) == paths
    expect listed_in_order(team.reviewer, "/queue", limit) == paths
    for path in paths.reversed() { _ = approve(team.reviewer, path) }
    expect listed_in_order(team.custodian, "/queue", limit) == paths

    for batch in [paths[10..], paths[..10]] {
      for path in batch.reversed() { _ = accept(team.custodian, path, "practice") }
      _ = team.publish()
    }

    for _ in 0..2 {
      for list in ["/collections/practice", "/releases/2/practice"] {
        expect listed_in_order(team.designer, list, limit) == paths[10..] + paths[..10]
      }

      crash_and_restart()
    }
  })
}

test "paging goes on from a scene that has left the queue, and a stray cursor skips nothing"
    with scenarios {
  with_server(() => {
    team = Team()
    freeze_time()
    paths = List.filled_by(6, _ => team.submitted(design(galley)))
    first = team.reviewer.get("/queue?limit=3")
    for path in listed(first) { _ = approve(team.reviewer, path) }
    cursor = first.text_at("next")
    expect listed(team.reviewer.get("/queue?from={cursor}")) == paths[3..]

    for stray in [cursor, "nonsense"] {
      expect listed(team.custodian.get("/queue?from={stray}")) == paths[..3]
      expect listed(team.designer.get("/scenes?from={stray}")) == paths
    }
  })
}
