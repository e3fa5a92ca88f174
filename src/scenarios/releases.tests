// Publishing and reading releases.
import tasks
import server/scenarios { wait }
import /src/main { crash_and_restart, with_server }
import /src/rooms { design, galley, rotated_galley, study }
import ./helpers/calls { accept, hire, listed, log_in, publish_once }
import ./helpers/team { Team }

test "a release has every scene accepted before it, reports what's missing, and never changes"
    with scenarios {
  with_server(() => {
    team = Team()
    kitchen = team.accepted(design(galley), "practice")
    office = team.accepted(design(study, :office), "test")
    bedroom = team.approved(design([".B", ".."], :bedroom))
    first = team.publish()
    expect first.status() == 201 and first.int_at("number") == 1
    expect first.json_at("practice.kinds") == `[{"kind":"kitchen","scenes":1}]`
    expect first.json_at("practice.missing_kinds")
      == `["living_room","bedroom","bathroom","hallway","office","storeroom","workshop"]`
    expect first.json_at("test.missing_kinds")
      == `["kitchen","living_room","bedroom","bathroom","hallway","storeroom","workshop"]`

    _ = accept(team.custodian, bedroom, "practice")
    wait(1s)
    second_kitchen = team.accepted(design(rotated_galley), "practice")
    second = team.publish()
    expect second.int_at("number") == 2 and second.int_at("practice.missing_kinds.size") == 6
    expect second.json_at("practice.kinds")
      == `[{"kind":"kitchen","scenes":2},{"kind":"bedroom","scenes":1}]`

    crash_and_restart()
    expect team.custodian.get("/releases/1").body == first.body
    expect team.custodian.get("/releases").json_at("releases") == "[{second.body},{first.body}]"
    expect listed(team.designer.get("/releases/1/practice")) == [kitchen]
    expect listed(team.designer.get("/releases/2/practice")) == [kitchen, bedroom, second_kitchen]
    expect listed(team.custodian.get("/releases/2/test")) == [office]
    for path in ["/releases/0", "/releases/3", "/releases/3/practice", "/releases/1/other"] {
      expect team.custodian.get(path).status() == 404
    }
  })
}

test "releases are listed in pages, newest first" with scenarios {
  with_server(() => {
    team = Team()
    bodies = List.filled_by(3, _ => team.publish().body)
    first = team.custodian.get("/releases?limit=2")
    second = team.custodian.get("/releases?limit=2&from={first.text_at("next")}")
    expect first.json_at("releases") == "[{bodies[2]},{bodies[1]}]"
    expect second.json_at("releases") == "[{bodies[0]}]" and not second.contains("next")
  })
}

test "only a custodian publishes a release, or sees its test side" with scenarios {
  with_server(() => {
    team = Team()
    expect team.publish().int_at("test.missing_kinds.size") == 8
    for person in [team.designer, team.reviewer] {
      expect person.post("/releases", "").status() == 403
      expect person.get("/releases/1/test").status() == 403
      shown = person.get("/releases/1")
      expect shown.int_at("practice.missing_kinds.size") == 8 and not shown.contains(`"test"`)
    }
  })
}

test "whatever fails, releases keep their numbers, with no gap and no repeat" with scenarios {
  with_server(() => {
    cy = hire(log_in("root"), "cy", "custodian")
    replies = simulate(() => tasks.map_index(3, i => publish_once(cy, i)))
    numbers = tasks.map_index(3, i => publish_once(cy, i).int_at("number"))
    expect numbers.sorted() == [1, 2, 3]
    for i, reply in replies {
      if reply.end is :status(201) { expect reply.int_at("number") == numbers[i] }
    }
  })
}
