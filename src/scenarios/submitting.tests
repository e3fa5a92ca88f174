// Submitting a scene, and the checks that it gets at once.
import json
import server/scenarios { anonymous }
import /src/inspection { Layout }
import /src/main { crash_and_restart, with_server }
import /src/rooms { design, design_of, doorway, galley, scene_a, walled }
import ./helpers/calls { hire, sign_up, submit }
import ./helpers/team { Team }

test "a scene with a reachable goal goes to review, and outlasts a crash" with scenarios {
  with_server(() => {
    team = Team()
    reply = submit(team.designer, design(galley))
    expect reply.status() == 201 and reply.text_at("status") == "in_review"

    crash_and_restart()
    for person in [team.designer, team.reviewer, team.custodian] {
      shown = person.get("/scenes/{reply.text_at("id")}")
      expect shown.json_at("layout") == json.encode(design(galley).layout)
    }
  })
}

test "an unreachable goal is returned unless it was declared deliberate" with scenarios {
  with_server(() => {
    dee = Team().designer
    returned = submit(dee, design(walled))
    expect returned.text_at("status") == "returned"
    expect returned.text_at("notice.reason") == "goal_unreachable"
    expect not dee.get("/scenes/{returned.text_at("id")}").contains("layout")
    expect submit(dee, design(walled, deliberately_unreachable: true)).text_at("status")
      == "in_review"
  })
}

test "a declaration excuses neither a reachable goal nor a blocked start" with scenarios {
  with_server(() => {
    dee = Team().designer
    open = submit(dee, design(galley, deliberately_unreachable: true))
    expect open.text_at("notice.reason") == "goal_reachable"
    blocked = submit(dee, design(["T."], deliberately_unreachable: true))
    expect blocked.text_at("notice.reason") == "start_blocked"
  })
}

test "the robot's width decides whether it gets through" with scenarios {
  with_server(() => {
    dee = Team().designer
    expect dee.post("/scenes", doorway).text_at("status") == "in_review"
    wide = doorway.replace(`"robot_width":1`, `"robot_width":2`)
    expect dee.post("/scenes", wide).text_at("notice.reason") == "goal_unreachable"
  })
}

test "a malformed scene gets a 400 that names the field" with scenarios {
  with_server(() => {
    dee = Team().designer
    mistakes = [
      (`"..#.."`, `"..#."`, "layout.grid"),
      (`"..#..","....."`, "", "layout.grid"),
      (`"..#.."`, `"..é."`, "layout.grid[0]"),
      (`"..#.."`, `""`, "layout.grid[0]"),
      (`"column":3`, `"column":5`, "layout"),
      (`"row":0,"column":0`, `"row":2,"column":0`, "layout"),
      (`"column":0`, `"column":-1`, "layout.start.column"),
      (`"robot_width":1`, `"robot_width":0`, "layout.robot_width"),
      ("hallway", "dungeon", "kind"),
      ("Doorway", " ", "title"),
    ]
    for (right, wrong, field) in mistakes {
      reply = dee.post("/scenes", doorway.replace(right, wrong))
      expect reply.status() == 400 and reply.text_at("field") == field
    }
  })
}

test "only designers submit, and they don't see each other's submissions" with scenarios {
  with_server(() => {
    team = Team()
    stranger = sign_up("sam")
    for person in [team.admin, team.reviewer, team.custodian, stranger] {
      expect submit(person, design(galley)).status() == 403
    }

    path = "/scenes/{submit(team.designer, design(galley)).text_at("id")}"
    expect hire(team.admin, "dan", "designer").get(path).status() == 404
    expect stranger.get(path).status() == 403 and team.admin.get(path).status() == 403
    expect anonymous().get(path).status() == 401
  })
}

test "a title may have 200 characters, and a robot may be 256 cells wide" with scenarios {
  with_server(() => {
    dee = Team().designer
    for (length, status) in [(200, 201), (201, 400)] {
      titled = json.encode(design_of(scene_a)).replace("A room", "\u{e9}".repeat(length))
      expect dee.post("/scenes", titled).status() == status
    }

    widest = design_of(Layout { ..scene_a, robot_width: 256 })
    reply = submit(dee, widest)
    expect reply.status() == 201 and reply.text_at("status") == "returned"
    expect reply.text_at("notice.reason") == "start_blocked"
    expect dee.post("/scenes", json.encode(widest).replace("256", "257")).status() == 400
  })
}
