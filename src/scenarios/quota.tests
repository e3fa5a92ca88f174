// The limit on how many scenes a person submits in a day.
import sim
import tasks
import server/scenarios { checkpoint, count_writes_containing, move_clock, run_command, start }
import /src/main { crash_and_restart, freeze_time, with_server, with_stopped_server }
import /src/rooms { design, doorway, galley, study, walled }
import ./helpers/calls { accept, appoint, approve, dismiss, hire, log_in, reject, submit, with_key }
import ./helpers/team { Team }

test "a runaway designer is stopped at 200 scenes, and the others carry on" with scenarios {
  with_server(() => {
    team = Team()
    other = Team { ..team, designer: hire(team.admin, "dan", "designer") }
    path = other.approved(design(galley))
    for _ in 0..200 {
      expect submit(team.designer, design(walled)).text_at("status") == "returned"
    }

    refused = submit(team.designer, design(walled))
    expect refused.status() == 429 and refused.text_at("error") == "quota_reached"

    page = team.designer.get("/scenes?limit=200")
    expect page.int_at("scenes.size") == 200 and not page.contains(`"next"`)
    expect accept(team.custodian, path, "practice").status() == 200
    expect team.publish().status() == 201
  })
}

test "a bad DAILY_SCENES is named, and stops the server before it opens its data" with scenarios {
  setting = "DAILY_SCENES={each("0", "many", "-1", "2.5")}"
  with_stopped_server([setting, "ADMIN_NAME=root", "ADMIN_PASSWORD=root password"], () => {
    ended = run_command("")
    expect ended.exit_code == 2 and ended.stderr.contains("DAILY_SCENES")
    expect count_writes_containing("root") == 0
  })
}

test "every saved scene counts toward the quota, through a restart or a change of role"
    with scenarios {
  with_server(() => {
    start(["DAILY_SCENES=3"])
    team = Team()
    ragged = doorway.replace("..#..", "..#.")
    expect team.designer.post("/scenes", ragged).status() == 400
    _ = team.submitted(design(walled))
    rejected = team.submitted(design(study))
    expect reject(team.reviewer, rejected).status() == 200
    _ = team.accepted(design(galley), "test")
    expect submit(team.designer, design(study)).text_at("error") == "quota_reached"

    crash_and_restart()
    expect submit(team.designer, design(study)).text_at("error") == "quota_reached"

    expect dismiss(team.admin, "dee").status() == 204
    expect submit(team.designer, design(study)).status() == 403
    expect appoint(team.admin, "dee", "designer").status() == 200
    expect submit(team.designer, design(study)).text_at("error") == "quota_reached"
    expect team.designer.post("/scenes", ragged).status() == 400
    expect submit(hire(team.admin, "dan", "designer"), design(study)).status() == 201
  })
}

test "each start's quota applies to the scenes that are already saved" with scenarios {
  with_server(() => {
    team = Team()
    paths = List.filled_by(2, _ => team.submitted(design(galley)))
    start(["DAILY_SCENES=1"])
    expect submit(team.designer, design(study)).status() == 429
    expect approve(team.reviewer, paths[1]).status() == 200

    start(["DAILY_SCENES=3"])
    for status in [201, 429] {
      expect submit(team.designer, design(study)).status() == status
    }

    start(["DAILY_SCENES="])  // In a scenario, this unsets it.
    expect submit(team.designer, design(study)).status() == 201
  })
}

// A request is dated when it's sent or a millisecond later, so this publishes releases until one
// shows that the store has reached the very moment.
fn Team.freeze_time_at(self, moment: Moment) {
  loop {
    move_clock(moment - 1ms - Moment.from_ms(checkpoint().at))
    if @publish().text_at("published_at") == "{moment}" { return freeze_time() }
  }
}

test "a scene counts for exactly 24 hours, and a refused one doesn't count" with scenarios {
  sim.set_max_delay(0ms)
  with_server(() => {
    start(["DAILY_SCENES=2"])
    team = Team()
    first = Moment.from_ms(checkpoint().at) + 1s
    tries = [
      (0s, 201),
      (6h, 201),
      (24h - 1s, 429),
      (24h, 201),
      (24h + 1m, 429),
      (30h, 201),
      (48h - 1ms, 429),
    ]
    for (later, status) in tries {
      team.freeze_time_at(first + later)
      expect submit(team.designer, design(galley)).status() == status
    }
  })
}

test "a repeated submission gets its first reply, even at the quota, and counts once"
    with scenarios {
  quota = each(1, 2)
  with_server(() => {
    start(["DAILY_SCENES={quota}"])
    dee = Team().designer
    for i in 0..quota {
      retrying = with_key(dee, "key-{i}")
      (first, second) = (submit(retrying, design(galley)), submit(retrying, design(galley)))
      expect first.status() == 201 and second.status() == 201 and second.body == first.body
    }

    expect submit(with_key(dee, "new"), design(galley)).status() == 429
  })
}

test "of ten scenes sent at once, only as many are saved as the quota allows" with scenarios {
  set_time_limit(5m)
  with_server(() => {
    start(["DAILY_SCENES=1"])
    dan = hire(log_in("root"), "dan", "designer")
    statuses =
      simulate(only: [], () => tasks.map_index(10, _ => submit(dan, design(galley)).status()))
    expect statuses.count(it => it == 201) == 1 and statuses.count(it => it == 429) == 9
    expect dan.get("/scenes").int_at("scenes.size") == 1
  })
}
