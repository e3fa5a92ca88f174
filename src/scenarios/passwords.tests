// Changing a password.
import tasks
import server/scenarios { anonymous, as_user, start, wait }
import /src/main { crash_and_restart, with_server }
import /src/rooms { design, galley }
import ./helpers/calls { change_password, hire, log_in, sign_up, try_log_in, try_sign_up }
import ./helpers/team { Team }

test "a new password ends the old one and every earlier token, for good" with scenarios {
  with_server(() => {
    (first, second) = (Team().custodian, log_in("cy"))
    reply = change_password(first, "cy password", "a new password")
    expect reply.status() == 200
    for _ in 0..2 {
      for earlier in [first, second] { expect earlier.get("/collections/test").status() == 401 }
      expect try_log_in("cy", "cy password").status() == 401
      expect as_user("cy").with_login(reply).get("/collections/test").status() == 200

      login = try_log_in("cy", "a new password")
      expect login.body.replace(login.text_at("token"), reply.text_at("token")) == reply.body
      crash_and_restart()
    }
  })
}

test "anyone who's signed in can change their password, and keeps their role and scenes"
    with scenarios {
  with_server(() => {
    team = Team()
    _ = team.submitted(design(galley))
    people = [
      (team.admin, "/people"),
      (team.designer, "/scenes"),
      (team.reviewer, "/queue"),
      (sign_up("sam"), "/scenes"),
    ]
    for (person, list) in people {
      shown = person.get(list)
      reply = change_password(person, "{person.name} password", "a new password")
      start([])  // ADMIN_PASSWORD still has the admin's old one.
      expect as_user(person.name).with_login(reply).get(list).body == shown.body
      expect try_log_in(person.name, "{person.name} password").status() == 401
    }

    expect team.custodian.get("/collections/test").status() == 200
  })
}

test "a wrong old password, or a new one that sign-up refuses, changes nothing" with scenarios {
  with_server(() => {
    cy = hire(log_in("root"), "cy-the-custodian", "custodian")
    password = "{cy.name} password"
    wrong = change_password(cy, "a wrong guess", "a new password")
    expect wrong.status() == 403 and wrong.text_at("error") == "bad_password"

    unfit: List<Text> = ["", "short", "password", "xy".repeat(2_049), cy.name, " CY-the-Custodian "]
    for wanted in unfit {
      expect try_sign_up(cy.name, wanted).status() == 400
      expect change_password(cy, password, wanted).status() == 400
    }

    expect cy.post("/password", `{"new_password":"a new password"}`).status() == 400
    expect change_password(anonymous(), password, "a new password").status() == 401
    expect cy.get("/collections/test").status() == 200
    expect try_log_in(cy.name, password).status() == 200
    expect change_password(cy, password, "{cy.name}\u{0}").status() == 200
  })
}

test "a new password that's the same as the old one is refused, and ends no token" with scenarios {
  with_server(() => {
    cy = Team().custodian
    expect change_password(cy, "cy password", "cy password").status() == 400
    expect cy.get("/collections/test").status() == 200

    wrong = change_password(cy, "a wrong guess", "a wrong guess")
    expect wrong.status() == 403 and wrong.text_at("error") == "bad_password"
  })
}

test "the old password is recognized in a form, with a NUL, or with an accent encoded another way"
    with scenarios {
  (current, wanted) =
    each(("the caf\u{e9} key", "the cafe\u{301} key"), ("with a \u{0} in it", "with a \u{0} in it"))
  with_server(() => {
    cy = as_user("cy").with_login(change_password(sign_up("cy"), "cy password", current))
    expect change_password(cy, current, wanted).status() == 400

    form = "old_password={current.percent_encode()}&new_password={wanted.percent_encode()}"
    expect cy.post("/password", form, :form).status() == 400
    expect cy.post("/password", "{form}2", :form).status() == 200
  })
}

test "whatever fails, a thief who logs in as the password changes is left with no token"
    with scenarios {
  set_time_limit(5m)
  with_server(() => {
    cy = hire(log_in("root"), "cy", "custodian")
    replies = simulate(() => tasks.map_index(3, i => {
      if i == 0 { return change_password(cy, "cy password", "a new password") }
      try_log_in("cy", "cy password")
    }))

    is_changed = try_log_in("cy", "a new password").status() == 200
    expect try_log_in("cy", "cy password").status() == if is_changed { 401 } else { 200 }
    if replies[0].end is :status(200) { expect is_changed }
    if is_changed {
      stolen =
        replies[1..].filter(it => it.end is :status(200)).map(it => as_user("thief").with_login(it))
      for earlier in stolen + [cy] { expect earlier.get("/collections/test").status() == 401 }
    }
  })
}

test "of two changes of a password at once, only one succeeds" with scenarios {
  with_server(() => {
    holders = [hire(log_in("root"), "cy", "custodian"), log_in("cy")]
    replies = simulate(only: [], () => {
      tasks.map_index(2, i => change_password(holders[i], "cy password", "new password {i}"))
    })

    expect replies.count(it => it.status() == 200) == 1
    for i, reply in replies {
      expect try_log_in("cy", "new password {i}").status()
        == if reply.status() == 200 { 200 } else { 401 }
    }
  })
}

test "a request that's sent slowly doesn't outlast a change of password" with scenarios {
  with_server(() => {
    team = Team()
    path = team.accepted(design(galley), "test")
    (thief, colleague) = (log_in("cy"), hire(team.admin, "cal", "custodian"))
    calls = [(thief, "GET", path), (thief, "POST", "/releases"), (colleague, "GET", path)]
    statuses = tasks.map_index(4, i => {
      if calls.get(i) is some((person, method, target)) {
        return person.with_slow_body(10s).call(method, target, `{          }`).status()
      }

      wait(2s)
      change_password(team.custodian, "cy password", "a new password").status()
    })

    // The library checks a token again after a slow body, and answers 503 if it has ended.
    expect statuses == [503, 503, 200, 200]
  })
}
