// Signing up, and logging in and out.
import server/scenarios { TestClient, anonymous, as_user, wait }
import /src/main { crash_and_restart, with_server }
import ./helpers/calls { hire, log_in, try_log_in, try_sign_up }

test "signing up and logging in take a form as well as JSON" with scenarios {
  with_server(() => {
    for path in ["/join", "/login"] {
      reply = anonymous().post(path, "name=dee&password=dee+password", :form)
      expect as_user("dee").with_login(reply).get("/scenes").text_at("error") == "no_role"
    }

    expect try_log_in("dee", "dee password").status() == 200
  })
}

test "an email address is refused as a name, and leaves no account behind" with scenarios {
  with_server(() => {
    reply = try_sign_up("dee@example.com", "a long password")
    expect reply.status() == 400 and reply.text_at("error") == "bad_name"
    expect log_in("root").get("/people").int_at("people.size") == 1
  })
}

test "logging out ends just that token, for good" with scenarios {
  with_server(() => {
    (first, second) = (hire(log_in("root"), "cy", "custodian"), log_in("cy"))
    expect first.post("/logout", "").status() == 204
    expect first.get("/collections/test").status() == 401

    crash_and_restart()
    expect first.get("/collections/test").status() == 401
    expect second.get("/collections/test").status() == 200
  })
}

test "a person has at most 20 tokens, and the least recently used ones end" with scenarios {
  with_server(() => {
    var sessions: List<TestClient> = [hire(log_in("root"), "dee", "designer")]
    for _ in 0..24 { sessions.push(log_in("dee")) }
    wait(3s)
    for i, session in sessions {
      expect session.get("/scenes").status() == if i < 5 { 401 } else { 200 }
    }
  })
}
