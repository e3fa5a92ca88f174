// Giving people roles, and taking them away.
import server/scenarios { as_user }
import /src/main { with_server }
import /src/rooms { design, design_of, galley, scene_a }
import ./helpers/calls {
  appoint, dismiss, hire, log_in, publish_once, sign_up, submit, try_sign_up, with_key,
}
import ./helpers/team { Team }

test "only the admin hands out roles, and can't take one" with scenarios {
  with_server(() => {
    (admin, dee) = (log_in("root"), sign_up("dee"))
    expect appoint(admin, "dee", "designer").body == `{"name":"dee","role":"designer"}`
    expect appoint(dee, "dee", "custodian").status() == 403
    expect appoint(admin, "root", "custodian").text_at("error") == "is_admin"
    expect appoint(admin, "nobody", "custodian").status() == 404
    expect appoint(admin, "dee", "queen").status() == 400
  })
}

test "whoever can sign up, by whatever name, can be given a role and lose it" with scenarios {
  (prefix, suffix) = each(("", "x"), ("x", "x"), ("x", ""))
  with_server(() => {
    admin = log_in("root")
    for mark in "Q7éİ😀 !\"#$%&'()*+,-./:;<=>?@[\\]^_`\{|}~".chars {
      name = "{prefix}{mark}{suffix}"
      reply = try_sign_up(name, "a long password")
      if reply.status() != 200 {
        expect reply.text_at("error") == "bad_name" and mark is ' ' | '/' | '@'
        continue
      }

      person = as_user(name).with_login(reply)
      expect appoint(admin, name.percent_encode(), "designer").status() == 200
      expect person.get("/scenes").status() == 200
      expect dismiss(admin, name.percent_encode()).status() == 204
      expect person.get("/scenes").status() == 403
    }
  })
}

test "the admin lists people with their roles" with scenarios {
  with_server(() => {
    admin = log_in("root")
    expect hire(admin, "dee", "designer").get("/people").status() == 403
    expect admin.get("/people").json_at("people")
      == `[{"name":"root","role":null},{"name":"dee","role":"designer"}]`

    cursor = admin.get("/people?limit=1").text_at("next")
    expect admin.get("/people?limit=1&from={cursor}").body
      == `{"people":[{"name":"dee","role":"designer"}]}`
  })
}

test "a dismissed custodian sees nothing more, even by repeating a request" with scenarios {
  with_server(() => {
    team = Team()
    path = team.accepted(design(galley), "test")
    expect publish_once(team.custodian, 0).contains("missing_kinds")
    expect dismiss(team.reviewer, "cy").status() == 403
    expect dismiss(team.admin, "cy").status() == 204
    expect team.custodian.get(path).text_at("error") == "no_role"
    expect publish_once(team.custodian, 0).text_at("error") == "already_done"
  })
}

test "a custodian who is given another role can't get a test report by repeating a request"
    with scenarios {
  role = each("designer", "reviewer")
  with_server(() => {
    team = Team()
    expect publish_once(team.custodian, 0).contains("missing_kinds")
    expect appoint(team.admin, "cy", role).status() == 200
    repeated = publish_once(team.custodian, 0)
    expect repeated.text_at("error") == "already_done" and not repeated.contains("missing_kinds")
  })
}

test "a request can't be repeated once its caller is given even the same role again"
    with scenarios {
  with_server(() => {
    team = Team()
    retrying = with_key(team.designer, "k")
    expect submit(retrying, design_of(scene_a)).status() == 201
    expect appoint(team.admin, "dee", "designer").status() == 200
    repeated = submit(retrying, design_of(scene_a))
    expect repeated.status() == 409 and repeated.text_at("error") == "already_done"
    expect team.designer.get("/scenes").int_at("scenes.size") == 1
  })
}
