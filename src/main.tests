// These tests run the real server on a simulated network, disk and clock.
import json
import server/scenarios { Reply, TestClient, anonymous, as_user }

fn with_server(scenario: fn()) {
  scenarios.run(main, settings: ["ADMIN_NAME=root", "ADMIN_PASSWORD=root password"], scenario)
}

fn enter(path: Str, name: Str) -> TestClient {
  as_user(name).with_login(anonymous().post(path, "name={name}&password={name}+password", :form))
}

fn sign_up(name: Str) -> TestClient { enter("/join", name) }
fn log_in(name: Str) -> TestClient { enter("/login", name) }

fn appoint(admin: TestClient, name: Str, role: Str) -> Reply {
  admin.put("/people/{name}/role", json.object().put("role", role).finish())
}

test "only the admin hands out roles, and can't take one" with scenarios {
  with_server(() => {
    (admin, dee) = (log_in("root"), sign_up("dee"))
    expect appoint(admin, "dee", "designer").body == `{"name":"dee","role":"designer"}`
    expect appoint(dee, "dee", "custodian").status() == 403
    expect appoint(admin, "root", "custodian").text_at("error") == "is_admin"
    expect appoint(admin, "nobody", "custodian").status() == 404
    expect appoint(admin, "dee", "queen").status() == 400
  })
}
