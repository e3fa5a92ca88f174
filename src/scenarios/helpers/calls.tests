// A helper for each route that the scenarios call, and for reading its reply. They name a scene by
// its path, which is /scenes/ and then its id.
import json
import server/scenarios { Reply, TestClient, anonymous, as_user }
import /src/inspection { Design }
import /src/scene { Flaw }

fn credentials(name: Str, password: Str) -> Text {
  json.object().put("name", name).put("password", password).finish()
}

pub fn try_sign_up(name: Str, password: Str) -> Reply {
  anonymous().post("/join", credentials(name, password))
}

pub fn try_log_in(name: Str, password: Str) -> Reply {
  anonymous().post("/login", credentials(name, password))
}

pub fn sign_up(name: Str) -> TestClient {
  as_user(name).with_login(try_sign_up(name, "{name} password"))
}

pub fn log_in(name: Str) -> TestClient {
  as_user(name).with_login(try_log_in(name, "{name} password"))
}

pub fn change_password(person: TestClient, current: Str, wanted: Str) -> Reply {
  body = json.object().put("old_password", current).put("new_password", wanted).finish()
  person.post("/password", body)
}

pub fn appoint(admin: TestClient, name: Str, role: Str) -> Reply {
  admin.put("/people/{name}/role", json.object().put("role", role).finish())
}

pub fn dismiss(admin: TestClient, name: Str) -> Reply { admin.delete("/people/{name}/role") }

pub fn hire(admin: TestClient, name: Str, role: Str) -> TestClient {
  person = sign_up(name)
  expect appoint(admin, name, role).status() == 200
  person
}

pub fn with_key(person: TestClient, key: Str) -> TestClient {
  person.with_header("idempotency-key", key)
}

pub fn submit(designer: TestClient, wanted: Design) -> Reply {
  designer.post("/scenes", json.encode(wanted))
}

pub fn withdraw(designer: TestClient, path: Str) -> Reply { designer.post("{path}/withdraw", "") }

pub fn approve(reviewer: TestClient, path: Str) -> Reply { reviewer.post("{path}/approve", "") }

pub fn reject(reviewer: TestClient, path: Str, flaw: Flaw = :wrong_kind) -> Reply {
  reviewer.post("{path}/reject", json.object().put("reason", flaw.name).finish())
}

pub fn accept(custodian: TestClient, path: Str, collection: Str) -> Reply {
  custodian.post("{path}/accept", json.object().put("collection", collection).finish())
}

pub fn decline(custodian: TestClient, path: Str) -> Reply { custodian.post("{path}/decline", "") }

pub fn publish_once(custodian: TestClient, i: Int) -> Reply {
  with_key(custodian, "key-{i}").post("/releases", "")
}

pub fn is_wrong_stage(reply: Reply) -> Bool {
  reply.status() == 409 and reply.text_at("error") == "wrong_stage"
}

pub const warning = "withdrawn_by_designer"

// The paths of the scenes on a page.
pub fn listed(page: Reply) -> List<Text> {
  List.filled_by(page.int_at("scenes.size"), i => "/scenes/{page.text_at("scenes.{i}.id")}")
}

// Reads a whole list in small pages, and returns its scenes' paths.
pub fn listed_in_order(person: TestClient, list: Str, limit: Int = 2) -> List<Text> {
  var page = person.get("{list}?limit={limit}"), paths = listed(page)
  while page.contains(`"next"`) {
    page = person.get("{list}?limit={limit}&from={page.text_at("next")}")
    paths += listed(page)
  }

  paths
}

// The path and the likeness of each scene on a page.
pub fn likenesses(page: Reply) -> List<(Text, Int)> {
  paths = listed(page)
  List.filled_by(paths.size, i => (paths[i], page.int_at("scenes.{i}.likeness")))
}
