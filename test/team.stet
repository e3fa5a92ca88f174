// Calling the built server, as the people who take a scene through it.
import json { Json }
import settings
import web

data Login is Json { name: Text, password: Text = "a long password" }
data Joined is Json { token: Text }
pub data Cell { row: Int, column: Int }
pub data Layout { grid: List<Text>, start: Cell, goal: Cell, robot_width: Int }
pub data Design is Json { title: Text = "A hall", kind: Text = "storeroom", layout: Layout }
pub data Scene is Json { id: Text, title: Text, status: Text, layout: Layout? }

pub fn enter(path: Url, name: Str) -> web.Client {
  url = settings.url("URL") else panic("URL isn't set")
  var client = web.Client { site: web.site(url), timeout: 1m }
  token = client.post_json<Joined>(path, json.encode(Login { name })).token
  client.auth = web.bearer_from_secret(copy token, url)
  client
}

pub fn hire(admin: web.Client, name: Str, role: Str) -> web.Client {
  person = enter("/join", name)
  body = json.object().put("role", role).finish()
  _ = admin.request("/people/{name}/role", web.Request { method: "PUT", body: :json(body) })
  person
}

data ScenePage is Json { scenes: List<Scene> }

// Returns the scenes on a list's first page.
pub fn listed(person: web.Client, list: Url) -> List<Scene> {
  person.get_json<ScenePage>(list).scenes
}

data Similar { id: Text, likeness: Int }
data SimilarPage is Json { scenes: List<Similar> }

pub data Team { designer: web.Client, reviewer: web.Client, custodian: web.Client }

pub fn Team.hired_by(admin: web.Client) -> Team {
  Team {
    designer: hire(admin, "dee", "designer"),
    reviewer: hire(admin, "rae", "reviewer"),
    custodian: hire(admin, "cy", "custodian"),
  }
}

// The same people once they've been hired, as they have in the older builds' data.
pub fn Team.log_in() -> Team {
  Team {
    designer: enter("/login", "dee"),
    reviewer: enter("/login", "rae"),
    custodian: enter("/login", "cy"),
  }
}

// Returns the new scene's id.
pub fn Team.approved(self, layout: Layout) -> Text {
  id = @designer.post_json<Scene>("/scenes", json.encode(Design { layout })).id
  _ = @reviewer.request("/scenes/{id}/approve", web.Request { method: "POST" })
  id
}

// Returns "accepted", or the code of the refusal.
pub fn Team.accept(self, id: Str, collection: Str) -> Text {
  body = json.object().put("collection", collection).finish()
  call = web.Request { method: "POST", body: :json(body), effect: :once }
  :response(reply) = @custodian.send("/scenes/{id}/accept", call) else panic("there was no reply")
  json.parse(reply.body).at(if reply.status == 200 { "status" } else { "error" }).text()
}

// Returns the status that the designer is told.
pub fn Team.withdraw(self, id: Str) -> Text {
  reply = @designer.request("/scenes/{id}/withdraw", web.Request { method: "POST" })
  json.decode<Scene>(reply.body).status
}

pub fn Team.decline(self, id: Str) {
  _ = @custodian.request("/scenes/{id}/decline", web.Request { method: "POST" })
}

pub fn Team.publish(self) {
  _ = @custodian.request("/releases", web.Request { method: "POST" })
}

pub fn Team.similar(self, id: Str) -> List<(Text, Int)> {
  @custodian.get_json<SimilarPage>("/scenes/{id}/similar").scenes.map(it => (it.id, it.likeness))
}
