// What the scripts share: starting the built server, and calling it.
import exec
import json { Json }
import settings
import web

data Login is Json { name: Text, password: Text = "a long password" }
data Joined is Json { token: Text }
pub data Cell { row: Int, column: Int }
pub data Layout { grid: List<Text>, start: Cell, goal: Cell, robot_width: Int }
pub data Design is Json { title: Text = "A hall", kind: Text = "storeroom", layout: Layout }
pub data Scene is Json { id: Text, status: Text, layout: Layout? }

pub fn launch(variables: [exec.Variable]) -> exec.Child {
  program = settings.program("PROGRAM") else panic("PROGRAM isn't set")
  admin: List<exec.Variable> = [
    exec.Variable { name: "ADMIN_NAME", value: "root" },
    exec.Variable { name: "ADMIN_PASSWORD", value: "a long password" },
  ]

  options = exec.Start {
    output: :pipe,
    error: :inherit,
    env: admin + variables,
    overrides: exec.any_environment(),
  }

  :started(server) = exec.start(program, options) else panic("the server didn't start")
  server
}

// Starts the server, and waits until it says that it's ready.
pub fn start() -> exec.Child {
  start_with([exec.Variable { name: "STET_MEMORY", value: "512M" }])
}

pub fn start_with(variables: [exec.Variable]) -> exec.Child {
  server = launch(variables)
  if Exec.stream(server, :output)?.next() is none { panic("the server didn't start") }
  server
}

pub fn enter(path: Url, name: Str) -> web.Client {
  url = settings.url("URL") else panic("URL isn't set")
  var client = web.Client { site: web.site(url), timeout: 1m }
  token = client.post_json<Joined>(path, json.encode(Login { name })).token
  client.auth = web.bearer_from_secret(copy token, url)
  client
}

pub fn hire(admin: web.Client, name: Str, role: Str) -> web.Client {
  person = enter("/join", name)
  body = json.object().put("role", role).finish()
  _ = admin.request("/people/{name}/role", web.Request { method: "PUT", body: :json(body) })
  person
}

data Similar { id: Text, likeness: Int }
data SimilarPage is Json { scenes: List<Similar> }

pub data Team { designer: web.Client, reviewer: web.Client, custodian: web.Client }

// The people who are in the older builds' data.
pub fn Team.log_in() -> Team {
  Team {
    designer: enter("/login", "dee"),
    reviewer: enter("/login", "rae"),
    custodian: enter("/login", "cy"),
  }
}

// Returns the new scene's id.
pub fn Team.approved(self, layout: Layout) -> Text {
  id = @designer.post_json<Scene>("/scenes", json.encode(Design { layout })).id
  _ = @reviewer.request("/scenes/{id}/approve", web.Request { method: "POST" })
  id
}

// Returns "accepted", or the code of the refusal.
pub fn Team.accept(self, id: Str, collection: Str) -> Text {
  body = json.object().put("collection", collection).finish()
  call = web.Request { method: "POST", body: :json(body), effect: :once }
  :response(reply) = @custodian.send("/scenes/{id}/accept", call) else panic("there was no reply")
  json.parse(reply.body).at(if reply.status == 200 { "status" } else { "error" }).text()
}

// Returns the status that the designer is told.
pub fn Team.withdraw(self, id: Str) -> Text {
  reply = @designer.request("/scenes/{id}/withdraw", web.Request { method: "POST" })
  json.decode<Scene>(reply.body).status
}

pub fn Team.similar(self, id: Str) -> List<(Text, Int)> {
  @custodian.get_json<SimilarPage>("/scenes/{id}/similar").scenes.map(it => (it.id, it.likeness))
}
