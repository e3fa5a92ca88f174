// Compares the server with a plain model, in which a release is a list of the scenes that had been
// accepted.
import json
import tasks
import server/scenarios { TestClient, move_clock }
import /src/floor { Grid }
import /src/main { crash_and_restart, freeze_time, with_server }
import /src/rooms { design, galley, mirrored_galley, rotated_galley, study, walled }
import /src/scene { Kind }
import ./helpers/calls {
  accept, appoint, approve, decline, is_wrong_stage, listed_in_order, reject, submit, warning,
  withdraw,
}
import ./helpers/team { Team }

// Drawings with the same `room` are copies of each other.
table Drawing | room: Int | is_passable: Bool {
  upright     | 1         | true
  rotated     | 1         | true
  mirrored    | 1         | true
  small       | 2         | true
  bare        | 3         | true
  split       | 4         | false
}

fn Drawing.grid(self) -> Grid {
  match self {
    :upright => galley
    :rotated => rotated_galley
    :mirrored => mirrored_galley
    :small => study
    :bare => ["."]
    :split => walled
  }
}

type Verdict = approve | reject | decline | practice | test
type Pick = Int where 0 <= it < 4

// `admit` takes a new scene through every step, so that most runs have releases with scenes in
// them.
type Action =
  | submit(Drawing, Kind, is_declared: Bool)
  | judge(Pick, Verdict)
  | withdraw(Pick)
  | admit(Drawing, Kind, is_secret: Bool)
  | publish
  | crash
  | move_clock(is_back: Bool)

type Actions = List<Action> where it.size <= 24

// A stage is a status, or the collection of an accepted scene.
data ModelScene {
  path: Text,
  drawing: Drawing,
  kind: Kind,
  stage: Text,
  submitted_at: Moment,
  first_release: Int = 0,
  was_withdrawn: Bool = false,
}

data Model { scenes: List<ModelScene> = [], releases: List<List<ModelScene>> = [] }

fn Model.submit(edit self, team: Team, drawing: Drawing, kind: Kind, is_declared: Bool) {
  reply = submit(team.designer, design(drawing.grid(), kind, is_declared))
  stage = if drawing.is_passable != is_declared { "in_review" } else { "returned" }
  expect reply.text_at("status") == stage
  submitted_at = json.decode<Moment>(reply.json_at("submitted_at"))
  @scenes.push(ModelScene {
    path: "/scenes/{reply.text_at("id")}",
    drawing,
    kind,
    stage,
    submitted_at,
  })
}

fn Model.judge(edit self, team: Team, at: Int, verdict: Verdict) {
  ModelScene { path, drawing, stage, .. } = @scenes[at]
  (reply, needed, next) = match verdict {
    :approve => (approve(team.reviewer, path), "in_review", "approved")
    :reject => (reject(team.reviewer, path), "in_review", "rejected")
    :decline => (decline(team.custodian, path), "approved", "declined")
    :practice | :test => (accept(team.custodian, path, verdict.name), "approved", verdict.name)
  }

  crosses = @scenes.any(other => {
    other.drawing.room == drawing.room
      and (verdict, other.stage[..]) is (:practice, "test") | (:test, "practice")
  })

  if stage != needed {
    expect reply.text_at("error") == "wrong_stage"
  } else if crosses {
    expect reply.text_at("error") == "crosses_divide"
  } else {
    expect reply.status() == 200
    @scenes[at].stage = next
    if verdict is :practice | :test { @scenes[at].first_release = @releases.size + 1 }
  }
}

// The status that its designer is shown.
fn ModelScene.shown_status(self) -> Text {
  if @was_withdrawn { return "withdrawn" }
  match @stage {
    "practice" => "accepted"
    "test" => "approved"
    else => @stage
  }
}

fn Model.withdraw(edit self, team: Team, at: Int) {
  edit scene = @scenes[at]
  reply = withdraw(team.designer, scene.path)
  if scene.shown_status() is "in_review" | "approved" {
    expect reply.status() == 200
    scene.was_withdrawn = true
    if scene.stage != "test" { scene.stage = "withdrawn" }
  } else {
    expect is_wrong_stage(reply)
  }
}

fn Model.act(edit self, team: Team, action: Action) {
  match action {
    :submit(drawing, kind, is_declared) => @submit(team, drawing, kind, is_declared)
    :judge(age, verdict) => if age < @scenes.size { @judge(team, @scenes.size - 1 - age, verdict) }
    :withdraw(age) => if age < @scenes.size { @withdraw(team, @scenes.size - 1 - age) }
    :admit(drawing, kind, is_secret) => {
      @submit(team, drawing, kind, is_declared: not drawing.is_passable)
      @judge(team, @scenes.size - 1, :approve)
      @judge(team, @scenes.size - 1, if is_secret { :test } else { :practice })
    }
    :publish => {
      @releases.push(@scenes)
      expect team.publish().int_at("number") == @releases.size
    }
    :crash => crash_and_restart()
    :move_clock(is_back) => {
      move_clock(if is_back { -1h } else { 1h })
      _ = appoint(team.admin, "dee", "designer")  // so that the store sees the new time
      freeze_time()
    }
  }
}

// The model has its scenes in the order that they were saved, which sorting keeps for ties.
fn paths_at(scenes: [ModelScene], stage: Str) -> List<Text> {
  scenes
    .filter(it => it.stage == stage)
    .sorted_by(it => (it.first_release, it.submitted_at))
    .map(it => it.path)
}

fn expect_release(reader: TestClient, number: Int, collection: Str, scenes: [ModelScene]) {
  expect listed_in_order(reader, "/releases/{number}/{collection}") == paths_at(scenes, collection)

  var counts = List<Text>(), missing = List<Text>()
  for kind in Kind.all {
    count = scenes.count(it => it.stage == collection and it.kind == kind)
    if count == 0 {
      missing.push(kind.name)
    } else {
      counts.push(json.object().put("kind", kind.name).put("scenes", count).finish())
    }
  }

  release = reader.get("/releases/{number}")
  expect release.json_at("{collection}.kinds") == "[{counts.join(",")}]"
  expect release.json_at("{collection}.missing_kinds") == json.encode(missing)
}

// Checks a scene as a custodian was shown it.
fn Model.expect_warning(self, shown: Str) {
  view = json.parse(shown)
  path = "/scenes/{view.at("id").text()}"
  is_due = @scenes.any(it => it.path == path and it.stage == "test" and it.was_withdrawn)
  expect view.at(warning).opt_bool() == if is_due { some(true) } else { none }
}

fn Model.expect_same_lists(self, team: Team) {
  for scene in @scenes {
    expect team.designer.get(scene.path).text_at("status") == scene.shown_status()
    for outsider in [team.designer, team.reviewer] {
      expect not outsider.get(scene.path).contains(warning)
    }

    @expect_warning(team.custodian.get(scene.path).body)
  }

  var lists: List<Text> = ["/queue", "/collections/practice", "/collections/test"]
  for number in 1..=@releases.size { lists.push("/releases/{number}/test") }
  if @scenes.last() is some(newest) { lists.push("{newest.path}/similar") }
  for list in lists {
    page = team.custodian.get(list)
    for i in 0..page.int_at("scenes.size") { @expect_warning(page.json_at("scenes.{i}")) }
  }

  expect listed_in_order(team.designer, "/scenes")
    == @scenes.sorted_by(it => it.submitted_at).map(it => it.path)
  expect listed_in_order(team.reviewer, "/queue") == paths_at(@scenes, "in_review")
  expect listed_in_order(team.custodian, "/queue") == paths_at(@scenes, "approved")
  for (reader, collection) in [(team.designer, "practice"), (team.custodian, "test")] {
    expect listed_in_order(reader, "/collections/{collection}") == paths_at(@scenes, collection)
    for i, scenes in @releases { expect_release(reader, i + 1, collection, scenes) }
  }
}

test "every list, release and refusal agrees with a plain model" (actions: Actions) with scenarios {
  set_time_limit(5m)
  with_server(() => {
    team = Team()
    freeze_time()
    var model = Model {}
    for action in actions { model.act(team, action) }
    model.act(team, :publish)
    model.expect_same_lists(team)
  })
}

// Past 9, a release's number sorts differently as a text.
test "each of many releases keeps just the scenes that it had" with scenarios {
  with_server(() => {
    team = Team()
    var model = Model {}
    for i in 0..12 {
      model.act(team, :admit(:upright, Kind.all[i % 8], is_secret: false))
      model.act(team, :admit(:split, Kind.all[i % 3], is_secret: true))
      model.act(team, :publish)
    }

    model.expect_same_lists(team)
  })
}

test "whatever fails as scenes are accepted and released at once, each report matches its list"
    with scenarios {
  set_time_limit(5m)
  with_server(() => {
    team = Team()
    var model = Model {}
    for i, kind in [Kind.kitchen, :office] {
      model.submit(team, :upright, kind, is_declared: false)
      model.judge(team, i, :approve)
    }

    paths = model.scenes.map(it => it.path)
    replies = simulate(() => tasks.map_index(4, i => {
      if i % 2 == 0 { accept(team.custodian, paths[i / 2], "practice") } else { team.publish() }
    }))

    var earlier = List<Text>()
    for number in 1..=team.publish().int_at("number") {
      released = listed_in_order(team.designer, "/releases/{number}/practice")
      expect earlier.all(path => released.has(path))
      for edit scene in model.scenes {
        if released.has(scene.path) and not earlier.has(scene.path) {
          scene.stage = "practice"
          scene.first_release = number
        }
      }

      expect_release(team.designer, number, "practice", model.scenes)
      earlier = released
    }

    for i, path in paths {
      if replies[2 * i].end is :status(200) { expect earlier.has(path) }
    }
  })
}
