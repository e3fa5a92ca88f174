// These tests break each rule in `State.rules` on purpose. The routes never do, so nothing else
// would notice if a rule were weakened or removed.
import server/members
import ./floor { Cell }
import ./rooms as samples

// Returns the name of the rule that `user_id` would break by making this edit.
fn broken_rule(before: State, user_id: Str, make_edit: fn(edit State)) -> Text? {
  rank = if user_id == "admin" { admin_rank } else { 0 }
  var after = copy before, tx = saved_state.fake_tx(user_id, Moment.epoch(), rank)
  make_edit(edit after)
  saved_state.run_rules(before, after, edit tx)
  tx.broken_rule.map(rule => "{rule.text()}")
}

test "only the admin sets roles, and never their own" {
  rule = "only the admin sets roles, and never their own"
  expect broken_rule(State {}, "admin", state => state.roles.put("cy", :custodian)) is none
  expect broken_rule(State {}, "dee", state => state.roles.put("cy", :custodian)) == rule
  expect broken_rule(State {}, "admin", state => state.roles.put("admin", :custodian)) == rule
  expect broken_rule(staffed(), "dee", state => state.roles.remove("cy")) == rule
}

test "no change makes a person an admin" {
  var tx = saved_state.fake_tx("admin", Moment.epoch(), admin_rank)
  person = members.add_account(edit tx, "pat", members.no_password(), database)
  members.set_role(edit tx, person.id, admin_rank, members.allowed_by_app(), database)
  saved_state.run_rules(State {}, State {}, edit tx)
  expect tx.broken_rule.map(rule => "{rule.text()}") == "no change makes a person an admin"
}

const out_of_turn = "a scene takes each step in turn, by the right person"

fn staffed() -> State {
  var state = State {}
  state.roles.put("dee", :designer)
  state.roles.put("rae", :reviewer)
  state.roles.put("cy", :custodian)
  state
}

fn holding(scene: Scene) -> State {
  var state = staffed()
  state.scenes.put("s", scene)
  state
}

fn rule_against(before: State, user_id: Str, scene: Scene) -> Text? {
  broken_rule(before, user_id, state => state.scenes.put("s", scene))
}

const submitted = Scene {
  title: "Galley",
  kind: :kitchen,
  deliberately_unreachable: false,
  fingerprint: "galley",
  submitted_at: Moment.epoch(),
  stage: :in_review,
  designer: "dee",
}

test "only a designer adds a scene, in their own name, and nobody removes one" {
  expect rule_against(staffed(), "dee", submitted) is none
  expect rule_against(staffed(), each("dee", "rae"), Scene { ..submitted, designer: "rae" })
    == out_of_turn
  expect broken_rule(holding(submitted), "dee", state => state.scenes.remove("s")) == out_of_turn
}

test "a new scene is dated now, and is within the quota" {
  rule = "a new scene is dated now, and is within the quota"
  now = submitted.submitted_at
  expect rule_against(staffed(), "dee", Scene { ..submitted, submitted_at: now - 1ms }) == rule

  // An age is negative if the clock has been set back.
  for (age, counts) in [(-48h, true), (0s, true), (24h - 1us, true), (24h, false)] {
    for designer in ["de", "dee", "dee2"] {
      var before = staffed()
      before.set_quota(1)
      before.scenes.put("earlier", Scene { ..submitted, designer, submitted_at: now - age })
      broken = rule_against(before, "dee", submitted)
      if counts and designer == "dee" { expect broken == rule } else { expect broken is none }
    }
  }
}

test "a layout never changes" {
  corner = Cell { row: 0, column: 0 }
  layout = Layout { grid: ["."], start: corner, goal: corner, robot_width: 1 }
  var before = staffed()
  before.layouts.put("s", layout)
  wider = Layout { ..layout, grid: [".."] }
  expect broken_rule(before, "dee", state => state.layouts.put("s", wider))
    == "a layout never changes"
  expect broken_rule(before, "dee", state => state.layouts.remove("s")) == "a layout never changes"
}

const approved = Scene { ..submitted, stage: :approved, reviewer: "rae" }

test "a review is made once, by a reviewer who didn't design the scene, and changes nothing else" {
  expect rule_against(holding(submitted), "rae", approved) is none
  expect rule_against(staffed(), "dee", approved) == out_of_turn
  expect rule_against(holding(submitted), "cy", Scene { ..approved, reviewer: "cy" }) == out_of_turn
  expect rule_against(holding(submitted), "rae", Scene { ..approved, fingerprint: "other" })
    == out_of_turn
  expect rule_against(holding(approved), "rae", submitted) == out_of_turn

  returned = holding(Scene { ..submitted, stage: :returned(:goal_unreachable) })
  expect rule_against(returned, "rae", approved) == out_of_turn

  own = holding(Scene { ..submitted, designer: "rae" })
  expect rule_against(own, "rae", Scene { ..approved, designer: "rae" }) == out_of_turn
}

fn placed_by(custodian: Str, stage: Stage) -> Scene { Scene { ..approved, stage, custodian } }

test "a scene is placed once, after its review, by a custodian who is new to it" {
  declined = placed_by("cy", :declined)
  expect rule_against(holding(approved), "cy", declined) is none
  expect rule_against(holding(submitted), "cy", Scene { ..declined, reviewer: none }) == out_of_turn
  expect rule_against(holding(placed_by("cy", :accepted(:test, 1))), "cy", declined) == out_of_turn
  expect rule_against(holding(approved), "sam", placed_by("sam", :declined)) == out_of_turn

  var before = holding(approved)
  promoted = each("dee", "rae")
  before.roles.put(promoted, :custodian)
  expect rule_against(before, promoted, placed_by(promoted, :declined)) == out_of_turn
}

test "only its designer withdraws a scene, and that changes nothing else" {
  waiting = each(submitted, approved)
  withdrawn = Scene { ..waiting, stage: :withdrawn }
  var before = holding(waiting)
  before.roles.put("dan", :designer)
  expect rule_against(before, "dee", withdrawn) is none
  expect rule_against(before, each("dan", "rae", "cy", "admin"), withdrawn) == out_of_turn
  expect rule_against(before, "dan", Scene { ..withdrawn, designer: "dan" }) == out_of_turn
  expect rule_against(before, "dee", Scene { ..withdrawn, kind: :office }) == out_of_turn
}

const stages: List<Stage> = [
  :returned(:goal_unreachable),
  :in_review,
  :rejected(:wrong_kind),
  :approved,
  :declined,
  :accepted(:practice, 1),
  :accepted(:test, 1),
  :withdrawn,
]

test "of all moves between stages, by any role, only the steps in turn are allowed" {
  var allowed = List<Text>()
  for role in Role.all {
    var state = State {}
    state.roles.put("pat", role)
    for stage in stages {
      if state.allows_step("pat", none, Scene { ..submitted, designer: "pat", stage }) {
        allowed.push("{role.name}: {stage.status().name}")
      }

      for earlier in stages {
        was = Scene { ..submitted, stage: earlier }
        records = [
          Scene { ..was, stage },
          Scene { ..was, stage, reviewer: "pat" },
          Scene { ..was, stage, custodian: "pat" },
        ]
        for now in records {
          if state.allows_step("pat", was, now) {
            allowed.push("{role.name}: {earlier.status().name} to {stage.status().name}")
          }
        }
      }
    }
  }

  expect allowed == [
    "designer: returned",
    "designer: in_review",
    "reviewer: in_review to rejected",
    "reviewer: in_review to approved",
    "custodian: approved to declined",
    "custodian: approved to accepted",
    "custodian: approved to accepted",
  ]
}

test "of all moves of their own scene, in any role, a person may only withdraw one that's waiting" {
  var allowed = List<Text>()
  for role in Role.all {
    var state = State {}
    state.roles.put("dee", role)
    for stage in stages {
      for earlier in stages {
        was = Scene { ..submitted, stage: earlier }
        if state.allows_step("dee", was, Scene { ..was, stage }) {
          allowed.push("{role.name}: {earlier.status().name} to {stage.status().name}")
        }
      }
    }
  }

  expect allowed == ["designer: in_review to withdrawn", "designer: approved to withdrawn"]
}

test "a room and its copies are on one side of the divide" {
  rule = "a room and its copies are on one side of the divide"
  var before = holding(approved)
  expect rule_against(before, "cy", placed_by("cy", :accepted(:test, 1))) == rule

  before.rooms.put("galley", KnownRoom { collection: :test, first_scene: "earlier" })
  expect rule_against(before, "cy", placed_by("cy", :accepted(:test, 1))) is none
  expect rule_against(before, "cy", placed_by("cy", :accepted(:practice, 1))) == rule
  expect broken_rule(before, "cy", state => state.rooms.remove("galley")) == rule
}

fn edited(before: State, make_edit: fn(edit State)) -> State {
  var after = copy before
  make_edit(edit after)
  after
}

// `State.rules` has this rule proved, and never runs it.
test "no scene is accepted across from a look-alike" {
  var before = holding(approved)
  before.layouts.put("s", samples.scene_a)
  before.layouts.put("m", samples.scene_m())
  before.rooms.put("galley", KnownRoom { collection: :practice, first_scene: "s" })
  before.rooms.put("moved", KnownRoom { collection: :test, first_scene: "m" })
  joining = placed_by("cy", :accepted(:practice, 1))
  for stage in stages {
    before.scenes.put("m", Scene { ..approved, fingerprint: "moved", stage })
    expect rule_against(before, "cy", joining) is none
    after = edited(before, state => state.scenes.put("s", joining))
    claim after.keeps_look_alikes_apart(before) == (stage is not :accepted(:test, _))
  }

  before.scenes.put("m", Scene { ..approved, fingerprint: "moved" })
  both_at_once = edited(before, state => {
    state.scenes.put("s", joining)
    state.scenes.put("m", Scene { ..placed_by("cy", :accepted(:test, 1)), fingerprint: "moved" })
  })

  claim not both_at_once.keeps_look_alikes_apart(before)
}

const release = Release {
  published_at: Moment.epoch(),
  custodian: "cy",
  practice: Coverage.of(_ => 0),
  test: Coverage.of(_ => 0),
}

test "a custodian adds each release, with the next number" {
  rule = "a custodian adds each release, with the next number"
  var before = staffed()
  before.releases.put(1, release)
  expect broken_rule(before, "cy", state => state.releases.put(2, release)) is none
  expect broken_rule(before, "rae", state => state.releases.put(2, release)) == rule
  expect broken_rule(before, "cy", state => state.releases.put(3, release)) == rule
  expect broken_rule(before, "cy", state => state.releases.remove(1)) == rule

  rewritten = Release { ..release, test: Coverage.of(_ => 1) }
  expect broken_rule(before, "cy", state => state.releases.put(1, rewritten)) == rule
}

test "an accepted scene joins the next release" {
  var before = holding(approved)
  before.releases.put(1, release)
  before.rooms.put("galley", KnownRoom { collection: :test, first_scene: "earlier" })
  expect rule_against(before, "cy", placed_by("cy", :accepted(:test, 2))) is none
  expect rule_against(before, "cy", placed_by("cy", :accepted(:test, each(1, 3))))
    == "an accepted scene joins the next release"
}

const secret = placed_by("cy", :accepted(:test, 1))
const seemingly_withdrawn = Scene { ..secret, seems_withdrawn: true }

test "only its designer makes a test scene seem withdrawn, for good, and it stays where it is" {
  var before = holding(secret)
  before.roles.put("dan", :designer)
  before.rooms.put("galley", KnownRoom { collection: :test, first_scene: "s" })
  expect rule_against(before, "dee", seemingly_withdrawn) is none
  expect rule_against(before, each("dan", "rae", "cy", "admin"), seemingly_withdrawn) == out_of_turn
  expect rule_against(before, "dee", Scene { ..seemingly_withdrawn, stage: :accepted(:test, 2) })
    == out_of_turn

  for person in ["dee", "cy"] {
    expect rule_against(holding(approved), person, seemingly_withdrawn) == out_of_turn
    expect rule_against(holding(seemingly_withdrawn), person, secret) == out_of_turn
  }
}

test "a test scene can seem withdrawn after its release, and across from an older look-alike" {
  var before = holding(secret)
  before.releases.put(1, release)
  before.scenes.put("m", Scene { ..placed_by("cy", :accepted(:practice, 1)), fingerprint: "moved" })
  before.layouts.put("s", samples.scene_a)
  before.layouts.put("m", samples.scene_m())
  before.rooms.put("galley", KnownRoom { collection: :test, first_scene: "s" })
  expect rule_against(before, "dee", seemingly_withdrawn) is none
  after = edited(before, state => state.scenes.put("s", seemingly_withdrawn))
  claim after.keeps_look_alikes_apart(before)
}

test "a test scene that seems withdrawn is shown as a withdrawn one, except to a custodian" {
  state = holding(seemingly_withdrawn)
  withdrawn = Scene { ..approved, stage: :withdrawn }
  for person in ["dee", "rae"] {
    viewer = state.viewer(person)
    expect state.show_scene(viewer, "s") == holding(withdrawn).show_scene(viewer, "s")
  }

  cy = state.viewer("cy")
  expect state.show_scene(cy, "s") == holding(secret)
    .show_scene(cy, "s")
    .map(it => SceneView { ..it, withdrawn_by_designer: true })
}

type Look = Int where 0 <= it < 4
type Event = join(Look, Collection) | screen | withdraw | dismiss
type Events = List<Event> where it.size <= 8

// The third is a look-alike of the first two, and the last is like none of them.
fn State.add_approved(edit self, id: Str, look: Look) {
  layout = [
    samples.scene_a,
    samples.without(samples.scene_a, "SC"),
    samples.without(samples.scene_a, "C"),
    samples.widened(samples.scene_a, 2),
  ][look]
  @scenes.put(id, Scene { ..approved, fingerprint: "look {look}" })
  @layouts.put(id, layout)
}

// Returns the code of the refusal, if there is one.
fn State.try_accept(edit self, person: Str, screening: Screening) -> Text? {
  _ = @accept(saved_state.fake_tx(person, Moment.epoch(), 0), screening) catch refusal {
    return refusal.client_code()
  }

  none
}

test "of two look-alikes that were screened at once for opposite sides, only one is accepted" {
  var state = staffed()
  state.add_approved("s", 0)
  state.add_approved("m", 2)
  seen = Frozen.of(copy state)
  first = Screening("s", :practice).brought_up_to(seen, "cy")
  second = Screening("m", :test).brought_up_to(seen, "cy")
  expect state.try_accept("cy", first) is none
  expect state.try_accept("cy", second) == "too_similar"
}

test "whatever happens during or after a screening, it changes no answer" (
  look: Look,
  collection: Collection,
  events: Events,
) {
  var state = staffed(), screening = Screening("s", collection)
  state.roles.put("cal", :custodian)
  state.add_approved("s", look)
  for i, event in events {
    match event {
      :join(other, side) => {
        state.add_approved("{i}", other)
        _ = state.try_accept("cal", Screening("{i}", side))
      }
      :screen => screening = screening.brought_up_to(Frozen.of(copy state), "cy") catch _ {
        continue
      }
      :withdraw => _ = state.withdraw(saved_state.fake_tx("dee", Moment.epoch(), 0), "s") catch _ {
        continue
      }
      :dismiss => state.roles.remove("cy")
    }
  }

  var unscreened = copy state
  expect state.try_accept("cy", screening)
    == unscreened.try_accept("cy", Screening("s", collection))
}

test "a screening leaves just the scenes that have joined since to be compared" {
  var state = staffed()
  state.add_approved("s", 0)
  var screening = Screening("s", :test)
  for id in ["earlier", "later"] {
    screening = screening.brought_up_to(Frozen.of(copy state), "cy")
    state.add_approved(id, 3)
    expect state.try_accept("cy", Screening(id, :practice)) is none
    expect screening.backlog(state) == 1 and state.uncleared(screening).map(it => it.0) == [id]
  }
}
