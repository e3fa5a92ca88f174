// Who may see and do what. The State's tables of scenes are private, so every reply about one is
// made here.
part of state

import error
import json { Json }
import ./scene { Kind, Notice, Stage, Status }

// Someone who has a role, as it is at this moment.
pub check Viewer { id: Text, role: Role }

pub fn State.viewer(self, member_id: Str) -> Viewer {
  claim if succeeds {
    result.id == member_id and @roles.row(member_id) == result.role
  }

  role = @roles.get(member_id)
    else fail error.forbidden("The admin hasn't given you a role.", code: "no_role")
  Viewer { id: member_id, role }
}

pub fn Viewer.must_be(self, role: Role) {
  if @role != role { fail wrong_role() }
}

fn wrong_role() -> error.Error {
  error.forbidden("Your role doesn't allow that.", code: "wrong_role")
}

// Roles can change hands, so having the right one doesn't show that this is a different person.
fn Viewer.must_be_new_to(self, scene: Scene) {
  if scene.designer == @id or scene.reviewer == @id {
    fail error.forbidden("You can't judge a scene that you designed or reviewed.", code: "own_work")
  }
}

// Someone else's scene is refused as an unknown id is, even one that the viewer may read.
fn State.own_scene(self, viewer: Viewer, id: Str) -> Scene {
  if @scenes.get(id) is some(scene) and scene.designer == viewer.id { return scene }
  fail error.not_found()
}

pub data SceneView is Json {
  id: Text,
  title: Text,
  kind: Kind,
  deliberately_unreachable: Bool,
  submitted_at: Moment,
  status: Status,
  notice: Notice?,
  collection: Collection?,
  copy_of: Original?,
  withdrawn_by_designer: Bool? = none,  // It's true, or left out.
  layout: Layout? = none,
}

// It gives what was submitted as it was saved, since that's what a scene is judged by.
spec fn SceneView.describes(self, id: Str, scene: Scene) -> Bool {
  @id == id
    and @title == scene.title
    and @kind == scene.kind
    and @deliberately_unreachable == scene.deliberately_unreachable
    and @submitted_at == scene.submitted_at
}

// Nobody is shown a withdrawn scene as if it weren't. The warning is sent just to custodians, of
// each withdrawn scene that's still in the test collection.
spec fn SceneView.warns_rightly(self, viewer: Viewer, scene: Scene) -> Bool {
  is_due = viewer.role is :custodian and was_withdrawn(scene) and scene.stage is :accepted(:test, _)
  was_withdrawn(scene) == (@status is :withdrawn or @withdrawn_by_designer == true)
    and if is_due { @withdrawn_by_designer == true } else { @withdrawn_by_designer is none }
}

// The first scene that was accepted with the same room.
pub data Original { id: Text, collection: Collection }

fn Viewer.sees(self, collection: Collection) -> Bool {
  collection is :practice or @role is :custodian
}

fn Viewer.must_see(self, collection: Collection) {
  claim succeeds == (collection is :practice or @role is :custodian)

  if not @sees(collection) { fail wrong_role() }
}

// The status of the scenes that are waiting for someone in the viewer's role.
fn Viewer.judges(self) -> Status {
  match @role {
    :designer => fail wrong_role()
    :reviewer => :in_review
    :custodian => :approved
  }
}

fn Viewer.knows_of(self, scene: Scene) -> Bool {
  @role is not :designer or scene.designer == @id or scene.stage.collection() == :practice
}

// A scene that was turned down or withdrawn may have the same room as a secret one, as an earlier
// draft does, so its layout isn't shown again.
fn Viewer.sees_layout(self, scene: Scene) -> Bool {
  match scene.stage {
    :in_review => true
    :accepted(collection, _) => @sees(collection)
    :returned(_) | :rejected(_) | :approved | :declined | :withdrawn => @role is :custodian
  }
}

fn State.summary(self, viewer: Viewer, id: Str, scene: Scene) -> SceneView {
  claim result.describes(id, scene) and result.layout is none
  claim result.warns_rightly(viewer, scene)
  claim if viewer.role is not :custodian {
    result.collection != :test and result.copy_of?.collection != :test
  }

  stage = if viewer.sees(:test) { scene.stage } else { scene.outward_stage() }
  SceneView {
    id,
    title: scene.title,
    kind: scene.kind,
    deliberately_unreachable: scene.deliberately_unreachable,
    submitted_at: scene.submitted_at,
    status: stage.status(),
    notice: stage.notice(),
    collection: stage.collection(),
    copy_of: @original(viewer, id, scene.fingerprint),
    withdrawn_by_designer: if scene.seems_withdrawn and viewer.sees(:test) { true } else { none },
  }
}

fn State.original(self, viewer: Viewer, id: Str, fingerprint: Str) -> Original? {
  KnownRoom { collection, first_scene } = try @rooms.get(fingerprint)
  if first_scene == id or not viewer.sees(collection) { return none }
  Original { id: first_scene, collection }
}

// Returns none if there's no such scene, or the viewer may not know of it. Nothing else gives out
// a saved layout.
pub fn State.show_scene(self, viewer: Viewer, id: Str) -> SceneView? {
  claim (result is not none)
    == (@scenes.row(id) is some(saved)
      and (viewer.role is not :designer
        or saved.designer == viewer.id
        or saved.stage is :accepted(:practice, _)))
  claim if result is some(view) and @scenes.row(id) is some(saved) {
    is_open = viewer.role is :custodian or saved.stage is :in_review | :accepted(:practice, _)
    view.describes(id, saved)
      and view.warns_rightly(viewer, saved)
      and view.layout == if is_open { @layouts.row(id) } else { none }
  }

  scene = try @scenes.get(id)
  if not viewer.knows_of(scene) { return none }
  layout = if viewer.sees_layout(scene) { @layouts.get(id) } else { none }
  SceneView { ..@summary(viewer, id, scene), layout }
}

// The one way that a test room, or a copy of it, is shown to someone who isn't a custodian: as
// another scene that's in review, to a reviewer or to that scene's designer.
pub proof fn test_room_is_only_shown_in_review(
  state: State,
  viewer: Viewer,
  id: Text,
  secret: Floor,
  steps: [Floor],
) {
  require state.is_valid(), state.has_room(:test, secret), viewer.role is not :custodian
  claim if state.show_scene(viewer, id)?.layout is some(shown)
      and is_copy(secret, Floor.of(shown.grid), steps) {
    state.scenes.row(id) is some(scene)
      and scene.stage is :in_review
      and (viewer.role is :reviewer or scene.designer == viewer.id)
  }

  if state.layouts.row(id) is some(saved) {
    copies.copy_is_recognized(secret, Floor.of(saved.grid), steps)
  }
}
