// Who may see and do what. The State's tables of scenes are private, so every reply about one is
// made here.
part of state

import error
import json { Json }
import ./scene { Kind, Notice, Status }

// Someone who has a role, as it is at this moment.
pub check Viewer { id: Text, role: Role }

pub fn State.viewer(self, member_id: Str) -> Viewer {
  claim if succeeds {
    result.id == member_id and @roles.row(member_id) == result.role
  }

  role = @roles.get(member_id)
    else fail error.forbidden("The admin hasn't given you a role.", code: "no_role")
  Viewer { id: member_id, role }
}

pub fn Viewer.must_be(self, role: Role) {
  if @role != role { fail wrong_role() }
}

fn wrong_role() -> error.Error {
  error.forbidden("Your role doesn't allow that.", code: "wrong_role")
}

// Roles can change hands, so having the right one doesn't show that this is a different person.
fn must_be_new_to(scene: Scene, person: Str) {
  if scene.designer == person or scene.reviewer == person {
    fail error.forbidden("You can't judge a scene that you designed or reviewed.", code: "own_work")
  }
}

pub data SceneView is Json {
  id: Text,
  title: Text,
  kind: Kind,
  deliberately_unreachable: Bool,
  submitted_at: Moment,
  status: Status,
  notice: Notice?,
  layout: Layout? = none,
}

fn Viewer.knows_of(self, scene: Scene) -> Bool { @role is not :designer or scene.designer == @id }

// A scene that was turned down may have the same room as a secret one, as an earlier draft does, so
// its layout isn't shown again.
fn Viewer.sees_layout(self, scene: Scene) -> Bool {
  @role is :custodian or scene.stage is :in_review
}

fn summary(id: Str, scene: Scene) -> SceneView {
  SceneView {
    id,
    title: scene.title,
    kind: scene.kind,
    deliberately_unreachable: scene.deliberately_unreachable,
    submitted_at: scene.submitted_at,
    status: scene.stage.status(),
    notice: scene.stage.notice(),
  }
}

// Returns none if there's no such scene, or the viewer may not know of it.
pub fn State.show_scene(self, viewer: Viewer, id: Str) -> SceneView? {
  scene = try @scenes.get(id)
  if not viewer.knows_of(scene) { return none }
  layout = if viewer.sees_layout(scene) { @layouts.get(id) } else { none }
  SceneView { ..summary(id, scene), layout }
}
