// The changes that take a scene from its designer to a collection.
part of state

import ./inspection { Design, Inspection }
import ./scene { Flaw }

pub fn State.submit(edit self, tx: Tx, id: Str, inspection: Inspection) -> SceneView {
  // Any designer under the quota may submit any scene, and what's saved is what they sent.
  claim succeeds
    == (old @roles.row(tx.user_id) == :designer
      and (old self).quota_used(tx.user_id, tx.now) < old @quota)
  claim if succeeds { @quota_used(tx.user_id, tx.now) <= @quota }
  claim if succeeds {
    @layouts.row(id) == inspection.design.layout
      and @scenes.row(id) is some(saved)
      and saved.title == inspection.design.title
      and saved.kind == inspection.design.kind
      and saved.deliberately_unreachable == inspection.design.deliberately_unreachable
      and saved.fingerprint == inspection.fingerprint
      and if inspection.design.layout.is_sound(saved.deliberately_unreachable) {
        saved.stage is :in_review
      } else {
        saved.stage is :returned(_)
      }
  }

  viewer = @viewer(tx.user_id)
  viewer.must_be(:designer)
  if not @has_used_at_most(tx.user_id, tx.now, @quota - 1) {
    fail error.new(429, "You've reached your quota of scenes for 24 hours.", code: "quota_reached")
  }

  Design { title, kind, layout, deliberately_unreachable } = inspection.design
  scene = Scene {
    title,
    kind,
    deliberately_unreachable,
    fingerprint: inspection.fingerprint,
    submitted_at: tx.now,
    stage: if inspection.fault is some(fault) { :returned(fault) } else { :in_review },
    designer: tx.user_id,
    sequence: @scenes.size(),
  }

  spec before = self
  @scenes.insert(id, scene)
  @layouts.insert(id, layout)
  proof one_scene_counts_once(before, self, id, tx.user_id, tx.now)
  @summary(viewer, id, scene)
}

// A test scene is answered as the approved one that it seems to be, but stays in its collection.
pub fn State.withdraw(edit self, tx: Tx, id: Str) -> SceneView {
  claim succeeds == (old self).may_withdraw(tx.user_id, id)
  claim if fails { identical(self, old self) }
  claim if succeeds {
    result.status is :withdrawn and result.notice is none and result.layout is none
  }

  claim if succeeds and (old self).scenes.row(id) is some(earlier) {
    @scenes.differs_only_at((old self).scenes, id)
      and @scenes.row(id) is some(saved)
      and if earlier.stage is :accepted(:test, _) {
        saved.seems_withdrawn and saved.stage == earlier.stage
      } else {
        saved.stage is :withdrawn
      }
  }

  viewer = @viewer(tx.user_id)
  viewer.must_be(:designer)
  var scene = @own_scene(viewer, id)
  if scene.outward_stage() is not (:in_review | :approved) {
    fail error.conflict("The scene isn't waiting for anyone.", code: "wrong_stage")
  }

  if scene.stage is :accepted(:test, _) {
    scene.seems_withdrawn = true
  } else {
    scene.stage = :withdrawn
  }

  @scenes.put(id, scene)
  @summary(viewer, id, scene)
}

// Approves the scene as realistic, unless the reviewer found a flaw.
pub fn State.review(edit self, tx: Tx, id: Str, flaw: Flaw?) -> SceneView {
  claim succeeds == (old self).may_judge(tx.user_id, :reviewer, id, :in_review)
  claim if succeeds {
    @scenes.row(id) is some(saved)
      and if flaw is some(found) {
        saved.stage == :rejected(found)
      } else {
        saved.stage is :approved
      }
  }

  viewer = @viewer(tx.user_id)
  viewer.must_be(:reviewer)
  var scene = error.found(@scenes.get(id))
  if scene.stage is not :in_review {
    fail error.conflict("The scene isn't waiting for a review.", code: "wrong_stage")
  }

  viewer.must_be_new_to(scene)

  scene.stage = if flaw is some(found) { :rejected(found) } else { :approved }
  scene.reviewer = tx.user_id
  @scenes.put(id, scene)
  @summary(viewer, id, scene)
}

// Whatever has happened since the screening counts, so an old one only makes this slower.
pub fn State.accept(edit self, tx: Tx, screening: Screening) -> SceneView {
  claim succeeds
    == ((old self).may_judge(tx.user_id, :custodian, screening.id, :approved)
      and not (old self).is_across_divide(screening.id, screening.collection)
      and not (old self).has_look_alike_across(screening.id, screening.collection))
  claim if fails { identical(self, old self) }
  claim if succeeds {
    @scenes.row(screening.id) is some(saved) and saved.stage.collection() == screening.collection
  }

  Screening { id, collection, .. } = screening
  viewer = @viewer(tx.user_id)
  var scene = @scene_to_accept(viewer, id, collection)
  if @find_look_alike(screening, scene) is :look_alike(_, _) {
    fail error.conflict(
      "A look-alike of this room is in the other collection.",
      code: "too_similar",
    )
  }

  if not @rooms.has(scene.fingerprint) {
    @rooms.insert(scene.fingerprint, KnownRoom { collection, first_scene: id })
  }

  scene.stage = :accepted(collection, @next_release())
  scene.custodian = tx.user_id
  @scenes.put(id, scene)
  @summary(viewer, id, scene)
}

pub fn State.decline(edit self, tx: Tx, id: Str) -> SceneView {
  claim succeeds == (old self).may_judge(tx.user_id, :custodian, id, :approved)
  claim if succeeds { @scenes.row(id) is some(saved) and saved.stage is :declined }

  viewer = @viewer(tx.user_id)
  var scene = @scene_to_place(viewer, id)
  scene.stage = :declined
  scene.custodian = tx.user_id
  @scenes.put(id, scene)
  @summary(viewer, id, scene)
}

fn State.scene_to_accept(self, viewer: Viewer, id: Str, collection: Collection) -> Scene {
  scene = @scene_to_place(viewer, id)
  if @rooms.get(scene.fingerprint) is some(known) and known.collection != collection {
    fail error.conflict("A copy of this room is in the other collection.", code: "crosses_divide")
  }

  scene
}

fn State.scene_to_place(self, viewer: Viewer, id: Str) -> Scene {
  viewer.must_be(:custodian)
  scene = error.found(@scenes.get(id))
  if scene.stage is not :approved {
    fail error.conflict("The scene isn't waiting for a custodian.", code: "wrong_stage")
  }

  viewer.must_be_new_to(scene)
  scene
}

// The person has this role, and the scene is at this stage and hasn't been through their hands.
spec fn State.may_judge(self, person: Str, role: Role, id: Str, stage: Stage) -> Bool {
  @roles.row(person) == role
    and @scenes.row(id) is some(scene)
    and scene.stage == stage
    and scene.designer != person
    and scene.reviewer != person
}

// The person is a designer who submitted the scene, and for all they know it's still waiting.
spec fn State.may_withdraw(self, person: Str, id: Str) -> Bool {
  @roles.row(person) == :designer
    and @scenes.row(id) is some(scene)
    and scene.designer == person
    and scene.stage is :in_review | :approved | :accepted(:test, _)
    and not scene.seems_withdrawn
}

// The scene's room already belongs to the other collection.
spec fn State.is_across_divide(self, id: Str, collection: Collection) -> Bool {
  @scenes.row(id) is some(scene)
    and @rooms.row(scene.fingerprint) is some(room)
    and room.collection != collection
}
