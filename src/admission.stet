// The changes that take a scene from its designer to a collection.
part of state

import ./inspection { Design, Inspection }

pub fn State.submit(edit self, tx: Tx, id: Str, inspection: Inspection) -> SceneView {
  claim if succeeds {
    @layouts.row(id) == inspection.design.layout
      and @scenes.row(id) is some(saved)
      and saved.fingerprint == inspection.fingerprint
      and if inspection.design.is_sound() {
        saved.stage is :in_review
      } else {
        saved.stage is :returned(_)
      }
  }

  @viewer(tx.user_id).must_be(:designer)
  Design { title, kind, layout, deliberately_unreachable } = inspection.design
  scene = Scene {
    title,
    kind,
    deliberately_unreachable,
    fingerprint: inspection.fingerprint,
    submitted_at: tx.now,
    stage: if inspection.fault is some(fault) { :returned(fault) } else { :in_review },
    designer: tx.user_id,
  }

  @scenes.insert(id, scene)
  @layouts.insert(id, layout)
  summary(id, scene)
}
