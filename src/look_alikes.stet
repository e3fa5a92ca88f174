// Comparing one saved scene with the others.
part of state

import format
import ./likeness { Likeness, Stencil }
import ./plan { Plan }

const least_listed = 50
const least_look_alike = 60

fn State.plan(self, id: Str) -> Plan? {
  layout = try @layouts.get(id)
  layout.plan()
}

// A scene that's about to be compared with many others.
type Subject { fingerprint: Text, stencil: Stencil? }

fn State.subject(self, id: Str, scene: Scene) -> Subject {
  Subject { fingerprint: scene.fingerprint, stencil: @plan(id).map(it => Stencil.of(it)) }
}

fn State.compare(self, subject: Subject, id: Str, scene: Scene) -> Likeness {
  if scene.fingerprint == subject.fingerprint { return 100 }
  stencil = subject.stencil else return 0
  other = @plan(id) else return 0
  stencil.likeness(other)
}

// Whether the collection has a look-alike of this scene, released or not.
fn State.finds_look_alike(self, id: Str, scene: Scene, collection: Collection) -> Bool {
  subject = @subject(id, scene)
  accepted = @scenes.all_by(it => it.collection).under(collection.name).to_list()
  accepted.any(((other_id, other)) => @compare(subject, other_id, other) >= least_look_alike)
}

// No other reply has a field for a likeness.
pub data SimilarScene { scene: format.Flat<SceneView>, likeness: Likeness }
pub data SimilarPage is Json { scenes: List<SimilarScene>, next: Text? }

pub fn State.similar(self, viewer: Viewer, id: Str, paging: Paging) -> SimilarPage {
  viewer.must_be(:custodian)
  subject = @subject(id, error.found(@scenes.get(id)))
  oldest_first = @scenes.all_by(it => it.age)
  page = oldest_first.page<SimilarScene>(paging.from, paging.limit, (other_id, other) => {
    if other_id == id { return none }
    score = @compare(subject, other_id, other)
    if score < least_listed { return none }
    SimilarScene { scene: format.Flat(@summary(viewer, other_id, other)), likeness: score }
  })

  SimilarPage { scenes: page.items, next: page.next }
}
