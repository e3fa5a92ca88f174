// Comparing one saved scene with the others.
part of state

import format
import ./likeness { Likeness, Stencil }
import ./plan { Plan }

const least_listed = 50
const least_look_alike = 60

// The likeness of one saved scene to another. `State.rules` needs this to have a value for any
// text, and `Table.row` has none for one that's too long to be a key, so it reads `contents`.
spec fn State.likeness(self, id: Str, other_id: Str) -> Int {
  (scenes, layouts) = (@scenes.contents(), @layouts.contents())
  (some(scene), some(other)) = (scenes.get(id), scenes.get(other_id)) else return 0
  if scene.fingerprint == other.fingerprint { return 100 }
  ours = layouts.get(id)?.plan() else return 0
  theirs = layouts.get(other_id)?.plan() else return 0
  likeness.between(ours, theirs)
}

pub proof fn scenes_are_alike_both_ways(state: State, id: Text, other_id: Text) {
  claim state.likeness(id, other_id) == state.likeness(other_id, id)

  if state.layouts.row(id)?.plan() is some(ours)
      and state.layouts.row(other_id)?.plan() is some(theirs) {
    likeness.is_same_both_ways(ours, theirs)
  }
}

fn State.plan(self, id: Str) -> Plan? {
  layout = try @layouts.get(id)
  layout.plan()
}

// A scene that's about to be compared with many others.
type Subject { id: Text, fingerprint: Text, stencil: Stencil? }

spec fn State.has_subject(self, subject: Subject) -> Bool {
  @scenes.row(subject.id)?.fingerprint == subject.fingerprint
    and identical(subject.stencil?.plan, @layouts.row(subject.id)?.plan())
}

fn State.subject(self, id: Str, scene: Scene) -> Subject {
  claim if @scenes.row(id) == scene { result.id == id and @has_subject(result) }

  Subject { id, fingerprint: scene.fingerprint, stencil: @plan(id).map(it => Stencil.of(it)) }
}

fn State.compare(self, subject: Subject, id: Str, scene: Scene) -> Likeness {
  claim if @has_subject(subject) and @scenes.row(id) == scene {
    result == @likeness(subject.id, id)
  }

  if scene.fingerprint == subject.fingerprint { return 100 }
  stencil = subject.stencil else return 0
  other = @plan(id) else return 0
  stencil.likeness(other)
}

fn State.accepted(self, collection: Collection) -> List<(Text, Scene)> {
  claim every entry in result {
    @scenes.row(entry.0) == entry.1 and entry.1.stage.collection() == collection
  }

  claim every id: Text {
    if @scenes.row(id) is some(scene) and scene.stage.collection() == collection {
      result.any(it => it.0 == id)
    }
  }

  @scenes.all_by(it => it.collection).under(collection.name).to_list()
}

// No other reply has a field for a likeness.
pub data SimilarScene { scene: format.Flat<SceneView>, likeness: Likeness }
pub data SimilarPage is Json { scenes: List<SimilarScene>, next: Text? }

pub fn State.similar(self, viewer: Viewer, id: Str, paging: Paging) -> SimilarPage {
  claim succeeds == (viewer.role is :custodian and @scenes.row(id) is not none)

  viewer.must_be(:custodian)
  subject = @subject(id, error.found(@scenes.get(id)))
  oldest_first = @scenes.all_by(it => it.age)
  page = oldest_first.page<SimilarScene>(paging.from, paging.limit, (other_id, other) => {
    @entry_for(viewer, subject, other_id, other)
  })

  SimilarPage { scenes: page.items, next: page.next }
}

// Returns none if this scene doesn't belong in the subject's list.
fn State.entry_for(self, viewer: Viewer, subject: Subject, id: Str, scene: Scene) -> SimilarScene? {
  claim never panics
  claim terminates
  claim if @has_subject(subject) and @scenes.row(id) == scene {
    (result is not none) == (id != subject.id and @likeness(subject.id, id) >= 50)
      and if result is some(entry) {
        entry.likeness == @likeness(subject.id, id)
          and entry.scene.value == @summary(viewer, id, scene)
      }
  }

  if id == subject.id { return none }
  score = @compare(subject, id, scene)
  if score < least_listed { return none }
  SimilarScene { scene: format.Flat(@summary(viewer, id, scene)), likeness: score }
}
