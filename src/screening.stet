// Comparing a scene with a whole collection before the change that accepts it. That can take many
// seconds, and every other write waits for a change.
part of state

// What was found of a scene that's to join a collection, in the State as it was at one moment. A
// later State only has to compare it with the scenes that this doesn't clear.
pub type Screening {
  id: Text,
  collection: Collection,
  seen: Frozen<State>,
  suspects: Set<Text>,  // The first look-alike, and the scenes after it, which weren't compared.
}
  claim @seen.has_only_suspects(@id, @collection, @suspects)

// It has seen nothing yet.
pub fn Screening.new(id: Str, collection: Collection) -> Screening {
  claim result.id == id and result.collection == collection

  Screening { id, collection, seen: Frozen.of(State {}), suspects: Set() }
}

// Fails as `State.accept` would, unless that's for a look-alike.
pub fn Screening.brought_up_to(self, state: Frozen<State>, person: Str) -> Screening {
  claim succeeds
    == (state.may_judge(person, :custodian, @id, :approved)
      and not state.is_across_divide(@id, @collection))
  claim if succeeds { result.id == @id and result.collection == @collection }

  scene = state.scene_to_accept(state.viewer(person), @id, @collection)
  Screening { ..self, seen: state, suspects: Set.of(state.suspects(self, scene)) }
}

// How many scenes have joined the other collection since.
pub fn Screening.backlog(self, state: State) -> Int {
  state.collection_size(@collection.other()) - @seen.collection_size(@collection.other())
}

fn State.collection_size(self, collection: Collection) -> Size {
  @scenes.all_by(it => it.collection).under(collection.name).count()
}

// The scene has no look-alike in the other collection, unless it's among these.
spec fn State.has_only_suspects(
  self,
  id: Str,
  collection: Collection,
  suspects: Set<Text>,
) -> Bool {
  every other_id: Text {
    if @scenes.row(other_id)?.stage.collection() == collection.other() {
      suspects.has(other_id) or @likeness(id, other_id) < 60
    }
  }
}

// Compares the screened scene with those in the other collection that haven't been cleared,
// released or not. Returns the first look-alike and those after it.
fn State.suspects(self, screening: Screening, scene: Scene) -> List<Text> {
  claim if @scenes.row(screening.id) == scene {
    result.is_empty() != @has_look_alike_across(screening.id, screening.collection)
      and @has_only_suspects(screening.id, screening.collection, Set.of(result))
  }

  uncleared = @uncleared(screening)
  if uncleared.is_empty() { return [] }
  subject = @subject(screening.id, scene)
  for done, (other_id, other) in uncleared {
    invariant if @scenes.row(screening.id) == scene {
      every i in 0..done { @likeness(screening.id, uncleared[i].0) < 60 }
    }

    if @compare(subject, other_id, other) >= least_look_alike {
      return uncleared[done..].map(it => it.0)
    }
  }

  []
}

fn State.uncleared(self, screening: Screening) -> List<(Text, Scene)> {
  claim every entry in result {
    @scenes.row(entry.0) == entry.1 and entry.1.stage.collection() == screening.collection.other()
  }

  claim every id: Text {
    if @scenes.row(id) is some(scene) and scene.stage.collection() == screening.collection.other() {
      result.any(it => it.0 == id) or @likeness(screening.id, id) < 60
    }
  }

  Screening { id, collection, seen, suspects } = screening
  across = @accepted(collection.other())
  if not @has_same_room(seen, id) { return across }
  across.filter(((other_id, _)) => {
    suspects.has(other_id)
      or seen.scenes.read(other_id, it => it.stage.collection() == collection.other()) != true
      or not @has_same_room(seen, other_id)
  })
}

// A scene's room never changes, but a proof doesn't know that one State came from the other. This
// takes about a hundredth as long as comparing a large scene.
fn State.has_same_room(self, other: State, id: Str) -> Bool {
  claim if result {
    @scenes.row(id)?.fingerprint == other.scenes.row(id)?.fingerprint
      and identical(@layouts.row(id), other.layouts.row(id))
  }

  is_same_print = @scenes.read(
    id,
    ours => other.scenes.read(id, it => it.fingerprint == ours.fingerprint) == true,
  )
  is_same_print == true
    and @layouts.read(id, ours => other.layouts.read(id, it => it == ours) == true) == true
}
