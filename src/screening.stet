// Comparing a scene with a whole collection before the change that accepts it. That can take many
// seconds, and every other write waits for a change.
part of state

// Comparing stops at the first look-alike, so it says nothing of the scenes that come after that.
type Finding = no_look_alike | look_alike(id: Text, uncompared: Set<Text>)

// What was found of a scene that's to join a collection, in the State as it was at one moment. A
// later State only has to compare it with the scenes that this doesn't clear.
pub type Screening { id: Text, collection: Collection, seen: Frozen<State>, finding: Finding }
  claim @seen.hides_no_look_alike(@id, @collection, @finding)

// It has seen nothing yet.
pub fn Screening.new(id: Str, collection: Collection) -> Screening {
  claim result.id == id and result.collection == collection

  Screening { id, collection, seen: Frozen.of(State {}), finding: :no_look_alike }
}

// Fails as `State.accept` would, unless that's for a look-alike.
pub fn Screening.brought_up_to(self, state: Frozen<State>, person: Str) -> Screening {
  claim succeeds
    == (state.may_judge(person, :custodian, @id, :approved)
      and not state.is_across_divide(@id, @collection))
  claim if succeeds { result.id == @id and result.collection == @collection }

  scene = state.scene_to_accept(state.viewer(person), @id, @collection)
  Screening { ..self, seen: state, finding: state.find_look_alike(self, scene) }
}

// How many scenes have joined the other collection since.
pub fn Screening.backlog(self, state: State) -> Int {
  state.collection_size(@collection.other()) - @seen.collection_size(@collection.other())
}

fn State.collection_size(self, collection: Collection) -> Size {
  @scenes.all_by(it => it.collection).under(collection.name).count()
}

// Each of the scene's look-alikes in the other collection was either found or not compared.
spec fn State.hides_no_look_alike(self, id: Str, collection: Collection, finding: Finding) -> Bool {
  every other_id: Text {
    if @scenes.row(other_id)?.stage.collection() == collection.other()
        and @likeness(id, other_id) >= 60 {
      finding is :look_alike(found, uncompared) and (other_id == found or uncompared.has(other_id))
    }
  }
}

// Compares the screened scene with those in the other collection that haven't been cleared,
// released or not.
fn State.find_look_alike(self, screening: Screening, scene: Scene) -> Finding {
  claim if @scenes.row(screening.id) == scene {
    (result is :look_alike(_, _)) == @has_look_alike_across(screening.id, screening.collection)
      and @hides_no_look_alike(screening.id, screening.collection, result)
  }

  uncleared = @uncleared(screening)
  if uncleared.is_empty() { return :no_look_alike }
  subject = @subject(screening.id, scene)
  for done, (other_id, other) in uncleared {
    invariant if @scenes.row(screening.id) == scene {
      every i in 0..done { @likeness(screening.id, uncleared[i].0) < 60 }
    }

    if @compare(subject, other_id, other) >= least_look_alike {
      return :look_alike(other_id, uncompared: Set.of(uncleared[done + 1..].map(it => it.0)))
    }
  }

  :no_look_alike
}

fn State.uncleared(self, screening: Screening) -> List<(Text, Scene)> {
  claim every entry in result {
    @scenes.row(entry.0) == entry.1 and entry.1.stage.collection() == screening.collection.other()
  }

  claim every id: Text {
    if @scenes.row(id) is some(scene) and scene.stage.collection() == screening.collection.other() {
      result.any(it => it.0 == id) or @likeness(screening.id, id) < 60
    }
  }

  across = @accepted(screening.collection.other())
  if not @has_unchanged_room(screening.seen, screening.id) { return across }
  across.filter(
    ((id, _)) => not (screening.found_unlike(id) and @has_unchanged_room(screening.seen, id))
  )
}

// Whether this scene was compared with the screened one, and wasn't a look-alike.
fn Screening.found_unlike(self, id: Str) -> Bool {
  if @finding is :look_alike(found, uncompared) and (id == found or uncompared.has(id)) {
    return false
  }

  @seen.scenes.read(id, it => it.stage.collection() == @collection.other()) == true
}

// A scene's room never changes, but a proof doesn't know that one State came from the other. This
// takes about a hundredth as long as comparing a large scene.
fn State.has_unchanged_room(self, earlier: State, id: Str) -> Bool {
  claim if result {
    @scenes.row(id)?.fingerprint == earlier.scenes.row(id)?.fingerprint
      and identical(@layouts.row(id), earlier.layouts.row(id))
  }

  is_same_print = @scenes.read(
    id,
    ours => earlier.scenes.read(id, it => it.fingerprint == ours.fingerprint) == true,
  )
  is_same_print == true
    and @layouts.read(id, ours => earlier.layouts.read(id, it => it == ours) == true) == true
}
