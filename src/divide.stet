// The proof that no copy or look-alike crosses the divide. None of this runs. Its facts about
// copies are part of `State.is_valid`, and `State.rules` requires the one about look-alikes.
part of state

import ./copies { fingerprint, is_copy }
import ./floor { Floor }

// Each scene has a saved layout, and the fingerprint of that layout's grid.
spec fn State.has_true_fingerprints(self) -> Bool {
  every id: Text {
    if @scenes.row(id) is some(scene) {
      @layouts.row(id) is some(layout) and scene.fingerprint == fingerprint(Floor.of(layout.grid))
    }
  }
}

// Each accepted scene is on its room's side.
spec fn State.keeps_sides(self) -> Bool {
  every id: Text {
    if @scenes.row(id) is some(scene) and scene.stage is :accepted(collection, _) {
      @rooms.row(scene.fingerprint)?.collection == collection
    }
  }
}

// A room is only on a side if a scene with that room was accepted there.
spec fn State.has_true_rooms(self) -> Bool {
  every print: Text {
    if @rooms.row(print) is some(room) {
      @scenes.row(room.first_scene) is some(scene)
        and scene.fingerprint == print
        and scene.stage is :accepted(collection, _)
        and collection == room.collection
    }
  }
}

// A scene in this collection was saved with a grid that has this floor.
spec fn State.has_room(self, collection: Collection, floor: Floor) -> Bool {
  any id: Text {
    @scenes.row(id) is some(scene)
      and scene.stage is :accepted(side, _)
      and side == collection
      and @layouts.row(id) is some(layout)
      and identical(Floor.of(layout.grid), floor)
  }
}

pub proof fn copies_are_on_one_side(state: State, room: Floor, other: Floor, steps: [Floor]) {
  require state.is_valid(), is_copy(room, other, steps)
  claim not (state.has_room(:practice, room) and state.has_room(:test, other))
  claim not (state.has_room(:test, room) and state.has_room(:practice, other))

  copies.copy_is_recognized(room, other, steps)
}

// A look-alike of the scene has been accepted into the collection that isn't this one.
spec fn State.has_look_alike_across(self, id: Str, collection: Collection) -> Bool {
  any other_id, other in @scenes.contents() {
    other.stage is :accepted(side, _) and side != collection and @likeness(id, other_id) >= 60
  }
}

// No scene that the change accepts has a look-alike in the other collection. This isn't part of
// `is_valid`, because look-alikes from an earlier build may be on opposite sides.
spec fn State.keeps_look_alikes_apart(self, before: State) -> Bool {
  every id, scene in @scenes.contents() {
    if scene.stage is :accepted(collection, _) {
      before.scenes.row(id)?.stage == scene.stage or not @has_look_alike_across(id, collection)
    }
  }
}

spec fn State.divides(self, practice_id: Text, test_id: Text) -> Bool {
  @scenes.row(practice_id)?.stage is some(:accepted(:practice, _))
    and @scenes.row(test_id)?.stage is some(:accepted(:test, _))
}

// That rule lets no change put two look-alikes on opposite sides, by accepting either or both.
pub proof fn no_change_divides_look_alikes(
  before: State,
  after: State,
  practice_id: Text,
  test_id: Text,
) {
  require after.keeps_look_alikes_apart(before), after.likeness(practice_id, test_id) >= 60
  claim if after.divides(practice_id, test_id) { before.divides(practice_id, test_id) }

  scenes_are_alike_both_ways(after, practice_id, test_id)
}
