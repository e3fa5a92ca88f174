// The proof that accepted scenes on opposite sides of the divide are never copies of each other.
// None of this runs. Its facts about the tables are part of `State.is_valid`.
part of state

import ./copies { fingerprint, is_copy }
import ./floor { Floor }

// Each scene has a saved layout, and the fingerprint of that layout's grid.
spec fn State.has_true_fingerprints(self) -> Bool {
  every id: Text {
    if @scenes.row(id) is some(scene) {
      @layouts.row(id) is some(layout) and scene.fingerprint == fingerprint(Floor.of(layout.grid))
    }
  }
}

// Each accepted scene is on its room's side.
spec fn State.keeps_sides(self) -> Bool {
  every id: Text {
    if @scenes.row(id) is some(scene) and scene.stage is :accepted(collection, _) {
      @rooms.row(scene.fingerprint)?.collection == collection
    }
  }
}

// A room is only on a side if a scene with that room was accepted there.
spec fn State.has_true_rooms(self) -> Bool {
  every print: Text {
    if @rooms.row(print) is some(room) {
      @scenes.row(room.first_scene) is some(scene)
        and scene.fingerprint == print
        and scene.stage is :accepted(collection, _)
        and collection == room.collection
    }
  }
}

// A scene in this collection was saved with a grid that has this floor.
spec fn State.has_room(self, collection: Collection, floor: Floor) -> Bool {
  any id: Text {
    @scenes.row(id) is some(scene)
      and scene.stage is :accepted(side, _)
      and side == collection
      and @layouts.row(id) is some(layout)
      and identical(Floor.of(layout.grid), floor)
  }
}

pub proof fn copies_are_on_one_side(state: State, room: Floor, other: Floor, steps: [Floor]) {
  require state.is_valid(), is_copy(room, other, steps)
  claim not (state.has_room(:practice, room) and state.has_room(:test, other))
  claim not (state.has_room(:test, room) and state.has_room(:practice, other))

  copies.copy_is_recognized(room, other, steps)
}
