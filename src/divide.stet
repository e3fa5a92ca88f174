// The proof that accepted scenes on opposite sides of the divide are never copies of each other.
// None of this runs. `State.rules` shows that every change keeps a State valid.
part of state

import ./copies { fingerprint, is_copy }
import ./floor { Floor }

// Each accepted scene is on its room's side.
spec fn State.is_valid(self) -> Bool {
  every id: Text {
    if @scenes.row(id) is some(scene) and scene.stage is :accepted(collection, _) {
      @rooms.row(scene.fingerprint)?.collection == collection
    }
  }
}

pub proof fn new_state_is_valid() { claim State {}.is_valid() }

// A scene in this collection has this floor's fingerprint. `State.submit` claims that a scene is
// saved with the fingerprint of its own grid, and the rules keep both from changing.
spec fn State.has_room(self, collection: Collection, floor: Floor) -> Bool {
  any id: Text {
    @scenes.row(id) is some(scene)
      and scene.stage is :accepted(side, _)
      and side == collection
      and scene.fingerprint == fingerprint(floor)
  }
}

pub proof fn copies_are_on_one_side(state: State, room: Floor, other: Floor, steps: [Floor]) {
  require state.is_valid(), is_copy(room, other, steps)
  require every step in steps { fingerprint(step) returns _ }  // It could run out of memory.
  claim not (state.has_room(:practice, room) and state.has_room(:test, other))
  claim not (state.has_room(:test, room) and state.has_room(:practice, other))

  copies.copy_is_recognized(room, other, steps)
}
