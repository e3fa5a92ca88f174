// What every change has to prove about withdrawals, whichever route makes it. None of this runs.
part of state

spec fn was_withdrawn(scene: Scene) -> Bool { scene.stage is :withdrawn or scene.seems_withdrawn }

// Each scene that the change withdraws is one that this person had submitted.
spec fn State.withdraws_only_own(self, before: State, person: Str) -> Bool {
  every id: Text {
    if @scenes.row(id) is some(scene) and was_withdrawn(scene) {
      before.scenes.row(id) is some(earlier)
        and (was_withdrawn(earlier) or earlier.designer == person)
    }
  }
}

// Nothing more happens to a withdrawn scene, so nobody goes on to approve or accept it.
spec fn State.keeps_withdrawn(self, before: State) -> Bool {
  every id: Text {
    if before.scenes.row(id) is some(scene) and was_withdrawn(scene) { @scenes.row(id) == scene }
  }
}
