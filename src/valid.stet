// What's true of the saved data after any series of changes. None of this runs. `State.rules` has
// every change prove that it keeps a State valid, whichever route makes it.
part of state

spec fn State.is_valid(self) -> Bool {
  @has_true_fingerprints()
    and @keeps_sides()
    and @has_true_rooms()
    and @has_true_verdicts()
    and @has_three_people()
    and @has_unbroken_numbers()
    and @has_true_reports()
}

pub proof fn new_state_is_valid() { claim State {}.is_valid() }

// A returned scene's saved layout has the fault that its notice names. Any other scene's is sound.
spec fn State.has_true_verdicts(self) -> Bool {
  every id: Text {
    if @scenes.row(id) is some(scene) {
      @layouts.row(id) is some(layout)
        and if scene.stage is :returned(fault) {
          layout.has_fault(scene.deliberately_unreachable, fault)
        } else {
          layout.is_sound(scene.deliberately_unreachable)
        }
    }
  }
}

// An approved scene records a reviewer who isn't its designer, and an accepted one a third person
// as well. `State.allows_step` ties those names to whoever made each change.
spec fn State.has_three_people(self) -> Bool {
  every id: Text {
    if @scenes.row(id) is some(scene) and scene.stage is :approved | :accepted(_, _) {
      scene.reviewer is some(reviewer)
        and reviewer != scene.designer
        and if scene.stage is :accepted(_, _) {
          scene.custodian is some(custodian)
            and custodian != scene.designer
            and custodian != reviewer
        }
    }
  }
}
