// A scene's record, and the stages that it goes through. Its layout is kept apart from this.
import json { Json }

pub type Title = Text
  where not it.is_blank() and it.char_count() <= 200, "must have 1 to 200 characters"

pub type Kind = kitchen | living_room | bedroom | bathroom | hallway | office | storeroom | workshop

// Why the service returns a scene to its designer.
pub table Fault    | message: Str {
  start_blocked    | "The robot doesn't fit at the starting point."
  goal_unreachable | "The robot can't reach the goal, and that wasn't declared deliberate."
  goal_reachable   | "The goal was declared unreachable, but the robot can reach it."
}

// Why a reviewer rejects a scene.
pub table Flaw          | message: Str {
  unrealistic_shape     | "The room's walls or proportions aren't realistic."
  unrealistic_furniture | "The room's furniture isn't realistic."
  unrealistic_task      | "The start, the goal or the robot's width isn't realistic."
  wrong_kind            | "The room doesn't look like the kind that it was said to be."
}

pub type Collection = practice | test
pub Collection is Json

pub fn Collection.other(self) -> Collection {
  if self is :practice { :test } else { :practice }
}

pub type Stage =
  | returned(Fault)
  | in_review
  | rejected(Flaw)
  | approved
  | declined
  | accepted(collection: Collection, first_release: Int)
  | withdrawn

pub fn Stage.collection(self) -> Collection? {
  if self is :accepted(collection, _) { collection } else { none }
}

pub data Scene {
  title: Title,
  kind: Kind,
  deliberately_unreachable: Bool,
  fingerprint: Text,
  submitted_at: Moment,
  stage: Stage,
  designer: Text,
  reviewer: Text? = none,
  custodian: Text? = none,
  // How many scenes were saved before it, which orders those from one millisecond. Those from
  // earlier builds have 0.
  sequence: Int = 0,
  // Its designer withdrew it after it had joined the test collection, where it stays. Refusing
  // would have told them that it's there.
  seems_withdrawn: Bool = false,
} where not seems_withdrawn or stage is :accepted(:test, _)

// The stage that anyone but a custodian is told of. To them, a test scene was never accepted.
pub fn Scene.outward_stage(self) -> Stage {
  match @stage {
    :accepted(:test, _) => if @seems_withdrawn { :withdrawn } else { :approved }
    else => @stage
  }
}

// Why a scene was turned down. Notices have fixed words, so that neither the service nor a person
// can describe a secret room in one.
pub data Notice is Json { reason: Text, message: Text }

pub fn Stage.notice(self) -> Notice? {
  match self {
    :returned(fault) => Notice { reason: fault.name, message: fault.message }
    :rejected(flaw) => Notice { reason: flaw.name, message: flaw.message }
    // Giving no reason hides which of these scenes were copies of a secret room.
    :declined => Notice { reason: "not_selected", message: "The scene wasn't selected." }
    :in_review | :approved | :accepted(_, _) | :withdrawn => none
  }
}

pub type Status = returned | in_review | rejected | approved | declined | accepted | withdrawn

pub fn Stage.status(self) -> Status {
  match self {
    :returned(_) => :returned
    :in_review => :in_review
    :rejected(_) => :rejected
    :approved => :approved
    :declined => :declined
    :accepted(_, _) => :accepted
    :withdrawn => :withdrawn
  }
}
