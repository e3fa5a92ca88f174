// The proof that what an outsider is told doesn't depend on any secret. An outsider is anyone who
// isn't a custodian now, including the admin and people with no role. None of this runs.
part of state

import ./inspection { Inspection }
import ./scene { Flaw }

// Two States that differ only in secrets: which of the scenes that seem approved or withdrawn are
// in the test collection, the layouts of scenes that are neither in review nor in practice, and the
// reports on the test side. That a scene is a copy of a practice room is no secret.
spec fn State.looks_like(self, other: State) -> Bool {
  @quota == other.quota
    and (every person: Text { @roles.row(person) == other.roles.row(person) })
    and (every print: Text { @practice_room(print) == other.practice_room(print) })
    and (every id: Text { @has_like_scene(other, id) })
    and (every number: Int { @has_like_release(other, number) })
}

spec fn State.practice_room(self, fingerprint: Text) -> KnownRoom? {
  if @rooms.row(fingerprint) is some(room) and room.collection is :practice { room } else { none }
}

spec fn State.has_like_scene(self, other: State, id: Text) -> Bool {
  ours = @scenes.row(id) else return other.scenes.row(id) is none
  theirs = other.scenes.row(id) else return false
  ours == Scene {
    ..theirs,
    stage: ours.stage,
    fingerprint: ours.fingerprint,
    custodian: ours.custodian,
    sequence: ours.sequence,
    seems_withdrawn: ours.seems_withdrawn,
  }
    and has_like_stage(ours, theirs)
    and @practice_room(ours.fingerprint) == other.practice_room(theirs.fingerprint)
    and if ours.stage is :in_review | :accepted(:practice, _) {
      @layouts.row(id) == other.layouts.row(id)
    }
}

spec fn has_like_stage(ours: Scene, theirs: Scene) -> Bool {
  was_withdrawn(ours) == was_withdrawn(theirs)
    and (ours.stage == theirs.stage or (may_be_secret(ours) and may_be_secret(theirs)))
}

spec fn may_be_secret(scene: Scene) -> Bool {
  scene.stage is :approved | :withdrawn | :accepted(:test, _)
}

spec fn State.has_like_release(self, other: State, number: Int) -> Bool {
  ours = @releases.row(number) else return other.releases.row(number) is none
  other.releases.row(number) is some(theirs) and ours == Release { ..theirs, test: ours.test }
}

// So the proofs below cover a State and what it becomes when a scene joins the test collection.
pub fn accepting_for_test_is_unseen(
  edit state: State,
  tx: Tx,
  screening: Screening,
) -> ProofOnly<Bool> fails nothing {
  claim result

  spec before = state
  _ = state.accept(tx, screening) catch _ {}
  proof_only(if screening.collection is :test { state.looks_like(before) })
}

type Outcome<T> = replied(T) | refused(error.Error)

// If the two States look alike, an outsider who makes this call gets the same reply or refusal from
// both. They then still look alike, so that goes for any series of outsiders' calls.
//
// Each method of State that a route calls is passed to this below. Do that for a new one too.
inline fn agree<T: Owned>(
  edit one: State,
  edit other: State,
  tx: Tx,
  call: fn(edit State) -> T fails error.Error,
) -> ProofOnly<Bool> fails nothing {
  if one.roles.get(tx.user_id) == :custodian { return proof_only(true) }
  spec were_alike = one.looks_like(other)
  first = Outcome<T>.replied(call(edit one)) catch refusal { Outcome<T>.refused(refusal) }
  second = Outcome<T>.replied(call(edit other)) catch refusal { Outcome<T>.refused(refusal) }
  proof_only(if were_alike { identical(first, second) and one.looks_like(other) })
}

pub fn showing_keeps_secrets(
  edit one: State,
  edit other: State,
  tx: Tx,
  id: Str,
  number: Int,
) -> ProofOnly<Bool> fails nothing {
  claim result

  agree(edit one, edit other, tx, state => {
    viewer = state.viewer(tx.user_id)
    (state.show_scene(viewer, id), state.show_release(viewer, number))
  })
}

pub fn submitting_keeps_secrets(
  edit one: State,
  edit other: State,
  tx: Tx,
  id: Str,
  inspection: Inspection,
) -> ProofOnly<Bool> fails nothing {
  claim result

  proof quota_used_is_no_secret(one, other, tx.user_id, tx.now)
  agree(edit one, edit other, tx, state => state.submit(tx, id, inspection))
}

proof fn quota_used_is_no_secret(one: State, other: State, person: Str, now: Moment) {
  claim if one.looks_like(other) { one.quota_used(person, now) == other.quota_used(person, now) }

  if one.looks_like(other) {
    (ours, theirs) = (one.counted_scenes(person, now), other.counted_scenes(person, now))
    pigeonhole(ours.keys(), id => id, theirs.keys())
    pigeonhole(theirs.keys(), id => id, ours.keys())
  }
}

pub fn withdrawing_keeps_secrets(
  edit one: State,
  edit other: State,
  tx: Tx,
  id: Str,
) -> ProofOnly<Bool> fails nothing {
  claim result

  agree(edit one, edit other, tx, state => state.withdraw(tx, id))
}

pub fn reviewing_keeps_secrets(
  edit one: State,
  edit other: State,
  tx: Tx,
  id: Str,
  flaw: Flaw?,
) -> ProofOnly<Bool> fails nothing {
  claim result

  agree(edit one, edit other, tx, state => state.review(tx, id, flaw))
}

pub fn accepting_keeps_secrets(
  edit one: State,
  edit other: State,
  tx: Tx,
  screening: Screening,
) -> ProofOnly<Bool> fails nothing {
  claim result

  agree(edit one, edit other, tx, state => state.accept(tx, screening))
}

pub fn declining_keeps_secrets(
  edit one: State,
  edit other: State,
  tx: Tx,
  id: Str,
) -> ProofOnly<Bool> fails nothing {
  claim result

  agree(edit one, edit other, tx, state => state.decline(tx, id))
}

pub fn screening_keeps_secrets(
  edit one: State,
  edit other: State,
  tx: Tx,
  screening: Screening,
) -> ProofOnly<Bool> fails nothing {
  claim result

  agree(
    edit one,
    edit other,
    tx,
    state => screening.brought_up_to(Frozen.of(copy state), tx.user_id),
  )
}

pub fn publishing_keeps_secrets(edit one: State, edit other: State, tx: Tx) -> ProofOnly<Bool>
    fails nothing {
  claim result

  agree(edit one, edit other, tx, state => state.publish(tx))
}

// This compares only refusals, since a proof doesn't know which rows are on a page.
pub fn listing_keeps_secrets(
  edit one: State,
  edit other: State,
  tx: Tx,
  listing: Listing,
  paging: Paging,
) -> ProofOnly<Bool> fails nothing {
  claim result

  agree(edit one, edit other, tx, state => {
    viewer = state.viewer(tx.user_id)
    _ = state.list_releases(viewer, paging)
    _ = state.list_scenes(viewer, listing, paging)
  })
}

pub fn comparing_keeps_secrets(
  edit one: State,
  edit other: State,
  tx: Tx,
  id: Str,
  paging: Paging,
) -> ProofOnly<Bool> fails nothing {
  claim result

  agree(edit one, edit other, tx, state => state.similar(state.viewer(tx.user_id), id, paging))
}

// In both States, an outsider's list has the same scenes, and says the same of each.
pub proof fn lists_look_alike(
  one: State,
  other: State,
  viewer: Viewer,
  listing: Listing,
  id: Text,
) {
  require one.looks_like(other), viewer.role is not :custodian, one.may_list(viewer.role, listing)
  claim if one.scenes.row(id) is some(ours) {
    other.scenes.row(id) is some(theirs)
      and listing.has(viewer, ours) == listing.has(viewer, theirs)
      and one.summary(viewer, id, ours) == other.summary(viewer, id, theirs)
  }
}
