// The proof that each release's saved report describes the scenes that are in it, however many are
// accepted later. None of this runs. Its first two facts are part of `State.is_valid`.
part of state

import ./coverage { Coverage }
import ./scene { Kind }

// The releases are numbered from 1 with no gap, and no scene is marked for one beyond the next.
spec fn State.has_unbroken_numbers(self) -> Bool {
  (every number: Int {
    (@releases.row(number) is not none) == (1 <= number <= @releases.size())
  })
    and every id: Text {
      if @scenes.row(id) is some(scene) and scene.stage is :accepted(_, first_release) {
        1 <= first_release <= @releases.size() + 1
      }
    }
}

spec fn State.has_true_reports(self) -> Bool {
  every number: Int {
    if @releases.row(number) is some(release) {
      @is_true_report(release.practice, number, :practice)
        and @is_true_report(release.test, number, :test)
    }
  }
}

// The store stops counting at 2^50 rows.
spec fn State.is_true_report(self, report: Coverage, number: Int, collection: Collection) -> Bool {
  every kind: Kind {
    report.reports(kind, min(@released_count(number, collection, kind), 1 << 50))
  }
}

spec fn is_released(scene: Scene, number: Int, collection: Collection) -> Bool {
  scene.stage is :accepted(side, first_release) and side == collection and first_release <= number
}

spec fn State.released_count(self, number: Int, collection: Collection, kind: Kind) -> Int {
  @scenes.contents()
    .filter((_, scene) => is_released(scene, number, collection) and scene.kind == kind)
    .size()
}

spec fn State.has_released(
  self,
  id: Text,
  number: Int,
  collection: Collection,
  kind: Kind,
) -> Bool {
  @scenes.row(id) is some(scene) and is_released(scene, number, collection) and scene.kind == kind
}

// Each release has just the scenes that it had before the change. So a new one has those that were
// accepted before it, and an old one never gains or loses any.
spec fn State.has_same_releases(self, before: State) -> Bool {
  every id: Text, number: Int, collection: Collection, kind: Kind {
    if number <= @releases.size() {
      @has_released(id, number, collection, kind)
        == before.has_released(id, number, collection, kind)
    }
  }
}

proof fn same_scenes_give_same_reports(before: State, after: State) {
  claim if after.has_same_releases(before) {
    every number: Int, collection: Collection, kind: Kind {
      if number <= after.releases.size() {
        after.released_count(number, collection, kind)
          == before.released_count(number, collection, kind)
      }
    }
  }

  if after.has_same_releases(before) {
    prove every number: Int, collection: Collection, kind: Kind {
      if number <= after.releases.size() {
        after.released_count(number, collection, kind)
          == before.released_count(number, collection, kind)
      }
    } by {
      same_count(before, after, number, collection, kind)
    }
  }
}

proof fn same_count(a: State, b: State, number: Int, collection: Collection, kind: Kind) {
  require every id: Text {
    a.has_released(id, number, collection, kind) == b.has_released(id, number, collection, kind)
  }

  claim a.released_count(number, collection, kind) == b.released_count(number, collection, kind)
}

spec fn State.accepted_count(self, collection: Collection, kind: Kind) -> Int {
  @scenes.contents()
    .filter(
      (_, scene) => scene.stage is :accepted(side, _) and side == collection and scene.kind == kind
    )
    .size()
}

proof fn next_release_has_all(state: State, collection: Collection, kind: Kind) {
  require state.has_unbroken_numbers()
  claim state.released_count(state.releases.size() + 1, collection, kind)
    == state.accepted_count(collection, kind)
}

proof fn count_is_zero(state: State, number: Int, collection: Collection, kind: Kind) {
  claim (state.released_count(number, collection, kind) > 0)
    == any id: Text { state.has_released(id, number, collection, kind) }
}

// What a reader relies on: a release has no scene of a kind that it calls missing, and has one of
// every other kind.
pub proof fn missing_kinds_are_missing(state: State, number: Int, kind: Kind) {
  require state.is_valid()
  claim if state.releases.row(number) is some(release) {
    release.practice.missing_kinds.has(kind)
        == not (any id: Text { state.has_released(id, number, :practice, kind) })
      and release.test.missing_kinds.has(kind)
        == not (any id: Text { state.has_released(id, number, :test, kind) })
  }

  count_is_zero(state, number, :practice, kind)
  count_is_zero(state, number, :test, kind)
}
