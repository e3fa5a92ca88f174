// Numbered releases. A release doesn't list its scenes. Instead, a scene is marked with the next
// release's number as it's accepted, and is in that release and all later ones.
part of state

import ./coverage { Coverage }

pub data Release { published_at: Moment, custodian: Text, practice: Coverage, test: Coverage }

// Only a custodian gets `test`, since a designer could tell from its counts where their room went.
pub data ReleaseView is Json {
  number: Int,
  published_at: Moment,
  practice: Coverage,
  test: Coverage?,
}

pub data ReleasePage is Json { releases: List<ReleaseView>, next: Text? }

fn State.next_release(self) -> Int { @releases.size() + 1 }

// A release with nothing new is allowed. If it weren't, one with no new practice scene would show
// that a scene had joined the test collection.
pub fn State.publish(edit self, tx: Tx) -> ReleaseView {
  claim succeeds == (old @roles.row(tx.user_id) == :custodian)
  claim if succeeds { result.number == old @releases.size() + 1 }

  viewer = @viewer(tx.user_id)
  viewer.must_be(:custodian)
  number = @next_release()
  release = Release {
    published_at: tx.now,
    custodian: tx.user_id,
    practice: @coverage(:practice),
    test: @coverage(:test),
  }

  @releases.insert(number, release)
  release.view(viewer, number)
}

fn State.coverage(self, collection: Collection) -> Coverage {
  claim if @has_unbroken_numbers() { @is_true_report(result, @releases.size() + 1, collection) }

  prove every kind: Kind {
    if @has_unbroken_numbers() {
      @released_count(@releases.size() + 1, collection, kind) == @accepted_count(collection, kind)
    }
  } by {
    next_release_has_all(self, collection, kind)
  }

  Coverage.of(kind => @count_accepted(collection, kind))
}

fn State.count_accepted(self, collection: Collection, kind: Kind) -> Int {
  claim result == min(@accepted_count(collection, kind), 1 << 50)

  @scenes.count_by(it => it.kind, (collection.name, kind.name))
}

pub fn State.show_release(self, viewer: Viewer, number: Int) -> ReleaseView? {
  claim (result is none) == (@releases.row(number) is none)
  claim if result is some(view) { @shows_release(viewer, view) and view.number == number }

  @releases.get(number)?.view(viewer, number)
}

pub fn State.list_releases(self, viewer: Viewer, paging: Paging) -> ReleasePage {
  claim every view in result.releases { @shows_release(viewer, view) }

  newest_first = @releases.all().reversed()
  page =
    newest_first.page(paging.from, paging.limit, (number, release) => release.view(viewer, number))
  ReleasePage { releases: page.items, next: page.next }
}

// The view has its release's saved reports, but only a custodian's has the one on the test side.
spec fn State.shows_release(self, viewer: Viewer, view: ReleaseView) -> Bool {
  @releases.row(view.number) is some(saved)
    and view.published_at == saved.published_at
    and view.practice == saved.practice
    and if viewer.role is :custodian { view.test == saved.test } else { view.test is none }
}

fn Release.view(self, viewer: Viewer, number: Int) -> ReleaseView {
  claim (result.test is not none) == (viewer.role is :custodian)
  claim if result.test is some(report) { report == @test }
  claim result.number == number and result.practice == @practice

  ReleaseView {
    number,
    published_at: @published_at,
    practice: @practice,
    test: if viewer.sees(:test) { @test } else { none },
  }
}
