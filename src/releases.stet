// Numbered releases. A release doesn't list its scenes. Instead, a scene is marked with the next
// release's number as it's accepted, and is in that release and all later ones.
part of state

import ./coverage { Coverage }

pub data Release { published_at: Moment, custodian: Text, practice: Coverage, test: Coverage }

// Only a custodian gets `test`, since a designer could tell from its counts where their room went.
pub data ReleaseView is Json {
  number: Int,
  published_at: Moment,
  practice: Coverage,
  test: Coverage?,
}

pub data ReleasePage is Json { releases: List<ReleaseView>, next: Text? }

fn State.next_release(self) -> Int { @releases.size() + 1 }

// A release with nothing new is allowed. If it weren't, one with no new practice scene would show
// that a scene had joined the test collection.
pub fn State.publish(edit self, tx: Tx) -> ReleaseView {
  viewer = @viewer(tx.user_id)
  viewer.must_be(:custodian)
  number = @next_release()
  release = Release {
    published_at: tx.now,
    custodian: tx.user_id,
    practice: @coverage(:practice),
    test: @coverage(:test),
  }

  @releases.insert(number, release)
  release.view(viewer, number)
}

fn State.coverage(self, collection: Collection) -> Coverage {
  Coverage.of(
    @scenes.all_by(it => it.collection).under(collection.name).map(row => row.value().kind)
  )
}

pub fn State.show_release(self, viewer: Viewer, number: Int) -> ReleaseView? {
  @releases.get(number)?.view(viewer, number)
}

pub fn State.list_releases(self, viewer: Viewer, paging: Paging) -> ReleasePage {
  newest_first = @releases.all().reversed()
  page =
    newest_first.page(paging.from, paging.limit, (number, release) => release.view(viewer, number))
  ReleasePage { releases: page.items, next: page.next }
}

fn Release.view(self, viewer: Viewer, number: Int) -> ReleaseView {
  claim (result.test is not none) == (viewer.role is :custodian)
  claim result.practice == @practice

  ReleaseView {
    number,
    published_at: @published_at,
    practice: @practice,
    test: if viewer.sees(:test) { @test } else { none },
  }
}
