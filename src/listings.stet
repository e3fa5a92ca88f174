// Lists of scenes, a page at a time. Each walks an index of just the scenes that
// the viewer may know of, so a page's size and cursor say nothing about the others.
part of state

import server/http

pub type PageSize = Int where 1 <= it <= 200
pub data Paging is http.Query { from: Text = "", limit: PageSize = 50 }
pub data ScenePage is Json { scenes: List<SceneView>, next: Text? }

pub type Listing =
  | own
  | queue
  | collection(Collection)
  | released(number: Int, collection: Collection)

// Who may ask for a list.
spec fn State.may_list(self, role: Role, listing: Listing) -> Bool {
  match listing {
    :own => true
    :queue => role is not :designer
    :collection(side) => side is :practice or role is :custodian
    :released(number, side) =>
      (side is :practice or role is :custodian) and @releases.row(number) is not none
  }
}

// Which scenes a list has. `State.walk` finds them without this.
fn Listing.has(self, viewer: Viewer, scene: Scene) -> Bool {
  claim if self is :released(number, side) { result == is_released(scene, number, side) }

  match self {
    :own => scene.designer == viewer.id
    :queue => if viewer.role is :custodian {
      scene.stage is :approved
    } else {
      scene.stage is :in_review
    }
    :collection(side) => scene.stage.collection() == side
    :released(number, side) =>
      scene.stage is :accepted(actual, first_release) and actual == side and first_release <= number
  }
}

// The page has only summaries of scenes that are in the list.
spec fn State.shows_page(self, viewer: Viewer, listing: Listing, page: ScenePage) -> Bool {
  every view in page.scenes {
    @scenes.row(view.id) is some(scene)
      and listing.has(viewer, scene)
      and view == @summary(viewer, view.id, scene)
  }
}

pub fn State.list_scenes(self, viewer: Viewer, listing: Listing, paging: Paging) -> ScenePage {
  claim succeeds == @may_list(viewer.role, listing)
  claim if succeeds { @shows_page(viewer, listing, result) }

  heading = listing.heading(viewer)
  if listing is :released(number, _) and not @releases.has(number) { fail error.not_found() }

  var rows = @walk(listing, heading)
  if @last_listed(viewer, listing, paging.from) is some((id, last)) {
    rows = rows.after(place(heading, listing.release_of(last), id, last))
  }

  @page(viewer, listing, rows, paging.limit)
}

// What the list's scenes are under in its index. Fails if the viewer's role has no such list.
fn Listing.heading(self, viewer: Viewer) -> Text {
  match self {
    :own => viewer.id
    :queue => viewer.judges().name
    :collection(side) | :released(_, side) => {
      viewer.must_see(side)
      side.name
    }
  }
}

// The release in this scene's Place.
fn Listing.release_of(self, scene: Scene) -> Int {
  if self is :own | :queue { return 0 }
  :accepted(_, first_release) = scene.stage else panic("a scene in a collection was accepted")
  first_release
}

type Walk = store.Iter<Text, Scene, store.InMemory, store.ByIndex<Place>>

fn State.walk(self, listing: Listing, heading: Str) -> Walk {
  match listing {
    :own => @scenes.all_by(it => it.own).under(heading)
    :queue => @scenes.all_by(it => it.queue).under(heading)
    :collection(_) => @scenes.all_by(it => it.collection).under(heading)
    :released(number, _) =>
      @scenes.all_by(it => it.collection).under(heading).through((heading, number))
  }
}

// A cursor is this and the id of a page's last scene. The store's own cursor would show that
// scene's `sequence`, and so tell a designer how many scenes others have submitted.
fn Listing.cursor_prefix(self, viewer: Viewer) -> Text {
  match self {
    :own => "own-"
    :queue => "{viewer.role.name}-"
    :collection(side) | :released(_, side) => "{side.name}-"
  }
}

// Returns none for a cursor that isn't from this list, which then starts at the top.
fn State.last_listed(self, viewer: Viewer, listing: Listing, cursor: Str) -> (Text, Scene)? {
  id = try cursor.strip_prefix(listing.cursor_prefix(viewer))
  scene = try @scenes.get(id)

  is_from_list = match listing {
    :own | :collection(_) => listing.has(viewer, scene)
    // Scenes only ever leave a queue, and whoever has a queue knows of them all.
    :queue => true
    // A release shares its collection's cursors.
    :released(_, side) => Listing.collection(side).has(viewer, scene)
  }

  if is_from_list { (id, scene) } else { none }
}

// A proof doesn't know which rows of an index a page takes, so each is checked as it's listed.
// Still pass a walk of just the list's scenes, since skipping others would take time that could be
// measured.
fn State.page(
  self,
  viewer: Viewer,
  listing: Listing,
  take rows: Walk,
  limit: PageSize,
) -> ScenePage {
  proved require @may_list(viewer.role, listing)
  proved require every id: Text {
    if rows.plan.rows.get(id) is some(scene) { @scenes.row(id) == scene }
  }

  claim @shows_page(viewer, listing, result)

  page = rows.page<SceneView>("", limit, (id, scene) => {
    if listing.has(viewer, scene) { @summary(viewer, id, scene) } else { none }
  })

  last = if page.next is none { none } else { page.items.last() }
  next = last.map(it => "{listing.cursor_prefix(viewer)}{it.id}")
  ScenePage { scenes: page.items, next }
}
