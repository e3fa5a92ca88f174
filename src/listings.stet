// Lists of scenes, a page at a time. Each walks an index of just the scenes that
// the viewer may know of, so a page's size and cursor say nothing about the others.
part of state

import server/http

pub type PageSize = Int where 1 <= it <= 200
pub data Paging is http.Query { from: Text = "", limit: PageSize = 50 }
pub data ScenePage is Json { scenes: List<SceneView>, next: Text? }

pub fn State.own_scenes(self, viewer: Viewer, paging: Paging) -> ScenePage {
  @page(viewer, @scenes.all_by(it => it.designer).under(viewer.id), paging)
}

pub fn State.queue(self, viewer: Viewer, paging: Paging) -> ScenePage {
  @page(viewer, @scenes.all_by(it => it.status).under(viewer.judges().name), paging)
}

pub fn State.collection(self, viewer: Viewer, collection: Collection, paging: Paging) -> ScenePage {
  viewer.must_see(collection)
  @page(viewer, @scenes.all_by(it => it.collection).under(collection.name), paging)
}

pub fn State.released(
  self,
  viewer: Viewer,
  number: Int,
  collection: Collection,
  paging: Paging,
) -> ScenePage {
  viewer.must_see(collection)
  if not @releases.has(number) { fail error.not_found() }
  accepted = @scenes.all_by(it => it.collection).under(collection.name)
  @page(viewer, accepted.through((collection.name, number)), paging)
}

fn State.page<Key: store.SavedKey>(
  self,
  viewer: Viewer,
  take rows: store.Iter<Text, Scene, store.InMemory, store.ByIndex<Key>>,
  paging: Paging,
) -> ScenePage {
  page = rows.page(paging.from, paging.limit, (id, scene) => @summary(viewer, id, scene))
  ScenePage { scenes: page.items, next: page.next }
}
