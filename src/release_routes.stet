// The routes for publishing and reading releases.
import error
import server/http { Created, Reply, Request, Response, SignedIn }
import server/verbs { Verbs }
import ./scene { Collection }
import ./state { database, Paging, ReleasePage, ReleaseView, ScenePage }

pub fn add_routes(edit router: http.Router<Text>) {
  router.write("POST /releases", publish)
  router.read("GET /releases", list)
  router.read("GET /releases/:number", show)
  router.read("GET /releases/:number/:collection", list_scenes)
}

fn publish(caller: SignedIn<Text>, request: Request) -> Response {
  database.write(request, caller, (state, tx) => Created(state.publish(tx)).respond())
}

fn list(caller: SignedIn<Text>, request: Request, paging: Paging) -> ReleasePage {
  database.read(request, state => state.list_releases(state.viewer(caller.id), paging))
}

fn show(caller: SignedIn<Text>, request: Request, number: Int) -> ReleaseView {
  database.read(request, state => error.found(state.show_release(state.viewer(caller.id), number)))
}

fn list_scenes(
  caller: SignedIn<Text>,
  request: Request,
  number: Int,
  collection: Collection,
  paging: Paging,
) -> ScenePage {
  database.read(request, state => {
    state.list_scenes(state.viewer(caller.id), :released(number, collection), paging)
  })
}
