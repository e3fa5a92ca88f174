// The routes for submitting, withdrawing, judging and reading scenes.
import codec
import error
import json { Json }
import server/http { Created, Reply, Request, Response, SignedIn }
import server/saved_state
import server/verbs { Verbs }
import ./inspection { Design, inspect }
import ./scene { Collection, Flaw }
import ./state { database, Paging, ScenePage, SceneView, Screening, SimilarPage }

pub fn add_routes(edit router: http.Router<Text>) {
  // The largest grid alone takes 64 KiB.
  // allow(mass-assignment): the designer chooses all of a Layout.
  router.with(http.Options { max_body: 128 << 10 }, group => group.write("POST /scenes", submit))
  router.read("GET /scenes/:id", show)
  router.read("GET /scenes", list_own)
  router.read("GET /queue", list_queue)
  router.read("GET /collections/:collection", list_collection)
  router.write("POST /scenes/:id/withdraw", withdraw)
  router.write("POST /scenes/:id/approve", approve)
  router.write("POST /scenes/:id/reject", reject)
  router.write("POST /scenes/:id/decline", decline)

  // These compare a scene with many others, so the usual limit would stop them as the store grew.
  // Only a custodian gets that far.
  router.with(http.Options { cpu: 30s }, group => {
    group.read("GET /scenes/:id/similar", list_similar)

    // Others' work can slow an acceptance down, so it may take far longer than on an idle server.
    group.with(
      http.Options { time_limit: 5m },
      slow => slow.write("POST /scenes/:id/accept", accept),
    )
  })
}

fn submit(caller: SignedIn<Text>, request: Request, design: Design) -> Response {
  // The change tests this too. Here it keeps anyone who has merely signed up from causing work.
  database.state().viewer(caller.id).must_be(:designer)
  inspection = request.compute(() => inspect(design))

  // An id from the store would tell how much else has been saved.
  id = codec.hex(Random.bytes(16))
  database.write(
    request,
    caller,
    (state, tx) => Created(state.submit(tx, id, inspection)).respond(),
  )
}

fn show(caller: SignedIn<Text>, request: Request, id: Str) -> SceneView {
  database.read(request, state => error.found(state.show_scene(state.viewer(caller.id), id)))
}

fn list_similar(caller: SignedIn<Text>, request: Request, id: Str, paging: Paging) -> SimilarPage {
  database.read(request, state => state.similar(state.viewer(caller.id), id, paging))
}

fn list_own(caller: SignedIn<Text>, request: Request, paging: Paging) -> ScenePage {
  database.read(request, state => state.list_scenes(state.viewer(caller.id), :own, paging))
}

fn list_queue(caller: SignedIn<Text>, request: Request, paging: Paging) -> ScenePage {
  database.read(request, state => state.list_scenes(state.viewer(caller.id), :queue, paging))
}

fn list_collection(
  caller: SignedIn<Text>,
  request: Request,
  collection: Collection,
  paging: Paging,
) -> ScenePage {
  database.read(request, state => {
    state.list_scenes(state.viewer(caller.id), :collection(collection), paging)
  })
}

fn withdraw(caller: SignedIn<Text>, request: Request, id: Str) -> Response {
  database.write(request, caller, (state, tx) => http.json_of(200, state.withdraw(tx, id)))
}

fn approve(caller: SignedIn<Text>, request: Request, id: Str) -> Response {
  database.write(
    request,
    caller,
    (state, tx) => http.json_of(200, state.review(tx, id, flaw: none)),
  )
}

data Rejection is Json { reason: Flaw }

fn reject(caller: SignedIn<Text>, request: Request, id: Str, rejection: Rejection) -> Response {
  database.write(request, caller, (state, tx) => {
    http.json_of(200, state.review(tx, id, flaw: rejection.reason))
  })
}

data Acceptance is Json { collection: Collection }

fn accept(caller: SignedIn<Text>, request: Request, id: Str, chosen: Acceptance) -> Response {
  screening = screen(caller, request, Screening(id, chosen.collection)) catch refusal {
    // If this is a repeat, the write gives its first reply instead.
    return database.write(request, caller, (_, _) => fail refusal)
  }

  database.write(request, caller, (state, tx) => http.json_of(200, state.accept(tx, screening)))
}

// The largest scenes take about a millisecond each to compare.
const most_left_for_change = 100

// Goes on until it has nearly caught up with the scenes that are accepted meanwhile.
fn screen(caller: SignedIn<Text>, request: Request, take screening: Screening) -> Screening {
  loop {
    state = database.state()
    screening = saved_state.read(request, state, _ => screening.brought_up_to(state, caller.id))
    if screening.backlog(database.state()) <= most_left_for_change { return screening }
  }
}

fn decline(caller: SignedIn<Text>, request: Request, id: Str) -> Response {
  database.write(request, caller, (state, tx) => http.json_of(200, state.decline(tx, id)))
}
