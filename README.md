# Robot Scene Admission

An HTTP service that reviews simulated rooms for a robot's practice and test collections.

1. A **designer** submits a scene. If the robot can't reach the goal and that wasn't declared deliberate, it's `returned` at once. Otherwise it's `in_review`.
2. A **reviewer** judges its realism, and it's `approved` or `rejected`.
3. A **custodian** has it `accepted` into the `practice` collection or the secret `test` one, or `declined`. A room can't join one if the other has a copy of it, even rotated or mirrored.
4. The custodian publishes numbered releases, each with a report on the kinds of room that are missing.

## Running it

    stet build
    ADMIN_NAME=root ADMIN_PASSWORD='a long password' tmp/main

It listens on `HOST` and `PORT` (127.0.0.1:8080), and saves its data in the folder `DATA` (data). People sign up by themselves, and can do nothing until the admin gives them a role. This takes one scene all the way:

```sh
url=http://127.0.0.1:8080
field() { sed "s/.*\"$1\":\"\([^\"]*\)\".*/\1/"; }
enter() { curl -s $url/$1 --json "{\"name\":\"$2\",\"password\":\"a long password\"}" | field token; }
send() { curl -s -w '\n' -H "Authorization: Bearer $1" -X $2 $url$3 --json "$4"; }

admin=$(enter login root) dee=$(enter join dee) rae=$(enter join rae) cy=$(enter join cy)
send $admin PUT /people/dee/role '{"role":"designer"}'
send $admin PUT /people/rae/role '{"role":"reviewer"}'
send $admin PUT /people/cy/role '{"role":"custodian"}'

id=$(send $dee POST /scenes '{
  "title": "Galley", "kind": "kitchen", "deliberately_unreachable": false,
  "layout": {
    "grid": ["..TT..",
             "......",
             "......",
             "#C...#"],
    "start": {"row": 0, "column": 0}, "goal": {"row": 0, "column": 4}, "robot_width": 2
  }}' | field id)
send $rae POST /scenes/$id/approve
send $cy POST /scenes/$id/accept '{"collection":"practice"}'
send $cy POST /releases
```

A grid is a rectangle of up to 256 by 256 cells: `.` is floor, `#` is wall, and `A` to `Z` are furniture. The robot is a square, `robot_width` cells across, that moves up, down, left and right. `start` and `goal` place its top left cell, counting from 0. The kinds are `kitchen`, `living_room`, `bedroom`, `bathroom`, `hallway`, `office`, `storeroom` and `workshop`.

## Routes

| Route | Who | What it does |
|-|-|-|
| `POST /join`, `POST /login` | anyone | Takes `name` and `password`, and returns a bearer `token`, which `POST /logout` ends |
| `GET /people` | admin | Lists people and their roles |
| `PUT`, `DELETE /people/:name/role` | admin | Gives a `role`, or takes it away |
| `POST /scenes` | designer | Submits a scene. A returned one gets 201 too, and has a `notice` |
| `GET /scenes` | any role | Lists the scenes that you submitted |
| `GET /scenes/:id` | any role | Shows a scene, with its `layout` if you may see that. `copy_of` names an accepted scene with the same room |
| `GET /queue` | reviewer, custodian | Lists the scenes that are waiting for your role |
| `POST /scenes/:id/approve` | reviewer | Finds the scene realistic |
| `POST /scenes/:id/reject` | reviewer | Takes a `reason`: `unrealistic_shape`, `unrealistic_furniture`, `unrealistic_task` or `wrong_kind` |
| `POST /scenes/:id/accept` | custodian | Takes a `collection`. Gets 409 `crosses_divide` if the other has this room |
| `POST /scenes/:id/decline` | custodian | Turns the scene down, and gives no reason |
| `GET /collections/:collection` | any role | Lists the accepted scenes, released or not |
| `POST /releases` | custodian | Publishes the next release |
| `GET /releases`, `GET /releases/:number` | any role | Shows each collection's counts by kind, and its `missing_kinds` |
| `GET /releases/:number/:collection` | any role | Lists a release's scenes |
| `GET /healthz` | anyone | Says whether the server is ready |

Whatever concerns the test collection is shown only to custodians. A list takes `?limit=` (up to 200), and `?from=` with the previous page's `next`. A write can be retried safely with an `Idempotency-Key` header. NOTES.md has the finer rules, and the choices that the spec left open.

## What's proved

These take the server library's word for sign-in and storage.

- A submitted scene goes to review exactly when the robot fits at the start and either has a route to the goal, or has none and that was declared. Otherwise it's returned, and can never be accepted.
- No series of requests puts a room and a rotated or mirrored copy of it in different collections.
- A scene is accepted only after a reviewer approved it, by a custodian, and neither is its designer or the other. Only the admin sets roles.
- Someone who isn't a custodian and asks for a scene gets its layout only while it's in review, or once it's in the practice collection. So a turned-down scene is never shown to them with a layout. Accepting a scene into the test collection changes nothing in what they get when they ask for any one scene, and they never get a release's test report.
- Each release takes the next number, and its report never changes. An accepted scene is marked for the next release, and keeps that mark. A report calls a kind missing exactly when none of the scenes that were found for it has that kind. Finding those scenes is only tested.

## What's only tested

- That lists, refusals and the other routes give away nothing about the test collection. Response times aren't checked.
- The wording of notices, and which reason a returned scene is given.
- That different rooms aren't taken for copies, and that thicker outer walls don't disguise one.
- Which scenes are in each list and release, and the counts in a report.
- Malformed input, simultaneous requests, crashes and disk faults, and the largest rooms.
