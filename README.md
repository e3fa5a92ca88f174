# Robot Scene Admission

This HTTP service decides which simulated rooms a robot practices in, and which it's tested in. It checks that the robot can do each room's task, and it keeps the test rooms secret and their copies out of practice, so that they stay unfamiliar.

A *scene* is a room, drawn as a grid, with a start, a goal and the robot's width. It takes four steps:

1. A **designer** submits it. If the robot can't reach the goal and that wasn't declared deliberate, it's `returned` at once. Otherwise it's `in_review`.
2. A **reviewer** judges its realism, and it's `approved` or `rejected`.
3. A **custodian** has it `accepted` into the `practice` collection or the secret `test` one, or `declined`. A room can't join one if the other has a copy of it, even rotated or mirrored, or a look-alike.
4. The custodian publishes a numbered release of the accepted scenes, with a report on the kinds of room that are missing.

## Running it

Build the server, and start it with a name and a password for its admin:

    stet build
    ADMIN_NAME=root ADMIN_PASSWORD='a long password' tmp/main

Then run this in another terminal, with curl 7.82 or later. Three people sign up and are given roles, and they take one scene all the way to a release.

```sh
url=http://127.0.0.1:8080
field() { sed "s/.*\"$1\":\"\([^\"]*\)\".*/\1/"; }
enter() { curl -s $url/$1 --json "{\"name\":\"$2\",\"password\":\"a long password\"}" | field token; }
send() { curl -s -w '\n' -H "Authorization: Bearer $1" -X $2 $url$3 --json "$4"; }

admin=$(enter login root) dee=$(enter join dee) rae=$(enter join rae) cy=$(enter join cy)
send $admin PUT /people/dee/role '{"role":"designer"}'
send $admin PUT /people/rae/role '{"role":"reviewer"}'
send $admin PUT /people/cy/role '{"role":"custodian"}'

id=$(send $dee POST /scenes '{
  "title": "Galley", "kind": "kitchen", "deliberately_unreachable": false,
  "layout": {
    "grid": ["..TT..",
             "......",
             "......",
             "#C...#"],
    "start": {"row": 0, "column": 0}, "goal": {"row": 0, "column": 4}, "robot_width": 2
  }}' | field id)
send $rae POST /scenes/$id/approve
send $cy POST /scenes/$id/accept '{"collection":"practice"}'
send $cy POST /releases
```

The last reply is release 1. Its `practice` report counts one kitchen, and lists the other seven kinds under `missing_kinds`.

A grid is a rectangle of up to 256 by 256 cells: `.` is floor, `#` is wall, and `A` to `Z` are furniture. The robot is a square, `robot_width` cells across, that moves up, down, left and right. `start` and `goal` place its top left cell, counting from 0. The kinds are `kitchen`, `living_room`, `bedroom`, `bathroom`, `hallway`, `office`, `storeroom` and `workshop`.

People sign up by themselves, and can do nothing until the admin gives them a role. Anyone can take a free name, or one that looks like another, so the admin should ask each person for theirs.

## Settings

The server listens on `HOST` and `PORT` (127.0.0.1:8080), and saves its data in the folder `DATA` (data). Keep its log as private as its data, since it shows which scenes were accepted.

A person may have at most `DAILY_SCENES` (200) scenes saved in any 24 hours. If that's set to anything but a whole number of 1 or more, in digits, the server says so and stops before it opens its data.

If sign-up would refuse `ADMIN_PASSWORD`, as when it's short, common or the admin's name, nobody is added. The server then starts with a warning if its data has an admin, and otherwise says why and stops.

## Routes

| Route | Who | What it does |
|-|-|-|
| `POST /join`, `POST /login` | anyone | Takes `name` (not an email address) and `password`, and returns a bearer `token`, which `POST /logout` ends |
| `POST /password` | anyone signed in | Takes `old_password` and `new_password`, ends all your tokens, and answers as a login does. Gets 403 `bad_password` if the old one is wrong, and 400 if the new one is the same, or sign-up would refuse it |
| `GET /people` | admin | Lists people and their roles |
| `PUT`, `DELETE /people/:name/role` | admin | Gives a `role`, or takes it away |
| `POST /scenes` | designer | Submits a scene. A returned one gets 201 too, and has a `notice`. Over the quota, it gets 429 `quota_reached` and isn't saved |
| `POST /scenes/:id/withdraw` | designer | Withdraws a scene that you submitted. Gets 404 for anyone else's, and 409 `wrong_stage` unless you see it as `in_review` or `approved` |
| `GET /scenes` | any role | Lists the scenes that you submitted |
| `GET /scenes/:id` | any role | Shows a scene, with its `layout` if you may see that. `copy_of` names an accepted scene with the same room |
| `GET /scenes/:id/similar` | custodian | Lists every other scene, of any status, whose `likeness` to this one is 50 or more |
| `GET /queue` | reviewer, custodian | Lists the scenes that are waiting for your role |
| `POST /scenes/:id/approve` | reviewer | Finds the scene realistic |
| `POST /scenes/:id/reject` | reviewer | Takes a `reason`: `unrealistic_shape`, `unrealistic_furniture`, `unrealistic_task` or `wrong_kind` |
| `POST /scenes/:id/accept` | custodian | Takes a `collection`. Gets 409 `crosses_divide` if the other has this room, or else 409 `too_similar` if it has a look-alike |
| `POST /scenes/:id/decline` | custodian | Turns the scene down, and gives no reason |
| `GET /collections/:collection` | any role | Lists the accepted scenes, released or not |
| `POST /releases` | custodian | Publishes the next release |
| `GET /releases`, `GET /releases/:number` | any role | Shows each collection's counts by kind, and its `missing_kinds` |
| `GET /releases/:number/:collection` | any role | Lists a release's scenes |
| `GET /healthz` | anyone | Says whether the server is ready |

Only custodians are shown anything about the test collection. To everyone else a test scene looks like an `approved` one, with its title and kind.

A list has 50 entries to a page. It takes `?limit=` (1 to 200), and `?from=` with the previous page's `next`. Scenes are listed oldest first, and those with one `submitted_at` in the order that they were saved, though a collection or a release first groups them by the release that they joined. Releases are newest first.

Once signed in, you can retry a write safely with an `Idempotency-Key` header. NOTES.md has the finer rules, and the choices that the spec left open.

## Withdrawing a scene

While a scene is `in_review` or `approved`, its designer can have it `withdrawn`, for good.

**That doesn't remove one that has already joined the test collection.** Such a scene looks `approved` to its designer, and a refusal would give it away. So they get the usual 200, and all but custodians then see it as `withdrawn`. It stays in the test collection and in releases, and still blocks copies and look-alikes. Custodians see it as `accepted`, with `"withdrawn_by_designer": true`, alone and in every list, even an earlier release's.

## Look-alikes

A scene's *plan* is the floor that's joined to its start or its goal, cut to the smallest rectangle that holds it. Its other cells are blocked. Two plans are laid on each other in every rotation and mirroring, as drawn or with one enlarged 2, 3 or 4 times, and with each of their four corners together. A way counts if the heights, and the widths, differ by at most a tenth of the greater.

If D overlapping cells differ, and S is the lesser of how many are open in both and how many are blocked in both, the score is 100 × S / (S + D), rounded down, or 100 if none differ. Two scenes' *likeness* is their best score, and is always 100 for copies. At 60 or more they're *look-alikes*, and neither can be accepted across the divide from the other. There's no override, so a scene with look-alikes on both sides can only be declined.

**Look-alikes from an earlier build** may already be on opposite sides. They stay there, and in releases. To find them, a custodian goes through every page of `GET /collections/test`, and for each scene, every page of `GET /scenes/:id/similar`. Each entry whose `collection` is `practice` and whose `likeness` is 60 or more is such a pair.

**One small change can get a test room into practice, with an empty list of similar scenes.** So an empty list doesn't show that a room is new, and a custodian still has to look. Each of these can be enough:

- A doorway in a small room's outer wall.
- A row of floor added to a small room.
- A chair that closes an inner doorway.
- A goal on new floor outside the walls.
- A border of floor, which does it for large rooms too.

**Likeness also misses** these:

- Much of the furniture moved, added or taken away. In a nearly empty room, that can be one chair, since outer walls aren't part of a plan.
- A scale other than 2, 3 or 4, such as 1.5 or 5, or a room that's stretched, extended or cut down by more than a tenth.
- Floor added on opposite sides of a room, which shifts its furniture from every corner.
- A room inside a larger one, or one with a gap in its wall that joins it to floor outside.
- A near copy whose start and goal are in another walled-off part of the grid.

**Rooms of one L shape are often look-alikes, whatever their furniture,** so rooms that were drawn independently get refused. In one trial, furnished rooms of 15 to 30 cells a side each had a quarter walled off. With 100 in test, 177 of 200 others were refused for practice. And any two empty rectangles of about the same size have 100.

**Comparing takes longer as scenes are added.** Across from 2,000 scenes of 64 by 64, or 200 of 256 by 256, accepting another of that size took about 0.1 s on four cores. Across from 24,000 of the largest mazes it took 15 to 21 s. Listing similar scenes can take as long.

Other writes go ahead meanwhile, and count: the acceptance is refused if its scene is withdrawn, its custodian loses the role, or a look-alike joins the other collection first. They only wait while it's saved, which took about 0.2 s across from those mazes.

## Known limits

- **Response times can show that a scene is joining the test collection,** and aren't required to hide it. With 2,000 practice scenes of 64 by 64, someone with no role waited 3 to 6 ms for a refusal during an acceptance into test, and 1 ms at most during one into practice.
- **Once the custodian's queue is empty, every scene that still looks `approved` is a test scene.**
- **An `Idempotency-Key` lasts a day,** and a later repeat is a new request. A repeat gets 409 `already_done` once the caller's role has been set again, even to the same one, or taken away.
- **A token lasts 30 days.** A person has 20 at most, and another login ends the least recently used.
- **`/healthz` stays `ok` if the data folder is moved or replaced under a running server.** Writes soon get 503, and the last few that succeeded are only in the old folder.
- **A full store gives 507 for accepting and publishing until it has more memory.** There's no limit on all scenes together, and about 5,000 of the largest fill `STET_MEMORY=512M`.

## If a password is stolen

**Anyone's, the admin's too.** Log in, and send `POST /password` with a different password. That ends the old one and every token, the thief's included. Changing `ADMIN_PASSWORD` does nothing for an admin who has already been added.

**If the thief changed it first, or blocks the change with wrong guesses,** have the admin take that account's role away, which applies at once. Then sign up under a new name, and have the admin give that the role. The old account keeps its scenes. The service takes the new one for another person, so don't use it to judge them.

**If the admin is locked out or can't be trusted,** restart the server with a new `ADMIN_NAME` and its `ADMIN_PASSWORD`. Every earlier admin then becomes an ordinary person with no role, and is never an admin again. Check that the new admin can log in and list people, because a start that adds nobody changes nobody's power. That's so if the name is unset, was an admin's before or is someone else's, or if sign-up would refuse the password. Anyone can sign up, so choose a name that the thief won't guess.

After any theft of the admin's password, go through `GET /people`, since the roles that the thief gave stay until they're taken away. A thief who was a custodian, or appointed one, may have read every test room.

## What's proved, and what's only tested

`stet prove` checks the proofs, which cover every input. `stet test --scripts` runs the tests, which try some.

A rule that's *proved of the data* holds after any series of requests, even by a route that's added later. Those proofs begin with an empty store. They suppose that any data from an earlier build is right, and that the way to recognize a copy hasn't changed since. The rules on who may change what are also checked before each change is saved. The one on look-alikes isn't, since that would hold up other writes.

A rule that's just called *proved* holds for the code that decides each answer today, so a new route needs its own proofs. Reading the request, passing on the real caller and sending the answer are only tested.

All of the proofs take the server library's word for sign-in and storage. A *person* is an account, so someone with two accounts counts as two people.

### Submitting

- **Proved of the data:** In every scene that wasn't returned, the robot fits at the start, and either has a route to the goal, or has none and that was declared. A returned scene really has the fault that's saved with it, and can never be accepted.
- **Proved of the data:** A new scene is dated when it's saved, and never takes its designer over the quota.
- **Proved:** Any designer under the quota may submit. A scene's title, kind, declaration and layout aren't altered when it's saved, fetched or listed.
- **Only tested:** The check of the robot's route passes those on unchanged. `DAILY_SCENES` becomes the quota, its refusal is a 429, and a repeated submission doesn't count again.

### Judging

- **Proved of the data:** A scene is accepted only by a custodian, after a reviewer approved it. Those two and its designer are three different people.
- **Proved:** A reviewer or a custodian may judge any scene that's waiting for their role, unless they designed or reviewed it. The only other bar to accepting it is a copy or a look-alike in the other collection. Each decision is saved as it was made.
- **Only tested:** A scene is shown with the right status, notice and `copy_of`.

### Copies

- **Proved of the data:** A room and its rotated or mirrored copy are never in different collections. That compares the free cells of whole grids, so a moved chair, or floor drawn outside the walls, makes a different room.
- **Only tested:** Different rooms aren't taken for copies, and thicker outer walls don't disguise a room. Every room of up to 12 cells is tried, and some larger ones.

### Likeness

- **Proved of the data:** No scene joins a collection while the other has a look-alike of it, even one from an earlier build, or one that joined while the scene was being compared.
- **Proved:** The likeness of two plans is their best score, as "Look-alikes" defines it. It's the same in both directions, and however either is rotated or mirrored. No layout can make a comparison panic or go on forever.
- **Proved:** Another scene passes the check for a list of similar ones exactly if its likeness is 50 or more, and is given that likeness.
- **Only tested:** A scene's plan is found correctly, which every rule on look-alikes relies on. A list of similar scenes considers every scene, and no other reply has a likeness.

### Withdrawing

- **Proved of the data:** Only the person who submitted a scene can withdraw it, and nobody can approve or accept it afterward. A test scene stays in its collection, and in later releases.
- **Proved:** A designer can withdraw their own scene exactly when it looks `in_review` or `approved` to them. The reply says `withdrawn`, and has no notice or layout. Any but a test scene is saved as withdrawn, and a refusal changes nothing.
- **Proved:** A scene that's fetched or listed has `withdrawn_by_designer` exactly when it's a test scene that its designer withdrew, and the reader is a custodian.
- **Only tested:** A withdrawal gets the right refusal, and can be repeated with its `Idempotency-Key`.

### Releases and lists

- **Proved of the data:** Releases are numbered from 1 with no gap. Each has exactly the scenes that were accepted before it, and never changes. Its reports have the true count of each kind, and call a kind missing exactly when there's no such scene.
- **Proved:** Any custodian may publish. A release is shown with its saved reports, and only a custodian gets the one on the test collection.
- **Checked on every call:** Each scene on a page belongs to its list.
- **Only tested:** No list leaves a scene out, and each has the right order and pages. Generated runs compare the lists, the reports and the refusals with a plain model.

### Secrets

An *outsider* is anyone who isn't a custodian now, even the admin or a former custodian. There are three *secrets*:

1. Which of the scenes that look approved or withdrawn are in the test collection.
2. The reports on the test collection.
3. The layout of any scene that's neither in review nor in practice, apart from which practice room it's a copy of.

Nothing below covers response times, or what outsiders can guess from a custodian's choices, such as declining the copies of a test room. "Known limits" has an example of each.

- **Proved:** An outsider who asks for a scene or a release, or tries to submit, withdraw, judge or publish, gets the same reply or refusal whatever the secrets are. The same goes for whether they're refused a list, which scenes belong in it, and what it says of each.
- **Proved:** A designer or a reviewer gets a scene's layout in just two cases: it's in the practice collection, or it's in review and they're a reviewer or its designer. So they only see a test room, or a copy of one, as another scene that's in review.
- **Proved:** Only a custodian gets a list of similar scenes, and anyone else's refusal depends on no secret.
- **Only tested:** No route leaks a secret as it's served, even by a page's cursor or a repeated request. Seven scenarios try every route with and without a secret, and between them have every sort of outsider.

### People and passwords

- **Proved of the data:** Only the admin sets roles. No existing account is ever made an admin, so a replaced admin is never restored.
- **Only tested:** Signing up makes no admin, anyone who can sign up can be given a role, one admin can't give another a role, and logging out ends a token.
- **Only tested:** A start that adds an admin replaces all the others, even if it crashes, and any other start changes nobody's power.
- **Only tested:** A change of password ends the old one and every earlier token, even during a login, another change or a crash. The old one is refused as the new one, and a refusal changes nothing. Neither a change nor a start takes a password that sign-up refuses.

### Faults, speed and older data

- **Only tested:** The server copes with malformed input, simultaneous requests, crashes, disk faults and the largest rooms.
- **Only tested:** Data from earlier builds opens, even with look-alikes on both sides. It stops no other work, and its scenes can be withdrawn.
- **Only tested:** Comparing takes under two seconds at 2,000 scenes of 64 by 64 and 200 of 256 by 256. Other writes go ahead of a slow acceptance, and neither fails because of the other.

slow/acceptance.stet tries a slow acceptance at full size, which takes some minutes. Run it from an empty folder, with the built server's path in `PROGRAM`, a free port in `PORT` and that port's address in `URL`.
