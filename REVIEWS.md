# Reviews

## 2027-01-08, of 539e3d4

Two small bugs. I found no lost data, no panic, no leak of a secret and no copy across the divide.

### Bugs

**1. An admin is added with their own name as the password, and replaces the working admin.**
- Input: start with `ADMIN_NAME=root` and a good password. Restart with `ADMIN_NAME=administrator2 ADMIN_PASSWORD=administrator2`.
- Right answer: nobody is added, and root stays the admin. README.md says that a start adds nobody "if sign-up would refuse the password", and `POST /join` refuses this pair with 400 `bad_password`, "the password can't be the name that you sign in with".
- What it did: it logged no warning. `administrator2` logs in with that password and gets 200 for `GET /people`, and root gets 403. Whoever guesses the name can appoint a custodian and read every test room. Short and common passwords are refused, as they should be.

**2. Scenes that are saved in one millisecond are listed in random order.**
- Input: a designer submits scenes titled 1 to 20 over one connection, each after the last one's 201. Here, up to five shared a millisecond.
- Right answer: 1 to 20 in order, since README.md says "Scenes are listed oldest first". `GET /scenes/:id/similar` does list them so.
- What it did: `GET /scenes` and `GET /queue` gave 1, 2, 5, 3, 4, 9, 7, 8, 6, 13, and so on. So did the practice collection and the release, once the scenes were accepted in order. All three runs were out of order. No scene was lost or repeated.

### For the owner to decide

README.md or NOTES.md names each of these gaps, at least in general terms. A is the scene in TICKET.md, and W is A inside a wall that's one cell thick.

1. **A change of one cell can put a test room in practice,** where every role sees it. In each case the first room was in the test collection. The second got 200 into practice, and its list of similar scenes was empty, so the custodian had no warning. README.md's list of what likeness misses doesn't suggest that so little is enough. Should these be look-alikes?
   - W, then W with a doorway in its outer wall (top row `#####.######`), as drawn or mirrored. No floor is outside it.
   - W, then W with the row `###########.` added below, and the goal on that cell, declared unreachable. The room itself is unchanged.
   - `TTT..#..SS.` `TTT..#..SS.` `...........` `..C..#.....` `B....#..DD.` with the start (2, 0) and the goal (2, 4), then the same with a chair in the doorway at (2, 5).
   - A enlarged five times got through too. So did an empty room with its one chair moved, which you've already allowed.
2. **A withdrawn scene can be released, and can block its own correction.** A was accepted into test, and its designer withdrew it (200, `withdrawn`). The custodian still saw `accepted`, with no sign of that, and the next release had it. The corrected scene, with C at (3, 6), got 409 `too_similar` for practice. Telling custodians would reveal no secret. These are the open questions in NOTES.md.
3. **One room can fill a whole report.** An empty 2 by 2 room, accepted once as each of the eight kinds, left the practice report with no missing kind. Only the reviewer and the custodian can stop that.
4. **A full store stops admissions for good, unless it's given more memory.** With `STET_MEMORY=512M` and the quota lifted, about 5,100 of the largest scenes filled it, which is 26 days of one designer's usual quota. Accepting and publishing then got 507. Taking a role away, changing a password and replacing the admin still worked.

### What I tried

All of it was against the built server.
- 315 random scenes of up to 256 by 256, in families of turned, enlarged, cut and altered rooms, against a model written from README.md. Every verdict, likeness and refusal to accept agreed.
- The edges of titles, grids, robot widths, ids, release numbers, names, passwords and `DAILY_SCENES`. That takes `+5` as 5, which I didn't count as a bug.
- 8,832 reads by a reviewer with cut, altered or borrowed cursors. Keys repeated by another person, on another scene, and after a change of role, password or admin.
- 300 rounds of accepting copies on both sides, withdrawing and publishing at once, and 30 submissions at once against a quota of 5.
- Five kills during writes, which lost nothing that had been answered. A data file cut short and a second server on the same data were both refused.
- Data written by the build at e311885, which opened and gave the same replies.
- Accepting across from 1,500 mazes of 256 by 256, which took 1.1 s.

## 2027-01-08, a second review, of 2afc7f9

One more bug, which needs a very large collection. I found no panic, no leaked layout and no copy across the divide. The code hasn't changed since the review above, so its two bugs are still open.

### Bug

**Once accepting a scene takes over 10 seconds, one write by anyone else makes it fail.**
- Input: with `DAILY_SCENES` raised, accept 15,427 scenes of 256 by 256 into practice. Each was a maze, with a wall in every odd column and a gap in it at the bottom and the top by turns. Have scene A of TICKET.md approved, and accept it into test. One second later, send one other write.
- Right answer: 200, with the other write waiting. NOTES.md says that accepting "may compute for 30 seconds", and README.md that "other writes wait while one is accepted". On an idle server the same request got 200 in 15.7 s.
- What it did: the other write waited 10 s and went first. The custodian got 503 `unavailable`, "it can't be done now", and the scene stayed `approved`. That happened with a submission, with a login, and with a `POST /releases` from a person with no role, which got 403. So retrying only works while nobody else writes, and anyone who signs up can keep every such scene out.
- It also failed at 10,000 mazes, with a designer submitting, and worked at 2,000. Ordinary rooms compare faster, so it would take more of them.

### For the owner to decide

1. **Anyone who signs up can tell when a scene joins the test collection.** You've allowed response times to depend on secrets, but NOTES.md speaks of tens of nanoseconds, and README.md says "very slightly". With 2,000 practice scenes of 64 by 64 and few test ones, a person with no role kept sending `POST /releases`. Their 403 took 60 to 70 ms during each of three acceptances into test, and at most 3.1 ms otherwise, even during a decline or an acceptance into practice. It doesn't name the scene or show a layout.
2. **Once the custodian's queue is empty, every scene that still looks `approved` is a test scene.** Of six approved scenes, the second and fourth went into test and the rest into practice. The reviewer then saw just those two as `approved`, and had been shown both layouts in review. An outsider can't see that queue, but can guess from the later scenes having been placed. README.md leaves such guesses out of its proofs.
3. **Rooms of one L shape are look-alikes even with different furniture,** and there's no override. Two rooms of 20 by 20, each with a 10 by 10 corner walled off, one with a bed and a wardrobe and the other with a sofa and a table elsewhere, got 64 and `too_similar`. I also drew rooms at random, 15 to 30 cells a side, with 3 to 6 pieces of furniture. With 100 L-shaped ones in test, 173 of 400 others were refused for practice, and with 20 in test, 16 of 100. No rectangular one was. README.md's only example of this is empty rooms.
4. **A border of floor hides a test room.** A furnished room of 40 by 40 was in test. The same room with one cell of floor added all round got 200 into practice, and its list of similar scenes was empty. So did A with one row of floor added. These add to the first review's first question.
5. **An `Idempotency-Key` lasts a day,** though README.md and NOTES.md give no limit. On a simulated clock, a repeat after 25 hours saved a second scene, and another published release 2. A repeat also gets 409 `already_done` once the admin has set the caller's role, even to the one that they had. Nor do those pages say that a token ends after 30 days, or after 20 newer logins.
6. **`GET /healthz` says `ok` while every submission gets 503,** as it did once the data folder was removed or replaced under a running server. When I swapped the folder for a copy, up to nine more scenes first got 201. They were saved only in the folder that had been moved aside, so a restart didn't have them.

### What I tried

All of it was against the built server, but for the changes of clock, which were in a scenario test that I didn't commit.
- Collections of 200 to 15,427 of the largest mazes, with other callers at work. Also 64 of the largest submissions at once, and 12 lists of similar scenes at once. Only the bug above showed.
- Changing a password by form, multipart and JSON, with wrong content types, repeated fields and odd characters. The old one never worked afterward.
- Repeated, null and mistyped JSON fields, deep nesting, escaped paths, HEAD, and tokens in a query or a cookie. The log had no grid, password or token, and the data's files are private.
- Replacing the admin under an email address, another case of a used name, and names and passwords that are refused.
- Twenty publications at once under one key, which made one release. Keys across a restart, and a former custodian's key after the clock went back ten days.
- Paging through a queue while its scenes were approved and withdrawn and the server restarted. None was skipped or repeated.
- Data reached through a link, a journal replaced while in use, and a limit on file size, which gave 507 and lost nothing.
- Data from the builds at f43897f and df6db1e, with look-alikes on both sides and saved keys. It opened and behaved as README.md says. Those builds then refused the newer data, and left it whole.
- README.md's example, as it's written.
