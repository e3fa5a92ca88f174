# Reviews

## 2027-01-08, of 539e3d4

Two small bugs. I found no lost data, no panic, no leak of a secret and no copy across the divide.

### Bugs

**1. An admin is added with their own name as the password, and replaces the working admin.**
- Input: start with `ADMIN_NAME=root` and a good password. Restart with `ADMIN_NAME=administrator2 ADMIN_PASSWORD=administrator2`.
- Right answer: nobody is added, and root stays the admin. README.md says that a start adds nobody "if sign-up would refuse the password", and `POST /join` refuses this pair with 400 `bad_password`, "the password can't be the name that you sign in with".
- What it did: it logged no warning. `administrator2` logs in with that password and gets 200 for `GET /people`, and root gets 403. Whoever guesses the name can appoint a custodian and read every test room. Short and common passwords are refused, as they should be.

**2. Scenes that are saved in one millisecond are listed in random order.**
- Input: a designer submits scenes titled 1 to 20 over one connection, each after the last one's 201. Here, up to five shared a millisecond.
- Right answer: 1 to 20 in order, since README.md says "Scenes are listed oldest first". `GET /scenes/:id/similar` does list them so.
- What it did: `GET /scenes` and `GET /queue` gave 1, 2, 5, 3, 4, 9, 7, 8, 6, 13, and so on. So did the practice collection and the release, once the scenes were accepted in order. All three runs were out of order. No scene was lost or repeated.

### For the owner to decide

README.md or NOTES.md names each of these gaps, at least in general terms. A is the scene in TICKET.md, and W is A inside a wall that's one cell thick.

1. **A change of one cell can put a test room in practice,** where every role sees it. In each case the first room was in the test collection. The second got 200 into practice, and its list of similar scenes was empty, so the custodian had no warning. README.md's list of what likeness misses doesn't suggest that so little is enough. Should these be look-alikes?
   - W, then W with a doorway in its outer wall (top row `#####.######`), as drawn or mirrored. No floor is outside it.
   - W, then W with the row `###########.` added below, and the goal on that cell, declared unreachable. The room itself is unchanged.
   - `TTT..#..SS.` `TTT..#..SS.` `...........` `..C..#.....` `B....#..DD.` with the start (2, 0) and the goal (2, 4), then the same with a chair in the doorway at (2, 5).
   - A enlarged five times got through too. So did an empty room with its one chair moved, which you've already allowed.
2. **A withdrawn scene can be released, and can block its own correction.** A was accepted into test, and its designer withdrew it (200, `withdrawn`). The custodian still saw `accepted`, with no sign of that, and the next release had it. The corrected scene, with C at (3, 6), got 409 `too_similar` for practice. Telling custodians would reveal no secret. These are the open questions in NOTES.md.
3. **One room can fill a whole report.** An empty 2 by 2 room, accepted once as each of the eight kinds, left the practice report with no missing kind. Only the reviewer and the custodian can stop that.
4. **A full store stops admissions for good, unless it's given more memory.** With `STET_MEMORY=512M` and the quota lifted, about 5,100 of the largest scenes filled it, which is 26 days of one designer's usual quota. Accepting and publishing then got 507. Taking a role away, changing a password and replacing the admin still worked.

### What I tried

All of it was against the built server.
- 315 random scenes of up to 256 by 256, in families of turned, enlarged, cut and altered rooms, against a model written from README.md. Every verdict, likeness and refusal to accept agreed.
- The edges of titles, grids, robot widths, ids, release numbers, names, passwords and `DAILY_SCENES`. That takes `+5` as 5, which I didn't count as a bug.
- 8,832 reads by a reviewer with cut, altered or borrowed cursors. Keys repeated by another person, on another scene, and after a change of role, password or admin.
- 300 rounds of accepting copies on both sides, withdrawing and publishing at once, and 30 submissions at once against a quota of 5.
- Five kills during writes, which lost nothing that had been answered. A data file cut short and a second server on the same data were both refused.
- Data written by the build at e311885, which opened and gave the same replies.
- Accepting across from 1,500 mazes of 256 by 256, which took 1.1 s.
