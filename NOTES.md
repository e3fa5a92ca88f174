# Notes

## Open questions about the spec
None.

## Rules that must always hold
1. A room and its rotated or mirrored copy never land on opposite sides of the practice and test divide. Nor does a scene join a collection while the other has a look-alike of it, even when custodians act at once, and however long accepting takes.
2. Likeness is the same in both directions, and rotating or mirroring a plan doesn't change it.
3. A scene whose goal the robot can't reach is returned, unless that was declared deliberate. A goal that it can reach is never called unreachable.
4. Only a custodian is told which scenes are in the test collection, including those that were withdrawn, or is told a likeness. No reply to anyone else depends on a likeness, and no rejection notice reveals a layout. Others are shown a scene's layout in just two cases: while it's in review, to reviewers and its designer, and once it's in the practice collection, to every role. A copy of a test room is shown in review like any other scene, since hiding it would confirm a guess.
5. A scene is accepted only after a reviewer has approved it and a custodian has placed it, and its designer, reviewer and custodian are three different people.
6. Only the person who submitted a scene can withdraw it. Nobody can then go on to approve or accept it, even when people act at once or an acceptance is already under way.
7. Releases are numbered 1, 2, 3 and so on. Each has every scene accepted before it, never changes, and reports exactly how many scenes it has of each kind of room, and which kinds it lacks.
8. No submission takes a person over the quota, even among simultaneous ones, and whether it's refused depends on no secret.
9. Once a password is changed, neither the old one nor any earlier token works.
10. A replaced admin can never again list people, or give or take a role.
11. No start adds an admin with a password that sign-up would refuse.

## Other rules

### Decided by the owner
- A copy of a secret room isn't refused on submission, since that would tell its designer that the room is secret. The custodian is shown the match.
- A start or a goal on furniture or a wall opens no floor. So a scene with both blocked has no plan, and is only like the scenes that have the same room.
- Reports count scenes, including copies and deliberately unreachable ones.
- A withdrawal is refused with 403 for anyone who isn't a designer now, whatever the id, then with 404 for an unknown id or someone else's scene, even a practice one, and then with 409 `wrong_stage`.
- A withdrawn scene is shown and listed as a rejected one is, but has no notice. Its room may be submitted again.
- A wrong old password gets its 403 even if the new one is the same.
- A replaced admin may be given a role.

### Scenes
- A scene is also returned if the robot doesn't fit at the start, whatever was declared, or if its goal was declared unreachable and can be reached.
- A submission gets 400 if its start or goal is outside the grid, its title is blank or has over 200 characters, or its robot isn't 1 to 256 cells wide.
- A scene can't be edited or deleted. A corrected one is a new submission.
- Notices have fixed words. Reviewers and custodians can't add their own, which might describe a secret room.
- A designer knows of their own scenes and the practice ones, and gets 404 for the rest. Reviewers and custodians know of them all.

### The quota
- Every saved scene counts, even a returned or withdrawn one, until exactly 24 hours after its `submitted_at`, by the server's clock. Neither a restart nor a change of role resets the count.
- A refused submission doesn't count, and a 400 or a 403 comes before the quota's 429.
- A designer who is at the quota can still withdraw a scene, or repeat a saved submission with its `Idempotency-Key`.
- Lowering `DAILY_SCENES` removes no scene, so someone who is then over it waits until they're under.

### Accepting
- Two rooms are the same if the same cells are free, after any rotation or mirroring, leaving out wholly blocked rows and columns at the edges. The sort of furniture, the start, the goal, the robot's width and the kind make no difference.
- A room belongs to the collection that accepts it first. That collection may take more scenes with the same room, as for another task, unless the other has a look-alike of them.
- Every other refusal to accept a scene comes before `too_similar`.
- Accepting may take 5 minutes, so one that would take an idle server 30 seconds has room to share it with others. Listing similar scenes may take 30 seconds, like any request.
- A repeated acceptance gets its first reply, so it has no `withdrawn_by_designer` even if the scene has since been withdrawn. Nor does a `copy_of`, which only has a scene's `id` and `collection`.

### Lists and releases
- Scenes that an early build saved in one millisecond, without recording their order, are listed by id.
- A cursor that isn't from the same list, or that an early build gave, gets the first page. A collection and its releases share their cursors. No cursor tells a designer how many scenes others have submitted.
- A release with nothing new is allowed. Otherwise, one with no new practice scene would show that a scene had joined the test collection.

### Accounts
- Nobody can sign up under an email address, which is any name with an @ after its first character, since the service can't check whose it is. An older account with such a name can't be given a role, so its owner has to sign up again.
- Accounts can't be deleted.
- A person has one role at most, and a change of role applies at once. The admin can't hold one, but is trusted: they could give one to a second account of their own.
- Data from an earlier build may have several admins, until a start adds another. A replaced admin's password and tokens still work, as an ordinary person's.
- A new password follows sign-up's rules: it has 8 characters to 4,096 bytes, and is neither a common one nor the person's name. Two ways to encode the same accented letter make the same password, as they do at login.
- A start also refuses an `ADMIN_PASSWORD` that's all spaces, has a control character, or has under 8 characters as it was typed. The password isn't looked at if `ADMIN_NAME` is unset or is already an admin's.
- After several wrong old passwords, a person's next tries wait, or get 429.
- A read that began just before a change of password may still be answered, for a second or two. A write isn't saved.
