# Notes

## Open questions about the spec
- **Who chooses between practice and test?** The custodian does, after the review. If designers chose, they and the reviewers would know which rooms are secret.
- **Should a copy of a secret room be refused as it's submitted?** It isn't, since that refusal would tell its designer that the layout in their hands is a secret one. It's reviewed like any other scene. The custodian is shown the match, and can only put the scene in the test collection or decline it, with the notice that every declined scene gets.
- **May designers learn that their room became a test room?** The service doesn't tell them: the scene stays `approved`. Its designer and its reviewers have seen the room, though, and may guess when it never turns up in practice.
- **Is a room with one chair moved still the same room?** Not here. Only exact copies are matched, so a near copy can land on the other side unless the custodian notices it.
- **Can an accepted scene be withdrawn,** say after a leak? Not yet. Every decision is final.
- **Which kinds of room should a release have?** The spec names none, so there's a fixed list of eight, and a kind is missing from a collection that has no scene of it.

## Rules that must always hold
1. A room and its rotated or mirrored copy never land on opposite sides of the practice and test divide.
2. A scene whose goal the robot can't reach is returned, unless that was declared deliberate. A goal that it can reach is never called unreachable.
3. Only a custodian is shown a secret room. No rejection notice reveals a layout.
4. A scene is accepted only after a reviewer has approved it and a custodian has placed it, and its designer, reviewer and custodian are three different people.
5. Releases are numbered 1, 2, 3 and so on. Each has every scene accepted before it, never changes, and reports exactly the kinds of room that it lacks.
