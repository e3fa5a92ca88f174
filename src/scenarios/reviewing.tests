// Approving and rejecting scenes.
import json
import server/scenarios
import /src/main { with_server }
import /src/rooms { design, galley, walled }
import /src/scene { Flaw }
import ./helpers/calls { appoint, approve, reject }
import ./helpers/team { Team }

test "only a reviewer approves a scene, and only while it's in review" with scenarios {
  with_server(() => {
    team = Team()
    path = team.submitted(design(galley))
    for person in [team.designer, team.custodian] { expect approve(person, path).status() == 403 }
    expect approve(team.reviewer, path).text_at("status") == "approved"
    expect approve(team.reviewer, path).status() == 409
    expect approve(team.reviewer, team.submitted(design(walled))).status() == 409
    expect approve(team.reviewer, "/scenes/none").status() == 404
  })
}

test "a rejection has a fixed reason, with no layout and no words of the reviewer's"
    with scenarios {
  with_server(() => {
    team = Team()
    path = team.submitted(design(galley))
    for gossip in [`{"reason":"like the test galley"}`, `{"reason":"wrong_kind","note":".TT.."}`] {
      expect team.reviewer.post("{path}/reject", gossip).status() == 400
    }

    expect reject(team.reviewer, path).status() == 200
    shown = team.designer.get(path)
    expect shown.text_at("status") == "rejected" and shown.text_at("notice.reason") == "wrong_kind"
    expect not shown.contains("layout")
  })
}

test "a rejection's notice has the reason that the reviewer chose, and that reason's words"
    with scenarios {
  with_server(() => {
    team = Team()
    for flaw in Flaw.all {
      path = team.submitted(design(galley))
      _ = reject(team.reviewer, path, flaw)
      expect team.designer.get(path).json_at("notice")
        == json.object().put("reason", flaw.name).put("message", flaw.message).finish()
    }
  })
}

test "a designer who becomes a reviewer can't review their own scene" with scenarios {
  with_server(() => {
    team = Team()
    path = team.submitted(design(galley))
    _ = appoint(team.admin, "dee", "reviewer")
    expect approve(team.designer, path).text_at("error") == "own_work"
  })
}
