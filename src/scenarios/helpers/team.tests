// The people in most scenarios, who take scenes to each stage.
import server/scenarios { Reply, TestClient, as_user }
import /src/inspection { Design }
import ./calls { accept, approve, change_password, hire, likenesses, log_in, submit }

pub data Team {
  admin: TestClient,
  designer: TestClient,
  reviewer: TestClient,
  custodian: TestClient,
}

pub fn Team.new() -> Team {
  admin = log_in("root")
  Team {
    admin,
    designer: hire(admin, "dee", "designer"),
    reviewer: hire(admin, "rae", "reviewer"),
    custodian: hire(admin, "cy", "custodian"),
  }
}

// Returns the new scene's path.
pub fn Team.submitted(self, wanted: Design) -> Text {
  "/scenes/{submit(@designer, wanted).text_at("id")}"
}

pub fn Team.approved(self, wanted: Design) -> Text {
  path = @submitted(wanted)
  expect approve(@reviewer, path).status() == 200
  path
}

pub fn Team.accepted(self, wanted: Design, collection: Str) -> Text {
  path = @approved(wanted)
  expect accept(@custodian, path, collection).text_at("collection") == collection
  path
}

pub fn Team.similar(self, path: Str) -> List<(Text, Int)> {
  likenesses(@custodian.get("{path}/similar"))
}

pub fn Team.publish(self) -> Reply { @custodian.post("/releases", "") }

// The searches below only try POST /password once they've seen a request for it. This changes the
// password and changes it back, so that the first request still works when they repeat it.
pub fn Team.after_password_request(self) -> Team {
  password = "{@reviewer.name} password"
  changed = change_password(@reviewer, password, "a new password")
  reply = change_password(as_user(@reviewer.name).with_login(changed), "a new password", password)
  Team { ..self, reviewer: as_user(@reviewer.name).with_login(reply) }
}
