// Adding and replacing an admin as the server starts, and the passwords that a start refuses.
import server/scenarios { TestClient, as_user, checkpoint, kill, run_command, start, start_command }
import /src/main { with_server, with_stopped_server }
import /src/rooms { design, galley }
import ./helpers/calls {
  appoint, change_password, dismiss, hire, log_in, sign_up, submit, try_log_in, try_sign_up,
}
import ./helpers/team { Team }

// The statuses that this person gets for listing people, giving sam a role and taking it away.
fn try_admin_routes(person: TestClient) -> List<Int> {
  replies = [person.get("/people"), appoint(person, "sam", "custodian"), dismiss(person, "sam")]
  replies.map(it => it.status())
}

fn with_two_admins(scenario: fn()) {
  with_stopped_server([], () => {
    for name in ["root", "ada"] {
      variables = "ADMIN_NAME={name} ADMIN_PASSWORD='{name} password'"
      expect run_command(variables, program: "earlier").exit_code == 0
    }

    start([])
    scenario()
  })
}

test "a new admin replaces the first for good, and the roles that were given stay" with scenarios {
  with_server(() => {
    (team, _) = (Team(), sign_up("sam"))
    for name in ["root2", "root"] {
      start(["ADMIN_NAME={name}", "ADMIN_PASSWORD={name} password"])
      for replaced in [team.admin, log_in("root")] {
        expect try_admin_routes(replaced) == [403, 403, 403]
        expect replaced.get("/scenes").text_at("error") == "no_role"
      }

      expect try_admin_routes(log_in("root2")) == [200, 200, 204]
      expect team.custodian.get("/collections/test").status() == 200
    }

    expect appoint(log_in("root2"), "root", "designer").status() == 200
    expect submit(team.admin, design(galley)).status() == 201
    expect try_admin_routes(team.admin) == [403, 403, 403]
  })
}

test "one admin can't give another a role" with scenarios {
  with_two_admins(() => {
    expect appoint(log_in("ada"), "root", "custodian").text_at("error") == "is_admin"
  })
}

type AdminName = root | ada | bo | cam | dee
data Start { name: AdminName?, has_fit_password: Bool }
type Starts = List<Start> where it.size <= 6

// After each start, the admins are those in the old data until one is added, and then just the
// last.
fn expect_admins_after(starts: [Start]) {
  with_two_admins(() => {
    _ = sign_up("sam")
    var people: List<TestClient> = [
      log_in("root"),
      log_in("ada"),
      hire(log_in("root"), "dee", "designer"),
    ]
    var admins: List<Text> = ["root", "ada"]
    for next in starts {
      name = next.name?.name else ""
      password = if next.has_fit_password { "{name} password" } else { "short" }
      start(["ADMIN_NAME={name}", "ADMIN_PASSWORD={password}"])
      if name != "" and next.has_fit_password and people.all(it => it.name != name) {
        people.push(log_in(name))
        admins = [name]
      }

      for person in people {
        expect try_admin_routes(person)
          == if admins.has(person.name) { [200, 200, 204] } else { [403, 403, 403] }
        expect person.get("/scenes").status() == if person.name == "dee" { 200 } else { 403 }
      }
    }
  })
}

test "a start that adds an admin replaces all the others" (starts: Starts) with scenarios {
  set_time_limit(5m)
  expect_admins_after(starts)
}

test "only a start under a new name changes anyone's power" with scenarios {
  names: List<AdminName?> = [:dee, none, :root, :bo, :dee, none, :ada, :cam, :bo]
  expect_admins_after(names.map(name => Start { name, has_fit_password: true }))
}

test "whatever fails as an admin is replaced, there's just one afterward" with scenarios {
  set_time_limit(5m)
  with_server(() => {
    root = log_in("root")
    simulate(() => start(["ADMIN_NAME=ada", "ADMIN_PASSWORD=ada password"]))
    login = try_log_in("ada", "ada password")
    is_added = login.status() == 200
    expect root.get("/people").status() == if is_added { 403 } else { 200 }
    if is_added {
      expect as_user("ada").with_login(login).get("/people").status() == 200
    }
  })
}

test "a start adds no admin whose password is their name" with scenarios {
  with_server(() => {
    root = log_in("root")
    for password in ["administrator2", "ADMINISTRATOR2"] {
      since = checkpoint()
      start(["ADMIN_NAME=administrator2", "ADMIN_PASSWORD={password}"])
      expect root.get("/people").status() == 200
      expect try_log_in("administrator2", password).status() == 401
      expect since.was_logged("ADMIN_PASSWORD")
    }

    start(["ADMIN_NAME=administrator2", "ADMIN_PASSWORD=another long password"])
    login = try_log_in("administrator2", "another long password")
    expect as_user("administrator2").with_login(login).get("/people").status() == 200
    expect root.get("/people").status() == 403
  })
}

test "with no admin, a password that sign-up refuses is named, and stops the server"
    with scenarios {
  (password, has_people) = (each("administrator2", "short", "password"), each(false, true))
  with_stopped_server([], () => {
    if has_people {
      start([])
      _ = sign_up("sam")
      kill()
    }

    server = start_command("ADMIN_NAME=administrator2 ADMIN_PASSWORD={password}")
    expect server.wait_for_exit(10s) == 2 and server.stderr().contains("ADMIN_PASSWORD")
  })
}

test "an admin whom an earlier build added with their name as the password stays one"
    with scenarios {
  variables: List<Text> = ["ADMIN_NAME=administrator2", "ADMIN_PASSWORD=administrator2"]
  with_stopped_server([], () => {
    expect run_command(variables.join(" "), program: "earlier").exit_code == 0
    start(variables)
    login = try_log_in("administrator2", "administrator2")
    expect as_user("administrator2").with_login(login).get("/people").status() == 200
  })
}

// Ways to write a letter, which sign-up may or may not take for the same.
const spellings: List<List<Text>> = [
  ["k", "K", "\u{212a}"],
  ["i", "I", "ı", "İ", "I\u{307}", "i\u{307}"],
  ["ss", "SS", "ß", "ẞ", "ſs"],
  ["\u{e9}", "\u{c9}", "e\u{301}", "e"],
  ["σ", "ς", "Σ"],
  ["fi", "FI", "\u{fb01}"],
]

// Sign-up is the judge, so this knows none of its rules. The name mustn't be in use.
fn expect_same_verdicts(name: Str, password: Str) {
  with_server(() => {
    root = log_in("root")
    start(["ADMIN_NAME={name}", "ADMIN_PASSWORD={password}"])
    is_added = root.get("/people").status() == 403

    // A bad password is refused before a name that's taken.
    is_fit = try_sign_up(name, password).status() != 400

    // A start also counts the characters as they were typed, before they're normalized.
    expect is_added == (is_fit and password.char_count() >= 8)

    person = if is_fit {
      change_password(
        as_user(name).with_login(try_log_in(name, password)),
        password,
        "a first password",
      )
    } else {
      try_sign_up(name, "a first password")
    }

    changed = change_password(as_user(name).with_login(person), "a first password", password)
    expect changed.status() == if is_fit { 200 } else { 400 }
  })
}

test "a start and a change of password refuse just the spellings of a name that sign-up does"
    with scenarios {
  set_time_limit(5m)
  letter = spellings[each(0..spellings.size)]
  (ours, theirs) = (letter[each(0..letter.size)], letter[each(0..letter.size)])
  expect_same_verdicts("the-admin-{ours}", "the-admin-{theirs}")
}

test "a start and a change of password refuse just the lengths and words that sign-up does"
    with scenarios {
  set_time_limit(5m)
  var words: List<Text> = ["administrator2", "administrator21", "password", "MON\u{212a}EY123"]

  // Normalizing leaves the first of these alone, shortens the second and lengthens the third.
  for letter in ["x", "e\u{301}", "\u{958}"] {
    for count in [4, 7, 8, 1_365, 4_096] { words.push(letter.repeat(count)) }
  }

  (padding, word) = (each("", " ", "\u{3000}"), words[each(0..words.size)])
  expect_same_verdicts("administrator2", "{padding}{word}")
}
