// Signing up, logging in and out, and changing a password. Accounts aren't deleted, since scenes
// record who handled them.
import error
import json
import unicode
import server/account
import server/http { Anyone, NoLimit, Request, Response, SignedIn }
import server/members
import server/verbs { Verbs }
import ./state { database }

pub fn add_routes(edit router: http.Router<Text>) {
  router.write("POST /logout", log_out)

  // These hash a password, so they get a longer time limit.
  router.with(members.slow, group => {
    group.write("POST /join", join)
    group.write("POST /login", log_in)
    group.write("POST /password", change_password)
  })
}

// server/members limits the rate of these two itself.
fn join(_: Anyone<NoLimit>, request: Request) -> Response {
  members.sign_up_and_log_in(request, members.login_in(request, "name"), database, (_, member) => {
    // An address isn't found by name until it's confirmed, and nothing here can confirm one.
    if member.unconfirmed {
      fail error.bad_request("Choose a name that isn't an email address.", code: "bad_name")
    }

    member.to_member().to_response()
  })
}

fn log_in(_: Anyone<NoLimit>, request: Request) -> Response {
  members.log_in_by_name(request, database)
}

fn log_out(caller: SignedIn<Text>, request: Request) -> Response {
  members.log_out(request, caller, database)
}

// This is the one rule for a password that the library applies only at sign-up.
pub fn is_own_name(password: Str, name: Str) -> Bool { caseless(password) == caseless(name) }

// `unicode.name_key` won't do, since sign-up also takes İ and ı for i.
fn caseless(text: Str) -> Text {
  var folded = ""
  for letter in unicode.trim(unicode.nfc(text)).chars {
    folded.push_char(unicode.lower_char(unicode.upper_char(letter)))
  }

  folded.replace("ß", "ss")
}

data PasswordTexts is http.Form { old_password: Text, new_password: Text }

// A Password can't be compared, so these are also read as text. `account.text_in` won't do, since
// it refuses a NUL, which a password may have.
fn PasswordTexts.read(
  form: http.Later<PasswordTexts>,
  body: http.Later<json.Doc>,
) -> PasswordTexts {
  fields = body.read() catch _ { return form.read() }
  PasswordTexts {
    old_password: fields.at("old_password").text(),
    new_password: fields.at("new_password").text(),
  }
}

// This ends all of the caller's tokens, and adds a new one to the response.
fn change_password(
  caller: SignedIn<Text>,
  request: Request,
  form: http.Later<PasswordTexts>,
  body: http.Later<json.Doc>,
) -> Response {
  current = account.password_in(request, "old_password")
  wanted = account.password_in(request, "new_password")
  PasswordTexts { old_password, new_password } = PasswordTexts.read(form, body)

  // The function only runs once the old password has been found right.
  members.new_password(request, caller, current, wanted, database, (_, member) => {
    if is_own_name(new_password, member.name) {
      fail error.bad_request("Choose a password that isn't your name.", code: "bad_password")
    }

    // The library hashes a password's NFC form.
    if unicode.nfc(new_password) == unicode.nfc(old_password) {
      fail error.bad_request("Choose a password that isn't your old one.", code: "bad_password")
    }

    member.to_response()
  })
}
