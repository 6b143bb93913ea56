// Signing up, logging in and out, and changing a password.
import error
import json { Json }
import unicode
import server/account { Password }
import server/http { Anyone, NoLimit, Request, Response, SignedIn }
import server/members
import server/saved_state { Tx }
import server/verbs { Verbs }
import ./history { Signature }
import ./state { database }

pub fn add_routes(edit router: http.Router<Text>) {
  router.write("POST /logout", log_out)

  // These hash a password, so they get a longer time limit.
  router.with(members.slow, group => {
    group.write("POST /join", join)
    group.write("POST /login", log_in)
    group.write("POST /password", change_password)
  })
}

// server/members limits these two itself.
fn join(_: Anyone<NoLimit>, request: Request) -> Response {
  members.sign_up_by_name(request, database)
}

fn log_in(_: Anyone<NoLimit>, request: Request) -> Response {
  members.log_in_by_name(request, database)
}

fn log_out(caller: SignedIn<Text>, request: Request) -> Response {
  members.log_out(request, caller, database)
}

data PasswordChange is Json { old_password: Password, new_password: Password }

// server/members ends all of the caller's sessions, and adds a new `token` to the reply.
fn change_password(
  caller: SignedIn<Text>,
  request: Request,
  body: http.Later<json.Doc>,
  change: PasswordChange,
) -> Response {
  // A wrong password gets its 403 whatever the new one is.
  members.confirm_password(request, caller, change.old_password, database)

  sent = body.read()  // since a Password can't be compared
  name = database.members().get(caller.id)?.name else panic("whoever is signed in is a member")
  if is_already_known(sent.at("new_password").text(), name, sent.at("old_password").text()) {
    fail error.bad_request(
      "the new password can't be your name, or the old one",
      code: "bad_password",
    )
  }

  members.new_password(
    request,
    caller,
    change.old_password,
    change.new_password,
    database,
    (_, member) => member.to_response(),
  )
}

// `members.new_password` would take either, though joining refuses the name.
fn is_already_known(password: Str, name: Str, old_password: Str) -> Bool {
  as_name(password) == as_name(name) or unicode.nfc(password) == unicode.nfc(old_password)
}

// Joining ignores case more widely than `unicode.name_key` does, and takes "İ" and "ı" for "i".
fn as_name(text: Str) -> Text {
  unicode.lower_simple(unicode.upper(unicode.nfc(unicode.trim(text))))
}

// The name of the member who's making this change.
pub fn name_of_user(tx: Tx) -> Text {
  tx.members.get(tx.user_id)?.name else panic("whoever is signed in is a member")
}

pub fn signature(tx: Tx) -> Signature { Signature { by: name_of_user(tx), at: tx.now } }
