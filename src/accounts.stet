// Joining, logging in and out, and changing your own password.
import error
import json { Json }
import unicode
import server/account { Password }
import server/http { Anyone, NoLimit, Request, Response, SignedIn }
import server/members
import server/verbs { Verbs }
import ./access
import ./state { database }

pub fn add_routes(edit router: http.Router<Text>) {
  router.write("POST /logout", log_out)

  // Hashing a password needs a longer time limit.
  router.with(members.slow, group => {
    group.write("POST /join", join)
    group.write("POST /login", log_in)
    group.write("POST /me/password", change_password)
  })
}

// server/members limits the rate of these two itself.
fn join(_: Anyone<NoLimit>, request: Request) -> Response {
  members.sign_up_by_name(request, database)
}

fn log_in(_: Anyone<NoLimit>, request: Request) -> Response {
  members.log_in(request, members.login_in(request, "name"), database, (_, member) => {
    // Every master is shown the same role, whatever their rank.
    members.Member { ..member, role: min(member.role, access.master_role) }.to_response()
  })
}

fn log_out(caller: SignedIn<Text>, request: Request) -> Response {
  members.log_out(request, caller, database)
}

// The new password is a Text because a `Password` can't be compared with a name.
data PasswordChange is Json { old_password: Password, new_password: Text }

// server/members slows wrong guesses, ends the caller's sessions and adds a new token to the reply.
fn change_password(caller: SignedIn<Text>, request: Request, change: PasswordChange) -> Response {
  claim members.set_role never called

  new = Password(change.new_password)
  members.new_password(request, caller, change.old_password, new, database, (_, member) => {
    check_is_not_name(change.new_password, member.name)
    http.json(200, `{}`)
  })
}

// server/members holds every new password to its other rules, but to this one only at joining.
pub fn check_is_not_name(password: Str, name: Str) {
  if loose_spelling(password) == loose_spelling(name) {
    fail error.bad_request("A password can't be its owner's name.", code: "bad_password")
  }
}

// Joining takes more spellings for the same than `unicode.name_key` does.
fn loose_spelling(text: Str) -> Text {
  folded = unicode.fold_simple(unicode.nfc(unicode.trim(text)))
  folded.replace("ß", "ss").replace("İ", "i").replace("ı", "i")
}
