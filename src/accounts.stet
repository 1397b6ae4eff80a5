// Signing up, logging in, logging out and changing a password.
import error
import unicode
import server/account
import server/http { Anyone, NoLimit, Request, Response, SignedIn }
import server/members
import server/verbs { Verbs }
import ./join_code
import ./state { database }

pub fn add_routes(edit router: http.Router<Text>) {
  router.write("POST /logout", log_out)

  // These hash a password, so they get a longer time limit.
  router.with(members.slow, group => {
    group.write("POST /join", join)
    group.write("POST /login", log_in)
    group.write("POST /password", change_password)
  })
}

// server/members limits the rate of these two itself, but never sees a wrong join code.
fn join(_: Anyone<NoLimit>, request: Request) -> Response {
  // A malformed body gets its 400 here, and isn't blamed on the code.
  _ = members.login_in(request, "name")

  // This comes before the sign-up, whose 409 would tell a stranger that a name is taken.
  join_code.require_in(request)
  members.sign_up_by_name(request, database)
}

fn log_in(_: Anyone<NoLimit>, request: Request) -> Response {
  members.log_in_by_name(request, database)
}

fn log_out(caller: SignedIn<Text>, request: Request) -> Response {
  members.log_out(request, caller, database)
}

// This ends all of the caller's sessions, and the library adds a new one's token to the reply.
fn change_password(caller: SignedIn<Text>, request: Request) -> Response {
  old_password = account.password_in(request, "old_password")
  new_password = account.password_in(request, "new_password")
  if is_own_name(caller, request) {
    fail error.bad_request(
      "the password can't be the name that you sign in with",
      code: "bad_password",
    )
  }

  members.new_password(request, caller, old_password, new_password, database, (_, member) => {
    member.to_response()
  })
}

// Whether the new password is the caller's name. The library refuses that only at sign-up.
fn is_own_name(caller: SignedIn<Text>, request: Request) -> Bool {
  // This fails for a NUL, which a password may have but a name can't.
  typed = account.text_in(request, "new_password") catch error.Error { status: 400, .. } {
    return false
  }

  accounts = database.members()
  member = accounts.get(caller.id) else panic("an account is never removed")
  folded(typed) == folded(member.name)
}

// Leaves out what sign-up overlooks when it compares a password with a name.
fn folded(text: Str) -> Text {
  caseless = unicode.fold_simple(unicode.nfc(unicode.trim(text)))

  // `fold_simple` leaves these three as they are, but sign-up takes the German ß for "ss", and the
  // Turkish İ and ı for "i". A test in scenes/sessions.tests holds this to sign-up's answers.
  caseless.replace("ß", "ss").replace("İ", "i").replace("ı", "i")
}
