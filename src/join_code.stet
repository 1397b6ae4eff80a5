// The code that it takes to sign up, if the operator has set one.
import error
import settings
import sha256
import server/account
import server/http { Request }

const min_bytes = 16

// With no secret, anyone may sign up.
pub type JoinCode { secret: settings.Secret? }

pub fn from_settings() -> JoinCode {
  claim if succeeds and result.secret is none { Env.get("JOIN_CODE") returned none }

  // `settings` counts an empty variable as unset, which here would let everyone in.
  text = Env.get("JOIN_CODE") else return JoinCode { secret: none }
  if text.exact_bytes().size < min_bytes {
    fail settings.invalid("JOIN_CODE", "must be at least {min_bytes} bytes")
  }

  JoinCode { secret: settings.Secret.of(text) }
}

fn JoinCode.admits(self, sent: Text?) -> Bool {
  claim result == match @secret {
    none => true
    some(secret) => sent is some(text) and text[..] == secret.expose()
  }

  secret = @secret else return true
  sent is some(text) and sha256.constant_time_eq(text, secret.expose())
}

// Fails unless this request may make an account.
pub fn require_in(request: Request) {
  claim if succeeds { JoinCode.admits returned true }

  // One that isn't text, or has a NUL, is just another wrong code.
  sent = account.text_if_sent(request, "join_code") catch error.Error { status: 400, .. } { none }
  if not settings.Given<JoinCode>.get().admits(sent) {
    fail error.forbidden("the join code is missing or wrong", code: "wrong_join_code")
  }
}
