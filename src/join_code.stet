// The code that the club gives to those who may join.
import settings { Secret }
import sha256

const min_chars = 12

// It's none if the club hasn't set one.
pub type JoinCode { secret: Secret? }

pub fn from_settings() -> JoinCode {
  // To `settings`, an empty variable isn't set, and that would let anyone join.
  if not Env.names().has("JOIN_CODE") { return JoinCode { secret: none } }

  secret = settings.secret("JOIN_CODE")
  if secret is some(code) and code.expose().char_count() >= min_chars { return JoinCode { secret } }
  fail settings.invalid("JOIN_CODE", "must have at least {min_chars} characters")
}

pub fn JoinCode.admits(self, sent: Text?) -> Bool {
  claim result
    == if @secret is some(code) { sent is some(text) and text == Text(code.expose()) } else { true }

  code = @secret else return true
  sent is some(text) and sha256.constant_time_eq(text, code.expose())
}
