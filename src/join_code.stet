// The setting JOIN_CODE, which keeps strangers from signing up.
import error
import settings
import sha256
import system
import server/http { Request }

const min_code_bytes = 16

// Only the code's hash is kept, so nothing can log the code or send it back.
pub type Joining = open | by_code(hash: [u8; 32])

pub fn read_setting() -> Joining {
  // The settings module takes an empty variable as unset, which would leave the server open.
  code = system.raw_name_bytes(Env.get("JOIN_CODE") else return :open)
  if code.size < min_code_bytes {
    fail settings.invalid("JOIN_CODE", "must be at least {min_code_bytes} bytes")
  }

  :by_code(sha256.sha256(code))
}

pub fn Joining.check(self, request: Request) {
  :by_code(hash) = self else return

  // A header that's sent twice can't be read, and is as wrong as any other.
  sent = request.header_bytes("join-code") catch error.Error { status: 400, .. } { none }
  if not (sent is some(code) and sha256.constant_time_eq(sha256.sha256(code), hash)) {
    fail error.forbidden("Send the server's code in a Join-Code header.", code: "wrong_join_code")
  }
}
