// The input of a write that takes no body. The library would ignore one, and what's done without it
// may be impossible to take back.
import json { Json }
import server/http { Input, Request }

// Reading this refuses any body but an empty one or an empty JSON object.
pub type NoBody {}

data NoFields is Json {}

pub NoBody is Input {
  source = :body
  fn read(request: Request, _name: Str) -> NoBody {
    sent = request.any_sent()
    if not sent.body().is_empty() { _ = sent.read<NoFields>() }
    NoBody {}
  }
}
