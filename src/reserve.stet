// Writes that take access away. They draw on a full server's reserve, and an idempotency key that
// can't be remembered mustn't stop them.
import error
import server/http { Request, Response, SignedIn }
import server/rules
import server/saved_state { Tx }
import ./state { database, State }

pub type Change = saved_state.Edit<State, Response>

// This is `database.write`, for a change that always takes access away.
pub fn write(request: Request, caller: SignedIn<Text>, change: Change) -> Response {
  insist(attempt => attempt.write(request, caller, (state, tx) => {
    attempt.use_reserve_if(true, edit tx)
    change(edit state, edit tx)
  }))
}

// What's remembered for a repeat. A later attempt holds the refusal of the one before it.
pub type Attempt = as_sent | without_reply(error.Error) | without_key(error.Error)

// Calls `save` again, with less to remember, while the store refuses it for lack of room (507) or
// for its caller's number of keys (429). A key that's already remembered gets neither of those.
pub fn insist(save: fn(Attempt) -> Response fails error.Error) -> Response {
  var attempt = Attempt.as_sent
  loop {
    return save(attempt) catch refusal {
      if refusal.status is not 429 | 507 { fail refusal }
      attempt = match attempt {
        :as_sent => :without_reply(refusal)
        :without_reply(_) => :without_key(refusal)
        :without_key(_) => fail refusal
      }

      continue
    }
  }
}

// `change` has to call `use_reserve_if`.
pub fn Attempt.write(self, request: Request, caller: SignedIn<Text>, change: Change) -> Response {
  actor = rules.caller(caller)
  author = if self is :without_key(_) { actor.ignore_idempotency_key() } else { actor }
  database.write(request, author, (state, tx) => {
    if self is :without_reply(_) { tx.mark_response_secret() }
    change(edit state, edit tx)
  })
}

// A change that takes no access away is only saved as it was sent.
pub fn Attempt.use_reserve_if(self, takes_access_away: Bool, edit tx: Tx) {
  if takes_access_away {
    tx.allow_when_full()
  } else if self is :without_reply(refusal) | :without_key(refusal) {
    fail refusal
  }
}
