// Replies that go out only as fast as their caller reads, who may lose access in the meantime.
import error
import server/http
import server/marks
import ./state { database, State }

// Fails with a 404 if the caller may not have the reply.
pub type Check = pure fn(State) fails error.Error allowing marks.Rows

// Runs `send`, and cuts its reply off within a second or so of when `check` begins to fail.
pub fn while_allowed(
  edit out: http.Stream,
  check: Check,
  send: fn(edit http.Stream) fails error.Error,
) {
  out.abort_unless(1s, () => passes(check), send)
}

fn passes(check: Check) -> Bool {
  check(database.state()) catch error.Error { status: 404, .. } { return false }
  true
}
