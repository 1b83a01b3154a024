// Writes that take access away. They draw on a full server's reserve, and one that's refused is
// tried again with less to save, so that neither its size nor its idempotency key can stop it.
import error
import runtime
import server/http { Request, Response, SignedIn }
import server/marks
import server/rules
import server/saved_state { Tx }
import ./state { database, State }

// This is `database.write`, for a small change that always takes access away.
pub fn write(
  request: Request,
  caller: SignedIn<Text>,
  change: saved_state.Edit<State, Response>,
) -> Response {
  write_if(request, caller, (_, _) => true, (state, tx, _) => change(edit state, edit tx))
}

// Fails if the request is to be refused, and otherwise returns whether it takes access away.
pub type Check = pure fn(State, Tx) -> Bool fails error.Error allowing marks.InTx

// How much a change may add. Only a batch is ever given a limit.
pub type Room = unlimited | memory(bytes: Size) | one_row

pub type Change =
  pure fn(edit State, edit Tx, Room) -> Response fails error.Error allowing marks.InTx

// Runs `takes_access_away` and then `change`, in one transaction. A write that takes nothing away
// doesn't get the reserve, and is only saved as it was sent. A batch can do part of its work.
pub fn write_if(
  request: Request,
  caller: SignedIn<Text>,
  takes_access_away: Check,
  change: Change,
  is_batch: Bool = false,
) -> Response {
  var attempt = Attempt {}
  loop {
    room = attempt.room(is_batch)
    return database.write(request, attempt.author(caller), (state, tx) => {
      // The library has no other way to remember a key without its reply, which may be much larger.
      if attempt.remembers == :key { tx.mark_response_secret() }
      if takes_access_away(state, tx) {
        tx.allow_when_full()
      } else if attempt.follows is some(earlier_refusal) {
        fail earlier_refusal
      }

      change(edit state, edit tx, room)
    }) catch refusal {
      attempt = attempt.after(refusal, is_batch) else fail refusal
      continue
    }
  }
}

// ## Attempts

// What's saved for a repeat of the request.
type Remembered = key_and_reply | key | nothing

// `follows` is what the attempt before this one was refused with.
data Attempt {
  remembers: Remembered = :key_and_reply,
  is_one_row: Bool = false,
  follows: error.Error? = none,
}

// What to try next, if the store refused this for lack of room (507) or for its caller's number of
// keys (429). A key that's already remembered gets neither. A batch is given up before the key is.
fn Attempt.after(self, refusal: error.Error, is_batch: Bool) -> Attempt? {
  if refusal.status is not 429 | 507 { return none }
  if refusal.status == 507 and is_batch and not @is_one_row {
    return Attempt { remembers: @remembers, is_one_row: true, follows: refusal }
  }

  match @remembers {
    :key_and_reply => Attempt { remembers: :key, follows: refusal }
    :key => Attempt { remembers: :nothing, follows: refusal }
    :nothing => none
  }
}

fn Attempt.author(self, caller: SignedIn<Text>) -> rules.Actor<Text> {
  actor = rules.caller(caller)
  if @remembers == :nothing { actor.ignore_idempotency_key() } else { actor }
}

fn Attempt.room(self, is_batch: Bool) -> Room {
  if @is_one_row { :one_row } else if is_batch { room_for_batch() } else { :unlimited }
}

// Once three quarters of the memory is in use, a request that holds about 1/80 of it is stopped.
// No `catch` runs then, so a batch has to be small enough to reach the store and be refused.
fn room_for_batch() -> Room {
  limit = runtime.read(:memory_limit) else return :unlimited
  used = runtime.read(:memory) else return :unlimited
  :memory(max(limit / 4 * 3 - used, limit / 128))
}
