// Who may do what. Handlers get a matter's id from a Viewer, and don't test the caller themselves.
import error
import sha256
import server/http
import server/private_rows { Private, Reader }
import server/saved_state { Tx }
import ./state { Document, Role, State }

pub type Action = see | manage_team | collect | review | hand_over

table may(role: Role, action: Action) -> Bool {
  :lead       | _                      => true
  _           | :see                   => true
  :accountant | :collect or :hand_over => true
  :reviewer   | :review                => true
  _           | _                      => false
}

// A member of a matter's team, whose role allows what they've asked to do.
pub check Viewer { pub readonly matter: Text, reader: Reader }

pub fn viewer_for(state: State, caller: http.SignedIn<Text>, matter: Str) -> Viewer {
  admit(state, caller.id, matter, :see)
}

// Use this inside a change, so that it's for the same member as `State.rules` sees.
pub fn writer_for(state: State, tx: Tx, matter: Str, action: Action) -> Viewer {
  admit(state, tx.user_id, matter, action)
}

// A stranger gets 404, as if the matter didn't exist.
fn admit(state: State, member: Str, matter: Str, action: Action) -> Viewer {
  claim succeeds == (state.seats.row((matter, member)) is some(held) and may(held.role, action))
  claim if succeeds { result.matter == matter and result.reader.owner == matter }

  seat = error.found(state.seats.get((matter, member)))
  if not may(seat.role, action) {
    fail error.forbidden("Your role in this matter doesn't allow that.", code: "not_allowed")
  }

  Viewer { matter, reader: private_rows.read_as(matter) }
}

// `row` has to be one of the viewer's matter's.
pub fn Viewer.open(self, row: Private<Document>) -> Document {
  row.read(@reader) else panic("a document belongs to the matter in its key")
}

pub fn Viewer.find(self, state: State, id: Str) -> Document? {
  @open(try state.documents.get((@matter, id)))
}

// `id` has to come from a stored row.
pub fn Viewer.get(self, state: State, id: Str) -> Document {
  @find(state, id) else panic("the document exists")
}

pub fn Viewer.save(self, edit state: State, id: Str, take document: Document) {
  state.documents.put((@matter, id), Private(@matter, document))
}

// ## Recipients

// The handovers of one recipient, whose `name` this has.
pub check Inbox { pub readonly matter: Text, pub readonly recipient: Text, pub readonly name: Text }

pub fn hash_of(token: Str) -> [u8; 32] { sha256.sha256(token) }

// A link that was revoked gets the same 404 as one that never existed.
pub fn inbox_for(state: State, token: Str) -> Inbox {
  ((matter, id), recipient) = error.found(state.recipients.find(it => it.link, hash_of(token)))
  Inbox { matter, recipient: id, name: recipient.name }
}

// The team can see all that a recipient can.
pub fn Viewer.inbox(self, state: State, recipient: Str) -> Inbox {
  name = error.found(state.recipients.get((@matter, recipient))).name
  Inbox { matter: @matter, recipient, name }
}

// The key of one of the recipient's handovers.
pub fn Inbox.key(self, number: Int) -> (Text, Text, Int) { (@matter, @recipient, number) }
