// Who may do what. Handlers get a matter's id from a Viewer, and don't test the caller themselves.
part disclosure, document_rows

import error
import sha256
import server/attachments
import server/http
import server/private_rows { Private, Reader }
import server/saved_state { Tx }
import ./delivery { Line }
import ./register
import ./state {
  Document, document_in, Documents, has_withheld_copy, issued_prefix, Place, Redaction, Role, State,
  usable_redaction, Withholding,
}

// ## The team

pub type Action = see | correct_matter | manage_team | collect | review | hand_over

table may(role: Role, action: Action) -> Bool {
  :lead       | _                      => true
  _           | :see                   => true
  :accountant | :collect or :hand_over => true
  :reviewer   | :review                => true
  _           | _                      => false
}

// A member of a matter's team, whose role allows what they've asked to do.
pub check Viewer { pub readonly matter: Text, reader: Reader } where reader.owner == matter

pub fn viewer_for(state: State, caller: http.SignedIn<Text>, matter: Str) -> Viewer {
  admit(state, caller.id, matter, :see)
}

// Use this inside a change, so that it's for the same member as `State.rules` sees.
pub fn writer_for(state: State, tx: Tx, matter: Str, action: Action) -> Viewer {
  admit(state, tx.user_id, matter, action)
}

// A stranger gets 404, as if the matter didn't exist.
fn admit(state: State, member: Str, matter: Str, action: Action) -> Viewer {
  claim succeeds == (state.seats.row((matter, member)) is some(held) and may(held.role, action))
  claim if succeeds { result.matter == matter and result.reader.owner == matter }

  seat = error.found(state.seats.get((matter, member)))
  if not may(seat.role, action) {
    fail error.forbidden("Your role in this matter doesn't allow that.", code: "not_allowed")
  }

  Viewer { matter, reader: private_rows.read_as(matter) }
}

// ## Recipients

// The handovers of one recipient, whose `name` this has.
pub check Inbox {
  pub readonly matter: Text,
  pub readonly recipient: Text,
  pub readonly name: Text,
  reader: Reader,
} where reader.owner == matter

pub fn hash_of(token: Str) -> [u8; 32] { sha256.sha256(token) }

pub spec fn has_link(state: State, matter: Text, recipient: Text, token: Str) -> Bool {
  state.recipients.row((matter, recipient))?.link is some(link)
    and link.hash == hash_of(token)
    and state.seats.row((matter, link.made_by)) is not none
}

// A link that has ended gets the same 404 as one that never existed.
pub fn inbox_for(state: State, token: Str) -> Inbox {
  claim if succeeds { has_link(state, result.matter, result.recipient, token) }
  claim if fails {
    every key: (Text, Text) { not has_link(state, key.0, key.1, token) }
  }

  ((matter, id), recipient) = error.found(state.recipients.find(it => it.link, hash_of(token)))
  if not state.has_working_link(matter, recipient) { fail error.not_found() }
  Inbox { matter, recipient: id, name: recipient.name, reader: private_rows.read_as(matter) }
}

// The team can see all that a recipient can.
pub fn Viewer.inbox(self, state: State, recipient: Str) -> Inbox {
  name = error.found(state.recipients.get((@matter, recipient))).name
  Inbox { matter: @matter, recipient, name, reader: @reader }
}

// The key of one of the recipient's handovers.
pub fn Inbox.key(self, number: Int) -> (Text, Text, Int) { (@matter, @recipient, number) }
