// Who may do what. Handlers get a matter's id from a Viewer, and don't test the caller themselves.
import error
import sha256
import server/attachments
import server/http
import server/private_rows { Private, Reader }
import server/saved_state { Tx }
import ./delivery { Line }
import ./register
import ./state {
  Document, document_in, Documents, has_withheld_copy, issued_prefix, Place, Redaction, Role, State,
  usable_copy, Withholding,
}

pub type Action = see | correct_matter | manage_team | collect | review | hand_over

table may(role: Role, action: Action) -> Bool {
  :lead       | _                      => true
  _           | :see                   => true
  :accountant | :collect or :hand_over => true
  :reviewer   | :review                => true
  _           | _                      => false
}

// A member of a matter's team, whose role allows what they've asked to do.
pub check Viewer { pub readonly matter: Text, reader: Reader } where reader.owner == matter

pub fn viewer_for(state: State, caller: http.SignedIn<Text>, matter: Str) -> Viewer {
  admit(state, caller.id, matter, :see)
}

// Use this inside a change, so that it's for the same member as `State.rules` sees.
pub fn writer_for(state: State, tx: Tx, matter: Str, action: Action) -> Viewer {
  admit(state, tx.user_id, matter, action)
}

// A stranger gets 404, as if the matter didn't exist.
fn admit(state: State, member: Str, matter: Str, action: Action) -> Viewer {
  claim succeeds == (state.seats.row((matter, member)) is some(held) and may(held.role, action))
  claim if succeeds { result.matter == matter and result.reader.owner == matter }

  seat = error.found(state.seats.get((matter, member)))
  if not may(seat.role, action) {
    fail error.forbidden("Your role in this matter doesn't allow that.", code: "not_allowed")
  }

  Viewer { matter, reader: private_rows.read_as(matter) }
}

// `row` has to be one of the viewer's matter's.
pub fn Viewer.open(self, row: Private<Document>) -> Document {
  row.read(@reader) else panic("a document belongs to the matter in its key")
}

pub fn Viewer.find(self, state: State, id: Str) -> Document? {
  claim identical(result, document_in(state.documents, @matter, id))

  @open(try state.documents.get((@matter, id)))
}

// `id` has to come from a stored row.
pub fn Viewer.get(self, state: State, id: Str) -> Document {
  @find(state, id) else panic("the document exists")
}

pub fn Viewer.add(self, edit state: State, id: Str, take document: Document) {
  state.documents.insert((@matter, id), Private(@matter, document))
}

pub fn Viewer.set_mark(self, edit state: State, id: Str, withholding: Withholding?) {
  @replace(edit state.documents, id, @get(state, id).with_mark(withholding))
}

// The document has to be waiting for a set.
pub fn Viewer.set_place(self, edit state: State, id: Str, place: Place) {
  document = @get(state, id)
  if document.place is not none { panic("a document only goes in one set") }
  @replace(edit state.documents, id, Document { ..document, place })
}

fn Viewer.replace(self, edit documents: Documents, id: Str, take document: Document) {
  claim identical(document_in(documents, @matter, id), some(old document))
  claim every matter: Text {
    every other: Text {
      if matter != @matter or other != id {
        identical(document_in(documents, matter, other), document_in(old documents, matter, other))
      }
    }
  }

  documents.put((@matter, id), Private(@matter, document))
}

// ## Redacted copies

pub fn Viewer.redaction_of(self, state: State, original: Document) -> Redaction? {
  read_redaction(state, @reader, original)
}

pub fn Viewer.usable_redaction(self, state: State, original: Document) -> Redaction? {
  read_usable_redaction(state, @reader, original)
}

pub fn Viewer.put_redaction(
  self,
  edit state: State,
  original: Document,
  take redaction: Redaction,
) {
  state.redactions.put((@matter, original.file.sha256), Private(@matter, redaction))
}

pub fn Viewer.withdraw_redaction(self, edit state: State, original: Document) {
  state.redactions.remove((@matter, original.file.sha256))
}

fn read_redaction(state: State, reader: Reader, original: Document) -> Redaction? {
  row = try state.redactions.get((reader.owner, original.file.sha256))
  row.read(reader) else panic("a redacted copy belongs to the matter in its key")
}

fn read_usable_redaction(state: State, reader: Reader, original: Document) -> Redaction? {
  claim identical(result, usable_copy(state.documents, state.redactions, reader.owner, original))

  redaction = try read_redaction(state, reader, original)
  if first_withholding(state, reader, redaction.file.sha256) is none { redaction } else { none }
}

// ## Recipients

// The handovers of one recipient, whose `name` this has.
pub check Inbox {
  pub readonly matter: Text,
  pub readonly recipient: Text,
  pub readonly name: Text,
  reader: Reader,
} where reader.owner == matter

pub fn hash_of(token: Str) -> [u8; 32] { sha256.sha256(token) }

pub spec fn has_link(state: State, matter: Text, recipient: Text, token: Str) -> Bool {
  state.recipients.row((matter, recipient))?.link is some(link)
    and link.hash == hash_of(token)
    and state.seats.row((matter, link.made_by)) is not none
}

// A link that has ended gets the same 404 as one that never existed.
pub fn inbox_for(state: State, token: Str) -> Inbox {
  claim if succeeds { has_link(state, result.matter, result.recipient, token) }
  claim if fails {
    every key: (Text, Text) { not has_link(state, key.0, key.1, token) }
  }

  ((matter, id), recipient) = error.found(state.recipients.find(it => it.link, hash_of(token)))
  if not state.has_working_link(matter, recipient) { fail error.not_found() }
  Inbox { matter, recipient: id, name: recipient.name, reader: private_rows.read_as(matter) }
}

// The team can see all that a recipient can.
pub fn Viewer.inbox(self, state: State, recipient: Str) -> Inbox {
  name = error.found(state.recipients.get((@matter, recipient))).name
  Inbox { matter: @matter, recipient, name, reader: @reader }
}

// The key of one of the recipient's handovers.
pub fn Inbox.key(self, number: Int) -> (Text, Text, Int) { (@matter, @recipient, number) }

// What a recipient may know of one item in a handover.
pub data Disclosure {
  prefix: Text,
  first_page: Int,
  pages: Int,
  parent_page: Int?,
  set: Int,
  contents: Contents,
}

// The last three hold the reason.
pub type Contents = file(Document) | redacted(Redaction, Text) | withheld(Text) | recalled(Text)

// Returns none if the recipient is offered a placeholder.
pub fn Contents.offered_file(self) -> attachments.File? {
  match self {
    :file(document) => document.file
    :redacted(redaction, _) => redaction.file
    :withheld(_) | :recalled(_) => none
  }
}

// This is a recipient's only way to a document. `line` has to be from one of their handovers. The
// marks and the redacted copy are looked at again, since they may have changed after it was issued.
pub fn Inbox.disclose(self, state: State, line: Line) -> Disclosure {
  claim is_disclosure_of(state, @matter, line, result)
  claim if result.contents is :file(released) {
    line.reason is none and state.first_withheld_copy(@matter, released.file.sha256) is none
  }

  // While its own document is withheld, an item has no reason but the one in that mark.
  claim if result.contents is :redacted(_, shown) | :withheld(shown) | :recalled(shown)
      and state.register.items.row((@matter, line.first_page)) is some(listed)
      and document_in(state.documents, @matter, listed.document)?.withholding is some(mark) {
    shown == mark.reason
  }

  item = state.register.items.get((@matter, line.first_page)) else panic("a line is for an item")
  document = read_document(state, @reader, item.document)
  set = document.place?.set else panic("an item's document is in a set")
  contents: Contents = if line.reason is some(issued) {
    // A document that was released before former reasons were stored has none.
    reason = document.latest_reason() else issued
    if line.redacted is none {
      :withheld(reason)
    } else if read_usable_redaction(state, @reader, document) is some(redaction)
        and line.redacted == redaction.file.sha256 {
      :redacted(redaction, reason)
    } else {
      :recalled(reason)
    }
  } else if first_withholding(state, @reader, document.file.sha256) is some(first) {
    :recalled(document.withholding?.reason else first.reason)
  } else {
    :file(document)
  }

  Disclosure {
    prefix: state.prefix_at(@matter, line.first_page),
    first_page: line.first_page,
    pages: item.pages,
    parent_page: item.parent_page,
    set,
    contents,
  }
}

// The item is as the register has it. It's the file exactly when the line is, and no copy is
// withheld now. It's redacted exactly when the line has the bytes of its own document's usable
// copy. An issued reason is only shown if the document has none of its own.
pub spec fn is_disclosure_of(state: State, matter: Text, line: Line, shown: Disclosure) -> Bool {
  item = state.register.items.row((matter, line.first_page)) else return false
  document = document_in(state.documents, matter, item.document) else return false
  is_recalled = has_withheld_copy(state.documents, matter, document.file.sha256)
  usable = usable_copy(state.documents, state.redactions, matter, document)
  is_current = usable is some(current) and line.redacted == current.file.sha256
  latest_reason = document.withholding?.reason else document.former_reason else line.reason
  shown.first_page == line.first_page
    and issued_prefix(state, matter, line.first_page) == shown.prefix
    and shown.pages == item.pages
    and shown.parent_page == item.parent_page
    and document.place?.set == shown.set
    and match shown.contents {
      :file(released) => line.reason is none and not is_recalled and identical(released, document)
      :redacted(redaction, reason) => line.reason is not none
        and is_current
        and identical(some(redaction), usable)
        and latest_reason == reason
      :withheld(reason) =>
        line.reason is not none and line.redacted is none and latest_reason == reason
      :recalled(_) if line.reason is none => is_recalled
      :recalled(reason) => line.redacted is not none and not is_current and latest_reason == reason
    }
}

// Where a released item and its duplicates were found, leaving out those in later sets.
pub fn Inbox.sources(self, state: State, first_page: Int, through_set: Int) -> List<Text> {
  var sources = Set<Text>()
  for (_, id) in state.documents.all_with_key(it => it.page, (@matter, first_page)).keys() {
    document = read_document(state, @reader, id)
    if document.place is some(place) and place.set <= through_set { sources.add(document.source) }
  }

  sources.keys()
}

// The mark on the first withheld document that has these bytes.
fn first_withholding(state: State, reader: Reader, sha256: Str) -> Withholding? {
  id = try state.first_withheld_copy(reader.owner, sha256)
  read_document(state, reader, id).withholding else panic("that copy is withheld")
}

fn read_document(state: State, reader: Reader, id: Str) -> Document {
  claim identical(some(result), document_in(state.documents, reader.owner, id))

  row = state.documents.get((reader.owner, id)) else panic("the document exists")
  row.read(reader) else panic("a document belongs to the matter in its key")
}
