// The stored data, and the rules that every change to it has to follow.
part family_rules, handover_rules, invariants, mark_rules, redaction_rules, set_rules, team_rules

import json { Json }
import server/attachments
import server/private_rows { Private }
import server/saved_state { Tx }
import server/store
import ./delivery { Line }
import ./register { PageCount, Prefix, Register }

pub type Name = Text where not it.is_blank() and it.size <= 255, "must be 1 to 255 bytes"

// The winding up of one company. `lead` is the member who opened it, with `first_prefix`. It has a
// `corrected_prefix` while new pages are to have another.
pub data Matter {
  company: Name,
  first_prefix: Prefix,
  corrected_prefix: Prefix? = none,
  lead: Text,
}

pub Matter is store.Row { first_prefix as "prefix" }

// This is for the next set. Pages that have been issued keep theirs, which is `State.prefix_at`.
pub fn Matter.current_prefix(self) -> Prefix { @corrected_prefix else @first_prefix }

pub data MatterIndexes { lead: store.Index<Text> }

pub MatterIndexes is store.Indexes<Text, Matter> {
  fn add_keys(edit self, _id: Text, matter: Matter) { @lead.add(matter.lead) }
}

pub fn Matter.corrected_to(take self, take company: Name, take prefix: Prefix) -> Matter {
  corrected_prefix = if prefix == @first_prefix { none } else { some(prefix) }
  Matter { ..self, company, corrected_prefix }
}

pub type Role = lead | accountant | reviewer

// A member's place on a matter's team.
pub data Seat { name: Text, role: Role }

pub data SeatIndexes { member: store.Index<Text> }

pub SeatIndexes is store.Indexes<(Text, Text), Seat> {
  fn add_keys(edit self, key: (Text, Text), _seat: Seat) { @member.add(key.1) }
}

// Where a file was found, such as an employee's name and folder.
pub type Source = Text where not it.is_blank() and it.size <= 1_000, "must be 1 to 1000 bytes"

// Why a document is withheld. Recipients read this on its placeholder.
pub type Reason = Text where not it.is_blank() and it.size <= 500, "must be 1 to 500 bytes"

// A reviewer's decision to withhold a document. `by` is their id.
pub data Withholding { reason: Reason, by: Text, at: Moment }
pub Withholding is Json

// Where a document went when its set was closed. A duplicate has its original's first page.
pub data Place { set: Int, first_page: Int, is_duplicate: Bool }

pub const max_attachments_per_letter = 1_000

pub type AttachmentCount = Int where 0 <= it <= max_attachments_per_letter

// One collected file. If it's an attachment, `parent` is its letter's id, and if it's a letter, its
// upload may have stated how many attachments it has. It's releasable unless it has a
// `withholding`, whose reason becomes its `former_reason` when it's released.
pub data Document {
  name: Name,
  source: Source,
  pages: PageCount,
  parent: Text?,
  stated_attachments: AttachmentCount? = none,
  file: attachments.File,
  withholding: Withholding? = none,
  former_reason: Reason? = none,
  place: Place? = none,
}

pub fn Document.latest_reason(self) -> Reason? { @withholding?.reason else @former_reason }

// A reason is only kept in one place, since a mark has to fit in a full server's reserve.
pub fn Document.with_mark(take self, withholding: Withholding?) -> Document {
  former_reason = if withholding is none { @latest_reason() } else { none }
  Document { ..self, withholding, former_reason }
}

// Each key is a matter's id, or begins with one.
pub data DocumentIndexes {
  bytes: store.Index<(Text, Text)>,
  parent: store.Index<(Text, Text)>,
  withheld: store.Index<Text>,
  withheld_bytes: store.Index<(Text, Text)>,
  waiting: store.Index<Text>,
  waiting_letters: store.Index<Text>,
  set: store.Index<(Text, Int)>,
  page: store.Index<(Text, Int)>,
}

pub DocumentIndexes is store.Indexes<(Text, Text), Private<Document>> {
  fn add_keys(edit self, key: (Text, Text), row: Private<Document>) {
    matter = key.0
    document = row.read_for_index(@bytes)
    @bytes.add((matter, document.file.sha256))
    if document.parent is some(parent) { @parent.add((matter, parent)) }
    if document.withholding is not none {
      @withheld.add(matter)
      @withheld_bytes.add((matter, document.file.sha256))
    }

    if document.place is some(place) {
      @set.add((matter, place.set))
      @page.add((matter, place.first_page))
    } else {
      @waiting.add(matter)
      if document.parent is none { @waiting_letters.add(matter) }
    }
  }
}

pub type Documents = store.Table<(Text, Text), Private<Document>, store.InMemory, DocumentIndexes>

// A redacted copy, which serves all of a matter's documents that have its original's bytes.
pub data Redaction { name: Name, file: attachments.File }

pub type Redactions = store.Table<(Text, Text), Private<Redaction>>

// `originals` and `duplicates` count documents.
pub data DisclosureSet {
  first_page: Int,
  pages: Int,
  originals: Int,
  duplicates: Int,
  closed_by: Text,
  closed_at: Moment,
}

// A recipient's secret link. `made_by` is a member's id.
pub data Link { hash: [u8; 32], made_by: Text }

pub data Recipient { name: Name, link: Link? }
pub data RecipientIndexes { link: store.Index<[u8; 32]> }

pub RecipientIndexes is store.Indexes<(Text, Text), Recipient> {
  fn add_keys(edit self, _key: (Text, Text), recipient: Recipient) {
    if recipient.link is some(link) { @link.add_unique(link.hash) }
  }
}

// `through_set` is the matter's latest set when the handover was issued.
pub data Handover {
  through_set: Int,
  files: Int,
  redacted: Int = 0,
  placeholders: Int,
  issued_by: Text,
  issued_at: Moment,
}

// A handover's lines, in the order of their pages. They're kept apart since there may be many.
pub data Manifest { lines: List<Line> }

pub type Manifests = store.Table<(Text, Text, Int), Manifest>

pub fn Manifest.line_at(self, first_page: Int) -> Line? {
  claim if result is some(found) { @lines.has(found) and found.first_page == first_page }
  claim if result is none and lists_each_page_once(@lines) {
    every line in @lines { line.first_page != first_page }
  }

  line = try @lines.get(@lines.partition_point(it => it.first_page < first_page))
  if line.first_page == first_page { line } else { none }
}

// Every key begins with a matter's id.
pub type State {
  pub matters: store.Table<Text, Matter, store.InMemory, MatterIndexes> = store.Table(),
  pub seats: store.Table<(Text, Text), Seat, store.InMemory, SeatIndexes> = store.Table(),
  pub documents: store.Table<(Text, Text), Private<Document>, store.InMemory, DocumentIndexes> =
    store.Table(),
  pub sets: store.Table<(Text, Int), DisclosureSet> = store.Table(),
  pub register: Register = Register(),

  // The id of the letter of each family that has pages of its own, by its fingerprint's key.
  pub originals: store.Table<(Text, [u8; 32]), Text> = store.Table(),

  // These are by the hash of the original.
  pub redactions: store.Table<(Text, Text), Private<Redaction>> = store.Table(),

  pub recipients: store.Table<(Text, Text), Recipient, store.InMemory, RecipientIndexes> =
    store.Table(),

  // These are by matter, recipient and the handover's number.
  pub handovers: store.Table<(Text, Text, Int), Handover> = store.Table(),
  pub manifests: store.Table<(Text, Text, Int), Manifest> = store.Table(),
}

pub State is store.Tables

pub const database = saved_state.Database<State>.new()

// `id` has to come from a stored row. A matter is never removed.
pub fn State.matter(self, id: Str) -> Matter { @matters.get(id) else panic("the matter exists") }

// The prefix that an item's pages were issued with. `first_page` has to be an item's.
pub fn State.prefix_at(self, matter: Str, first_page: Int) -> Prefix {
  claim issued_prefix(self, matter, first_page) == result

  item = @register.items.get((matter, first_page)) else panic("an item begins at that page")
  item.corrected_prefix else @matter(matter).first_prefix
}

pub data References { first: Text, last: Text }

// The pages have to be an item's or a set's, so that they have one prefix.
pub fn State.references(self, matter: Str, first_page: Int, pages: Int) -> References {
  prefix = @prefix_at(matter, first_page)
  References {
    first: register.reference(prefix, first_page),
    last: register.reference(prefix, first_page + pages - 1),
  }
}

pub fn State.attachment_count(self, matter: Str, letter: Str) -> Int {
  @documents.count_by(it => it.parent, (matter, letter))
}

// Returns none if the document's upload didn't state a number.
pub fn State.attachments_due(self, matter: Str, id: Str, document: Document) -> Int? {
  (try document.stated_attachments) - @attachment_count(matter, id)
}

// The ids of the matter's documents that have these bytes. In a name, a *copy* is always such a
// document, and a redacted copy is a *redaction*.
pub fn State.copies_of(self, matter: Str, sha256: Str) -> List<Text> {
  @documents.all_with_key(it => it.bytes, (matter, sha256)).keys().map(key => key.1)
}

pub fn State.has_bytes(self, matter: Str, sha256: Str) -> Bool {
  @documents.count_by(it => it.bytes, (matter, sha256)) > 0
}

pub fn State.first_withheld_copy(self, matter: Str, sha256: Str) -> Text? {
  claim if result is none { not has_withheld_copy(@documents, matter, sha256) }
  claim if result is some(id) and document_in(@documents, matter, id) is some(found) {
    found.file.sha256 == sha256 and found.withholding is not none
  }

  keys = @documents.all_with_key(it => it.withheld_bytes, (matter, sha256)).limit(1).keys()
  (try keys.first()).1
}

// Whoever made a link has seen it, so it ends when they leave the team, though it's still stored.
pub fn State.has_working_link(self, matter: Str, recipient: Recipient) -> Bool {
  recipient.link is some(link) and @seats.has((matter, link.made_by))
}

// The ids of the matter's recipients whose stored link this member made.
pub fn State.recipients_linked_by(self, matter: Str, member: Str) -> List<Text> {
  var ids = List<Text>()
  for row in @recipients.all().under(matter) {
    if row.value().link?.made_by == member { ids.push(row.key().1) }
  }

  ids
}

// ## Rules
// Each subject's file begins with a list of its rules, which says which of them are proved. Tests
// break the rules on purpose, and so skip the proofs. package.stet keeps a route from doing so.

pub State is saved_state.Stored {
  keeps_members = true
  keeps_files = true

  fn rules(before: State, after: State, edit tx: Tx) {
    // A new table won't compile until it's listed here, as a reminder to give it rules.
    State {
      matters: _,
      seats: _,
      documents: _,
      sets: _,
      register: _,
      originals: _,
      redactions: _,
      recipients: _,
      handovers: _,
      manifests: _,
    } = after

    keep_team_rules(before, after, edit tx)
    keep_mark_rules(before, after, edit tx)
    keep_redaction_rules(before, after, edit tx)
    keep_set_rules(before, after, edit tx)
    keep_family_rules(before, after, edit tx)
    keep_handover_rules(before, after, edit tx)

    // Proved for every route, and never run. It ties sets to documents, and handovers rely on it.
    // Stet only proves the rules above route by route if this function has such a line of its own.
    if not tx.skips_proof {
      proved require if before.items_match_documents() { after.items_match_documents() }
    }
  }
}

// Whether `rule` holds of each document that the change added, edited or removed. It's given the
// ids of the matter and the document, and then the document as it was and as it is now.
inline fn all_document_changes(
  before: State,
  after: State,
  rule: fn(Str, Str, read Document?, read Document?) -> Bool,
) -> Bool {
  after.documents.all_changes(before.documents, ((matter, id), old_row, new_row) => {
    reader = private_rows.read_as(matter)
    rule(matter, id, old_row?.read(reader), new_row?.read(reader))
  })
}

fn State.is_reviewer(self, matter: Str, member: Str) -> Bool {
  @seats.get((matter, member))?.role is some(:reviewer | :lead)
}

fn State.is_sender(self, matter: Str, member: Str) -> Bool {
  @seats.get((matter, member))?.role is some(:accountant | :lead)
}
