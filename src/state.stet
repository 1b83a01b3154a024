// The stored data, and the rules that every change to it has to follow.
part family_rules, invariants, mark_rules, redaction_rules, team_rules

import json { Json }
import server/attachments
import server/private_rows { Private }
import server/saved_state { Tx }
import server/store
import ./delivery { Line }
import ./register { PageCount, Prefix, Register }

pub type Name = Text where not it.is_blank() and it.size <= 255, "must be 1 to 255 bytes"

// The winding up of one company. `lead` is the member who opened it, with `first_prefix`. It has a
// `corrected_prefix` while new pages are to have another.
pub data Matter {
  company: Name,
  first_prefix: Prefix,
  corrected_prefix: Prefix? = none,
  lead: Text,
}

pub Matter is store.Row { first_prefix as "prefix" }

// This is for the next set. Pages that have been issued keep theirs, which is `State.prefix_at`.
pub fn Matter.current_prefix(self) -> Prefix { @corrected_prefix else @first_prefix }

pub data MatterIndexes { lead: store.Index<Text> }

pub MatterIndexes is store.Indexes<Text, Matter> {
  fn add_keys(edit self, _id: Text, matter: Matter) { @lead.add(matter.lead) }
}

pub fn Matter.corrected_to(take self, take company: Name, take prefix: Prefix) -> Matter {
  corrected_prefix = if prefix == @first_prefix { none } else { some(prefix) }
  Matter { ..self, company, corrected_prefix }
}

pub type Role = lead | accountant | reviewer

// A member's place on a matter's team.
pub data Seat { name: Text, role: Role }

pub data SeatIndexes { member: store.Index<Text> }

pub SeatIndexes is store.Indexes<(Text, Text), Seat> {
  fn add_keys(edit self, key: (Text, Text), _seat: Seat) { @member.add(key.1) }
}

// Where a file was found, such as an employee's name and folder.
pub type Source = Text where not it.is_blank() and it.size <= 1_000, "must be 1 to 1000 bytes"

// Why a document is withheld. Recipients read this on its placeholder.
pub type Reason = Text where not it.is_blank() and it.size <= 500, "must be 1 to 500 bytes"

// A reviewer's decision to withhold a document. `by` is their id.
pub data Withholding { reason: Reason, by: Text, at: Moment }
pub Withholding is Json

// Where a document went when its set was closed. A duplicate has its original's first page.
pub data Place { set: Int, first_page: Int, is_duplicate: Bool }

pub const max_attachments_per_letter = 1_000

pub type AttachmentCount = Int where 0 <= it <= max_attachments_per_letter

// One collected file. If it's an attachment, `parent` is its letter's id, and if it's a letter, its
// upload may have stated how many attachments it has. It's releasable unless it has a
// `withholding`, whose reason becomes its `former_reason` when it's released.
pub data Document {
  name: Name,
  source: Source,
  pages: PageCount,
  parent: Text?,
  stated_attachments: AttachmentCount? = none,
  file: attachments.File,
  withholding: Withholding? = none,
  former_reason: Reason? = none,
  place: Place? = none,
}

pub fn Document.latest_reason(self) -> Reason? { @withholding?.reason else @former_reason }

// A reason is only kept in one place, since a mark has to fit in a full server's reserve.
pub fn Document.with_mark(take self, withholding: Withholding?) -> Document {
  former_reason = if withholding is none { @latest_reason() } else { none }
  Document { ..self, withholding, former_reason }
}

fn Document.unmarked(self) -> Document {
  Document { ..self, withholding: none, former_reason: none }
}

// Each key is a matter's id, or begins with one.
pub data DocumentIndexes {
  bytes: store.Index<(Text, Text)>,
  parent: store.Index<(Text, Text)>,
  withheld: store.Index<Text>,
  withheld_bytes: store.Index<(Text, Text)>,
  waiting: store.Index<Text>,
  waiting_letters: store.Index<Text>,
  set: store.Index<(Text, Int)>,
  page: store.Index<(Text, Int)>,
}

pub DocumentIndexes is store.Indexes<(Text, Text), Private<Document>> {
  fn add_keys(edit self, key: (Text, Text), row: Private<Document>) {
    matter = key.0
    document = row.read_for_index(@bytes)
    @bytes.add((matter, document.file.sha256))
    if document.parent is some(parent) { @parent.add((matter, parent)) }
    if document.withholding is not none {
      @withheld.add(matter)
      @withheld_bytes.add((matter, document.file.sha256))
    }

    if document.place is some(place) {
      @set.add((matter, place.set))
      @page.add((matter, place.first_page))
    } else {
      @waiting.add(matter)
      if document.parent is none { @waiting_letters.add(matter) }
    }
  }
}

pub type Documents = store.Table<(Text, Text), Private<Document>, store.InMemory, DocumentIndexes>

// A redacted copy, which serves all of a matter's documents that have its original's bytes.
pub data Redaction { name: Name, file: attachments.File }

pub type Redactions = store.Table<(Text, Text), Private<Redaction>>

// `originals` and `duplicates` count documents.
pub data DisclosureSet {
  first_page: Int,
  pages: Int,
  originals: Int,
  duplicates: Int,
  closed_by: Text,
  closed_at: Moment,
}

// A recipient's secret link. `made_by` is a member's id.
pub data Link { hash: [u8; 32], made_by: Text }

pub data Recipient { name: Name, link: Link? }
pub data RecipientIndexes { link: store.Index<[u8; 32]> }

pub RecipientIndexes is store.Indexes<(Text, Text), Recipient> {
  fn add_keys(edit self, _key: (Text, Text), recipient: Recipient) {
    if recipient.link is some(link) { @link.add_unique(link.hash) }
  }
}

// `through_set` is the matter's latest set when the handover was issued.
pub data Handover {
  through_set: Int,
  files: Int,
  redacted: Int = 0,
  placeholders: Int,
  issued_by: Text,
  issued_at: Moment,
}

// A handover's lines, in the order of their pages. They're kept apart since there may be many.
pub data Manifest { lines: List<Line> }

pub type Manifests = store.Table<(Text, Text, Int), Manifest>

pub fn Manifest.line_at(self, first_page: Int) -> Line? {
  claim if result is some(found) { @lines.has(found) and found.first_page == first_page }
  claim if result is none and lists_each_page_once(@lines) {
    every line in @lines { line.first_page != first_page }
  }

  line = try @lines.get(@lines.partition_point(it => it.first_page < first_page))
  if line.first_page == first_page { line } else { none }
}

// Every key begins with a matter's id.
pub type State {
  pub matters: store.Table<Text, Matter, store.InMemory, MatterIndexes> = store.Table(),
  pub seats: store.Table<(Text, Text), Seat, store.InMemory, SeatIndexes> = store.Table(),
  pub documents: store.Table<(Text, Text), Private<Document>, store.InMemory, DocumentIndexes> =
    store.Table(),
  pub sets: store.Table<(Text, Int), DisclosureSet> = store.Table(),
  pub register: Register = Register(),

  // The id of the letter of each family that has pages of its own, by its fingerprint's key.
  pub originals: store.Table<(Text, [u8; 32]), Text> = store.Table(),

  // These are by the hash of the original.
  pub redactions: store.Table<(Text, Text), Private<Redaction>> = store.Table(),

  pub recipients: store.Table<(Text, Text), Recipient, store.InMemory, RecipientIndexes> =
    store.Table(),

  // These are by matter, recipient and the handover's number.
  pub handovers: store.Table<(Text, Text, Int), Handover> = store.Table(),
  pub manifests: store.Table<(Text, Text, Int), Manifest> = store.Table(),
}

pub State is store.Tables

pub const database = saved_state.Database<State>.new()

// `id` has to come from a stored row. A matter is never removed.
pub fn State.matter(self, id: Str) -> Matter { @matters.get(id) else panic("the matter exists") }

// The prefix that an item's pages were issued with. `first_page` has to be an item's.
pub fn State.prefix_at(self, matter: Str, first_page: Int) -> Prefix {
  claim issued_prefix(self, matter, first_page) == result

  item = @register.items.get((matter, first_page)) else panic("an item begins at that page")
  item.corrected_prefix else @matter(matter).first_prefix
}

pub data References { first: Text, last: Text }

// The pages have to be an item's or a set's, so that they have one prefix.
pub fn State.references(self, matter: Str, first_page: Int, pages: Int) -> References {
  prefix = @prefix_at(matter, first_page)
  References {
    first: register.reference(prefix, first_page),
    last: register.reference(prefix, first_page + pages - 1),
  }
}

pub fn State.attachment_count(self, matter: Str, letter: Str) -> Int {
  @documents.count_by(it => it.parent, (matter, letter))
}

// Returns none if the document's upload didn't state a number.
pub fn State.attachments_due(self, matter: Str, id: Str, document: Document) -> Int? {
  (try document.stated_attachments) - @attachment_count(matter, id)
}

// The ids of the matter's documents that have these bytes.
pub fn State.copies_of(self, matter: Str, sha256: Str) -> List<Text> {
  @documents.all_with_key(it => it.bytes, (matter, sha256)).keys().map(key => key.1)
}

pub fn State.has_bytes(self, matter: Str, sha256: Str) -> Bool {
  @documents.count_by(it => it.bytes, (matter, sha256)) > 0
}

pub fn State.first_withheld_copy(self, matter: Str, sha256: Str) -> Text? {
  claim if result is none { not has_withheld_copy(@documents, matter, sha256) }
  claim if result is some(id) and document_in(@documents, matter, id) is some(found) {
    found.file.sha256 == sha256 and found.withholding is not none
  }

  keys = @documents.all_with_key(it => it.withheld_bytes, (matter, sha256)).limit(1).keys()
  (try keys.first()).1
}

// Whoever made a link has seen it, so it ends when they leave the team, though it's still stored.
pub fn State.has_working_link(self, matter: Str, recipient: Recipient) -> Bool {
  recipient.link is some(link) and @seats.has((matter, link.made_by))
}

// The ids of the matter's recipients whose stored link this member made.
pub fn State.recipients_linked_by(self, matter: Str, member: Str) -> List<Text> {
  var ids = List<Text>()
  for row in @recipients.all().under(matter) {
    if row.value().link?.made_by == member { ids.push(row.key().1) }
  }

  ids
}

fn State.next_set(self, matter: Str) -> Int { @sets.count_under(matter) + 1 }

fn State.is_reviewer(self, matter: Str, member: Str) -> Bool {
  @seats.get((matter, member))?.role is some(:reviewer | :lead)
}

fn State.is_sender(self, matter: Str, member: Str) -> Bool {
  @seats.get((matter, member))?.role is some(:accountant | :lead)
}

pub State is saved_state.Stored {
  keeps_members = true
  keeps_files = true

  fn rules(before: State, after: State, edit tx: Tx) {
    // A new table won't compile until it's listed here.
    State {
      matters,
      seats: _,
      documents,
      sets,
      register,
      originals,
      redactions: _,
      recipients,
      handovers,
      manifests,
    } = after

    keep_team_rules(before, after, edit tx)
    keep_mark_rules(before, after, edit tx)
    keep_redaction_rules(before, after, edit tx)

    families_are_whole = documents.all_changes(before.documents, ((matter, id), _, row) => {
      stored = row else return after.attachment_count(matter, id) == 0
      parent = stored.read(private_rows.read_as(matter))?.parent else return true
      documents.has((matter, parent))
    })

    tx.guard_rule("an attachment has its letter", families_are_whole)

    issued_rows_are_fixed = register.items.all_old_rows(before.register.items, _ => false)
      and sets.all_old_rows(before.sets, _ => false)
      and originals.all_old_rows(before.originals, _ => false)
      and handovers.all_old_rows(before.handovers, _ => false)
      and manifests.all_old_rows(before.manifests, _ => false)

    kept_issued_rows_are_fixed =
      tx.keeps_rule("what has been issued never changes", issued_rows_are_fixed)
    proved require kept_issued_rows_are_fixed

    sets_hold_new_pages = sets.all_changes(before.sets, ((matter, number), _, new_set) => {
      set = new_set else return true
      pages_before = before.register.pages_issued(matter)
      number == before.next_set(matter)
        and set.first_page == pages_before + 1
        and set.pages == register.pages_issued(matter) - pages_before
    })

    new_pages_have_a_set = register.totals.all_changes(before.register.totals, (matter, _, _) => {
      number = before.next_set(matter)
      sets.has((matter, number)) and not before.sets.has((matter, number))
    })

    kept_sets_match_register = tx.keeps_rule(
      "pages are only issued with the next set, whose range is just those pages",
      sets_hold_new_pages and new_pages_have_a_set,
    )
    proved require kept_sets_match_register

    prefixes_are_current = register.items.all_changes(
      before.register.items,
      ((matter, _), _, item) => {
        item?.corrected_prefix == matters.get(matter)?.corrected_prefix
      },
    )

    kept_prefixes_are_current =
      tx.keeps_rule("pages are issued with their matter's current prefix", prefixes_are_current)
    proved require kept_prefixes_are_current

    only_marks_change = documents.all_changes(before.documents, ((matter, _), old_row, new_row) => {
      reader = private_rows.read_as(matter)
      was = old_row?.read(reader) else return true
      was.place is none or (new_row?.read(reader) is some(now) and now.unmarked() == was.unmarked())
    })

    kept_only_marks_change =
      tx.keeps_rule("in a set, only a document's mark can change", only_marks_change)
    proved require kept_only_marks_change

    places_are_true = documents.all_changes(before.documents, ((matter, _), _, row) => {
      reader = private_rows.read_as(matter)
      document = row?.read(reader) else return true
      place = document.place else return true
      item = register.items.get((matter, place.first_page)) else return false
      original = documents.get((matter, item.document))?.read(reader) else return false
      letter = documents.get((matter, document.parent else ""))?.read(reader)
      original.file.sha256 == document.file.sha256
        and item.pages == document.pages
        and item.parent_page == letter?.place?.first_page
    })

    tx.guard_rule("a document's pages hold its bytes, under its letter", places_are_true)

    joins_new_set = documents.all_changes(before.documents, ((matter, _), old_row, new_row) => {
      reader = private_rows.read_as(matter)
      place = new_row?.read(reader)?.place else return true
      old_row?.read(reader)?.place is not none
        or (sets.has((matter, place.set)) and not before.sets.has((matter, place.set)))
    })

    tx.guard_rule("a document can only go in the set that's being closed", joins_new_set)

    families_move_together = documents.all_changes(
      before.documents,
      ((matter, id), old_row, new_row) => {
        reader = private_rows.read_as(matter)
        document = new_row?.read(reader) else return true
        old_row?.read(reader)?.place is not none
          or moves_with_family(before, after, matter, id, document)
      },
    )

    tx.guard_rule(
      "a family is one letter and its attachments, which go in a set together",
      families_move_together,
    )

    // The rules above keep a family from changing once it's in a set.
    families_are_as_stated = documents.all_changes(
      before.documents,
      ((matter, id), old_row, new_row) => {
        reader = private_rows.read_as(matter)
        document = new_row?.read(reader) else return true
        stated = document.stated_attachments
        if old_row?.read(reader) is some(was) and was.stated_attachments != stated { return false }
        document.place is none or stated is none or stated == after.attachment_count(matter, id)
      },
    )

    tx.guard_rule(
      "a letter is only numbered with as many attachments as were stated",
      families_are_as_stated,
    )

    duplicates_are_whole = documents.all_changes(
      before.documents,
      ((matter, id), old_row, new_row) => {
        reader = private_rows.read_as(matter)
        document = new_row?.read(reader) else return true
        place = document.place else return true
        is_new_duplicate = place.is_duplicate and old_row?.read(reader)?.place is none
        not is_new_duplicate
          or document.parent is not none
          or after.matches_original(matter, id, place.first_page)
      },
    )

    tx.guard_rule("only a whole family is a duplicate", duplicates_are_whole)

    senders_only = recipients.all_changes(
      before.recipients,
      ((matter, _), _, _) => after.is_sender(matter, tx.user_id),
    )
      and manifests.all_changes(
        before.manifests,
        ((matter, _, _), _, _) => after.is_sender(matter, tx.user_id),
      )

    kept_senders_only =
      tx.keeps_rule("only an accountant or the lead can deal with recipients", senders_only)
    proved require kept_senders_only

    // So one change can't issue two to a recipient, neither of which would know of the other.
    handovers_are_in_turn = manifests.all_changes(before.manifests, (key, _, _) => {
      key.2 == before.handovers.count_under((key.0, key.1)) + 1 and handovers.has(key)
    })
      and handovers.all_changes(before.handovers, (key, _, _) => {
        manifests.has(key) and not before.manifests.has(key)
      })

    kept_handovers_are_in_turn = tx.keeps_rule(
      "a handover is the recipient's next, and is saved with its lines",
      handovers_are_in_turn,
    )
    proved require kept_handovers_are_in_turn

    // These are proved and never run. Tests skip the proofs, since they break the rules on purpose,
    // and package.stet keeps a route from doing so.
    if not tx.skips_proof {
      proved require prefixes_last(before, after)
      proved require if before.register.is_sound() { register.is_sound() }
      proved require if before.items_match_documents() { after.items_match_documents() }
      proved require if before.items_match_documents() { new_handovers_are_right(before, after) }
    }
  }
}

// Whether `rule` holds of each document that the change added, edited or removed. It's given the
// ids of the matter and the document, and then the document as it was and as it is now.
inline fn all_document_changes(
  before: State,
  after: State,
  rule: fn(Str, Str, read Document?, read Document?) -> Bool,
) -> Bool {
  after.documents.all_changes(before.documents, ((matter, id), old_row, new_row) => {
    reader = private_rows.read_as(matter)
    rule(matter, id, old_row?.read(reader), new_row?.read(reader))
  })
}
