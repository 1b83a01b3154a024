// Disclosure sets. Closing one collapses the waiting families that are duplicates, and gives the
// others their page references.
import error
import json { Json }
import server/http { Created, Reply, Request, Response, SignedIn }
import server/verbs { Verbs }
import ./access { Viewer }
import ./documents
import ./families
import ./no_body { NoBody }
import ./paging { Wanted }
import ./register { Item }
import ./state { database, DisclosureSet, Document, Place, State }

// This keeps a change short, since other writers wait for it. The rest go in the next set.
const max_documents_per_set = 5_000

pub fn add_routes(edit router: http.Router<Text>) {
  router.write("POST /matters/:matter/sets", close)
  router.read("GET /matters/:matter/sets", list)
  router.read("GET /matters/:matter/sets/:number/documents", list_documents)
}

// ## Numbering

data FamilyDocument { id: Text, document: Document }

// The attachments are in the order that they were uploaded.
data Family { letter: FamilyDocument, attachments: List<FamilyDocument> }

fn family_of(state: State, viewer: Viewer, letter_id: Str) -> Family {
  rows = state.documents.all_with_key(it => it.parent, (viewer.matter, letter_id))
  Family {
    letter: FamilyDocument { id: letter_id, document: viewer.get(state, letter_id) },
    attachments: rows.to_list()
      .map((((_, id), row)) => { FamilyDocument { id, document: viewer.open(row) } }),
  }
}

fn Family.size(self) -> Int { 1 + @attachments.size }

fn Family.key(self) -> [u8; 32] {
  hashes: List<Text> = @attachments.map(it => it.document.file.sha256)
  families.fingerprint(@letter.document.file.sha256, hashes).key()
}

// Two families that match have the same bytes at each position of this list.
fn Family.in_order_of_bytes(self) -> List<FamilyDocument> {
  [@letter] + @attachments.sorted_by(it => it.document.file.sha256[..])
}

// The ids of the oldest `limit` waiting letters that have no attachments due.
fn ready_letters(state: State, viewer: Viewer, limit: Int) -> List<Text> {
  var ready = List<Text>()
  for row in state.documents.all_with_key(it => it.waiting_letters, viewer.matter) {
    if ready.size == limit { break }
    (_, id) = row.key()
    due = state.attachments_due(viewer.matter, id, viewer.open(row.value()))
    if due is none or due == 0 { ready.push(id) }
  }

  ready
}

// Puts complete families in a new set, oldest first, until the next would take it over `limit`.
fn close_set(
  edit state: State,
  viewer: Viewer,
  number: Int,
  limit: Int,
  closed_by: Str,
  now: Moment,
) -> DisclosureSet {
  claim if (old state).items_match_documents() { state.items_match_documents() }

  pages_before = state.register.pages_issued(viewer.matter)
  var originals = 0, duplicates = 0
  for letter_id in ready_letters(state, viewer, limit) {
    family = family_of(state, viewer, letter_id)
    if originals + duplicates + family.size() > limit { break }

    key = (viewer.matter, family.key())
    if state.originals.get(key) is some(original_id) {
      collapse(edit state, viewer, number, family, family_of(state, viewer, original_id))
      duplicates += family.size()
    } else {
      state.originals.insert(key, letter_id)
      letter_page = give_pages(edit state, viewer, number, family.letter, none)
      for attachment in family.attachments {
        _ = give_pages(edit state, viewer, number, attachment, letter_page)
      }

      originals += family.size()
    }
  }

  pages = state.register.pages_issued(viewer.matter) - pages_before
  set = DisclosureSet {
    first_page: pages_before + 1,
    pages,
    originals,
    duplicates,
    closed_by,
    closed_at: now,
  }

  state.sets.insert((viewer.matter, number), set)
  set
}

fn give_pages(
  edit state: State,
  viewer: Viewer,
  set: Int,
  original: FamilyDocument,
  parent_page: Int?,
) -> Int {
  claim if (old state).items_match_documents() { state.items_match_documents() }

  corrected_prefix = state.matter(viewer.matter).corrected_prefix
  pages = original.document.pages
  item = Item { document: original.id, pages, parent_page, corrected_prefix }
  first_page = state.register.issue(viewer.matter, item)
  viewer.set_place(edit state, original.id, Place { set, first_page, is_duplicate: false })
  first_page
}

// Each of the duplicate's documents takes the references of its twin in the original.
fn collapse(edit state: State, viewer: Viewer, set: Int, duplicate: Family, original: Family) {
  claim if (old state).items_match_documents() { state.items_match_documents() }

  twins = original.in_order_of_bytes()
  for at, collapsed in duplicate.in_order_of_bytes() {
    first_page = twins[at].document.place?.first_page else panic("an original has its pages")
    viewer.set_place(edit state, collapsed.id, Place { set, first_page, is_duplicate: true })
  }
}

// ## Routes

// A set of nothing but duplicates has no pages, and so no references.
data SetView {
  number: Int,
  first_reference: Text?,
  last_reference: Text?,
  pages: Int,
  originals: Int,
  duplicates: Int,
  closed_by: Text,
  closed_at: Moment,
}

SetView is Json { writes_null = true }

fn view(state: State, viewer: Viewer, number: Int, set: DisclosureSet) -> SetView {
  DisclosureSet { first_page, pages, originals, duplicates, closed_by, closed_at } = set
  references = if pages > 0 {
    some(state.references(viewer.matter, first_page, pages))
  } else {
    none
  }

  SetView {
    number,
    first_reference: references?.first,
    last_reference: references?.last,
    pages,
    originals,
    duplicates,
    closed_by,
    closed_at,
  }
}

// `reviewed_through` is the id of the last document that the reviewer has seen.
pub data Closing { reviewed_through: Text? }
pub Closing is http.Query { null_is_none = false }

fn close(
  caller: SignedIn<Text>,
  request: Request,
  matter: Str,
  closing: Closing,
  _: NoBody,
) -> Response {
  database.write(request, caller, (state, tx) => {
    viewer = access.writer_for(state, tx, matter, :review)
    waiting = state.documents.all_with_key(it => it.waiting, viewer.matter)
    [(_, newest)] = waiting.reversed().limit(1).keys()
      else fail error.conflict("No documents are waiting for a set.", code: "nothing_waiting")

    if closing.reviewed_through is some(seen) and seen != newest {
      fail error.conflict("That isn't the newest waiting document.", code: "not_all_reviewed")
    }

    if ready_letters(state, viewer, 1).is_empty() {
      fail error.conflict("Every waiting family has attachments due.", code: "families_incomplete")
    }

    number = state.sets.count_under(viewer.matter) + 1
    set = close_set(edit state, viewer, number, max_documents_per_set, tx.user_id, tx.now)
    Created(view(state, viewer, number, set)).respond()
  })
}

fn list(caller: SignedIn<Text>, request: Request, matter: Str, wanted: Wanted) -> Response {
  database.read(request, state => {
    viewer = access.viewer_for(state, caller, matter)
    rows = state.sets.all().under(viewer.matter)
    paging.respond(
      rows.page(wanted.from, wanted.limit, ((_, number), set) => view(state, viewer, number, set))
    )
  })
}

fn list_documents(
  caller: SignedIn<Text>,
  request: Request,
  matter: Str,
  number: Int,
  wanted: Wanted,
) -> Response {
  documents.list(caller, request, matter, :in_set(number), wanted)
}
