// The routes for marking documents as withheld or releasable.
import error
import json { Json }
import server/http { Request, Response, SignedIn }
import server/saved_state { Tx }
import server/verbs { Verbs }
import ./access { Viewer }
import ./documents
import ./paging { Wanted }
import ./reserve { Room }
import ./state { database, differ_only_by_mark, Document, Reason, State, Withholding }

// This keeps a change short, since other writers wait for it.
const max_copies_per_request = 5_000

// About three times what marking a copy was measured to take, with the longest texts.
const memory_per_copy = 16 << 10

pub fn add_routes(edit router: http.Router<Text>) {
  router.write("PUT /matters/:matter/documents/:id/mark", put_mark)
  router.read("GET /matters/:matter/withheld", list_withheld)
  router.read("GET /matters/:matter/conflicts", list_conflicts)
}

// ## Marking

// A mark as it's sent. `all_copies` is none if it's left out, and `some(none)` if it's null.
data SentMark is Json { withheld: Bool, reason: Reason? = none, all_copies: Bool?? = none }

// Whether a mark also goes on each of the matter's documents that has the same bytes.
type Scope = all_copies | one_copy | unstated

// A mark withholds if it has a `reason`, and otherwise releases.
data Mark { reason: Reason?, scope: Scope }

fn Mark.withholds(self) -> Bool { @reason is not none }

fn SentMark.checked(self) -> Mark {
  scope: Scope = match @all_copies {
    some(some(true)) => :all_copies
    some(some(false)) => :one_copy
    some(none) => fail error.with_field(error.bad_request("is null"), "all_copies")
    none => :unstated
  }

  if @withheld != (@reason is not none) {
    fail error.bad_request("Give a reason to withhold a document, and none to release it.")
  }

  Mark { reason: @reason, scope }
}

// If any copies are left, the same request marks more of them.
data MarkView is Json { document: documents.DocumentView, copies_left: Int }

fn put_mark(
  caller: SignedIn<Text>,
  request: Request,
  matter: Str,
  id: Str,
  sent: SentMark,
) -> Response {
  mark = sent.checked()
  reserve.write_if(
    request,
    caller,
    (state, tx) => {
      check_mark(state, access.writer_for(state, tx, matter, :review), id, mark)
      mark.withholds()  // It may be recalling a file.
    },
    (state, tx, room) => {
      viewer = access.writer_for(state, tx, matter, :review)
      copies_left = save_mark(edit state, tx, viewer, id, mark, room)
      document = documents.view(state, viewer, id, viewer.get(state, id))
      http.json_of(200, MarkView { document, copies_left })
    },
    is_batch: mark.withholds() and mark.scope == :all_copies,
  )
}

// Fails unless the document exists, and the mark can't leave a corrected reason behind by mistake.
fn check_mark(state: State, viewer: Viewer, id: Str, mark: Mark) {
  named = error.found(viewer.find(state, id))
  if mark.scope == :unstated and replaces_shared_reason(state, viewer, id, named, mark.reason) {
    fail error.conflict(
      "Another copy has the old reason. Send all_copies, as true to correct it too, or as false.",
      code: "reason_shared",
    )
  }
}

fn replaces_shared_reason(
  state: State,
  viewer: Viewer,
  id: Str,
  named: Document,
  reason: Reason?,
) -> Bool {
  replaced = named.withholding?.reason else return false
  if reason is none or reason == replaced { return false }

  sha256 = named.file.sha256
  for row in state.documents.all_with_key(it => it.withheld_bytes, (viewer.matter, sha256)) {
    (_, other) = row.key()
    if other != id and viewer.open(row.value()).withholding?.reason == replaced { return true }
  }

  false
}

// Returns how many of the copies that were to be marked didn't fit.
fn save_mark(edit state: State, tx: Tx, viewer: Viewer, id: Str, mark: Mark, room: Room) -> Int {
  named = viewer.get(state, id)

  // A redacted copy from before the file was released was made for another reason.
  if mark.withholds() and state.first_withheld_copy(viewer.matter, named.file.sha256) is none {
    viewer.withdraw_redaction(edit state, named)
  }

  due = match mark.scope {
    :all_copies => copies_due(state, viewer, id, mark.reason, copies_that_fit(room, named, mark))
    :one_copy | :unstated => Due {}
  }

  withholding = mark.reason.map(reason => Withholding { reason, by: tx.user_id, at: tx.now })
  set_marks(edit state, viewer, due.batch + [id], withholding)
  due.left
}

// How many other copies can be marked along with the named document.
fn copies_that_fit(room: Room, named: Document, mark: Mark) -> Size {
  match room {
    :unlimited => max_copies_per_request
    :memory(bytes) => min(bytes / memory_per_copy, max_copies_per_request)
    // The named document's mark is enough to recall a file. A repeat has to mark another copy or be
    // refused, or a script would send it forever.
    :one_row => if named.withholding?.reason == mark.reason { 1 } else { 0 }
  }
}

// Those that are `left` are only counted, since a full server may have no room for a list of them.
data Due { batch: List<Text> = [], left: Int = 0 }

// A document's other copies that aren't marked with this reason, with at most `limit` in the batch.
fn copies_due(state: State, viewer: Viewer, id: Str, reason: Reason?, limit: Size) -> Due {
  var due = Due {}
  sha256 = viewer.get(state, id).file.sha256
  for row in state.documents.all_with_key(it => it.bytes, (viewer.matter, sha256)) {
    (_, other) = row.key()
    if other == id or viewer.open(row.value()).withholding?.reason == reason { continue }
    if due.batch.size < limit { due.batch.push(other) } else { due.left += 1 }
  }

  due
}

fn set_marks(edit state: State, viewer: Viewer, ids: [Text], withholding: Withholding?) {
  claim differ_only_by_mark(old state.documents, state.documents, withholding)

  for id in ids { viewer.set_mark(edit state, id, withholding) }
}

// ## Lists

fn list_withheld(
  caller: SignedIn<Text>,
  request: Request,
  matter: Str,
  wanted: Wanted,
) -> Response {
  documents.list(caller, request, matter, :withheld, wanted)
}

// Identical bytes that are marked both ways, with the ids of the documents on each side.
data Conflict is Json { sha256: Text, withheld: List<Text>, releasable: List<Text> }

fn list_conflicts(
  caller: SignedIn<Text>,
  request: Request,
  matter: Str,
  wanted: Wanted,
) -> Response {
  database.read(request, state => {
    viewer = access.viewer_for(state, caller, matter)
    rows = state.documents.all_with_key(it => it.withheld, viewer.matter)
    paging.respond(rows.page(wanted.from, wanted.limit, ((_, id), row) => {
      // Each conflict is listed once, at its first withheld copy.
      sha256 = viewer.open(row).file.sha256
      if state.first_withheld_copy(viewer.matter, sha256) != some(id) { return none }
      conflict_over(state, viewer, sha256)
    }))
  })
}

fn conflict_over(state: State, viewer: Viewer, sha256: Str) -> Conflict? {
  var conflict = Conflict { sha256, withheld: [], releasable: [] }
  for id in state.copies_of(viewer.matter, sha256) {
    is_withheld = viewer.get(state, id).withholding is not none
    if is_withheld { conflict.withheld.push(id) } else { conflict.releasable.push(id) }
  }

  if conflict.releasable.is_empty() { none } else { conflict }
}
