// The routes for marking documents as withheld or releasable.
import error
import json { Json }
import runtime
import server/http { Request, Response, SignedIn }
import server/verbs { Verbs }
import ./access { Viewer }
import ./documents
import ./paging { Wanted }
import ./reserve { Attempt }
import ./state { database, differ_only_by_mark, Reason, State, Withholding }

// This keeps a change short, since other writers wait for it.
const max_copies_per_request = 5_000

// About three times what marking a copy was measured to take, with the longest texts.
const memory_per_copy = 16 << 10

pub fn add_routes(edit router: http.Router<Text>) {
  router.write("PUT /matters/:matter/documents/:id/mark", mark)
  router.read("GET /matters/:matter/withheld", list_withheld)
  router.read("GET /matters/:matter/conflicts", list_conflicts)
}

// With `all_copies`, the mark goes on each of the matter's documents that has the same bytes.
// Leaving it out isn't the same as false, and a null, which is `some(none)`, is refused.
data NewMark is Json { withheld: Bool, reason: Reason? = none, all_copies: Bool?? = none }

fn NewMark.is_for_all_copies(self) -> Bool { @all_copies is some(some(true)) }

// If any copies are left, the same request marks more of them.
data MarkView is Json { document: documents.DocumentView, copies_left: Int }

fn mark(caller: SignedIn<Text>, request: Request, matter: Str, id: Str, new: NewMark) -> Response {
  if new.all_copies is some(none) {
    fail error.with_field(error.bad_request("is null"), "all_copies")
  }

  if new.withheld != (new.reason is not none) {
    fail error.bad_request("Give a reason to withhold a document, and none to release it.")
  }

  reserve.insist(attempt => {
    if not (new.withheld and new.is_for_all_copies()) {
      most: Room = :for_copies(max_copies_per_request)
      return save(attempt, caller, request, matter, id, new, most)
    }

    batch: Room = :for_copies(copies_safe_to_try())
    save(attempt, caller, request, matter, id, new, batch) catch error.Error { status: 507, .. } {
      // A full server's reserve takes one document's mark, which is enough to recall a file. The
      // batch is given up before the idempotency key is.
      save(attempt, caller, request, matter, id, new, :for_one_mark)
    }
  })
}

// Once three quarters of the memory is in use, a request that holds about 1/80 of it is stopped.
// No `catch` runs then, so a batch has to be small enough to reach the store and be refused.
fn copies_safe_to_try() -> Size {
  limit = runtime.read(:memory_limit) else return max_copies_per_request
  used = runtime.read(:memory) else return max_copies_per_request
  spare = max(limit / 4 * 3 - used, limit / 128)
  min(spare / memory_per_copy, max_copies_per_request)
}

// What a change may add: the named document's mark and that many others, or one new mark in all.
type Room = for_copies(Size) | for_one_mark

fn save(
  attempt: Attempt,
  caller: SignedIn<Text>,
  request: Request,
  matter: Str,
  id: Str,
  new: NewMark,
  room: Room,
) -> Response {
  attempt.write(request, caller, (state, tx) => {
    viewer = access.writer_for(state, tx, matter, :review)
    named = error.found(viewer.find(state, id))
    if new.all_copies is none and replaces_shared_reason(state, viewer, id, new.reason) {
      fail error.conflict(
        "Another copy has the old reason. Send all_copies, as true to correct it too, or as false.",
        code: "reason_shared",
      )
    }

    attempt.use_reserve_if(new.withheld, edit tx)  // It may be recalling a file.
    limit: Size = match room {
      :for_copies(copies) => copies
      // A repeat has to mark another copy or be refused, or a script would send it forever.
      :for_one_mark => if named.withholding?.reason == new.reason { 1 } else { 0 }
    }

    // A redacted copy from before the file was released was made for another reason.
    if new.withheld and state.first_withheld_copy(viewer.matter, named.file.sha256) is none {
      viewer.withdraw_redaction(edit state, named)
    }

    due = if new.is_for_all_copies() {
      copies_due(state, viewer, id, new.reason, limit)
    } else {
      Due {}
    }

    withholding = new.reason.map(reason => Withholding { reason, by: tx.user_id, at: tx.now })
    set_marks(edit state, viewer, due.batch + [id], withholding)
    document = documents.view(state, viewer, id, viewer.get(state, id))
    http.json_of(200, MarkView { document, copies_left: due.left })
  })
}

fn replaces_shared_reason(state: State, viewer: Viewer, id: Str, reason: Reason?) -> Bool {
  named = viewer.get(state, id)
  replaced = named.withholding?.reason else return false
  if reason is none or reason == replaced { return false }

  sha256 = named.file.sha256
  for row in state.documents.all_with_key(it => it.withheld_bytes, (viewer.matter, sha256)) {
    (_, other) = row.key()
    if other != id and viewer.open(row.value()).withholding?.reason == replaced { return true }
  }

  false
}

// Those that are `left` are only counted, since a full server may have no room for a list of them.
data Due { batch: List<Text> = [], left: Int = 0 }

// A document's other copies that aren't marked with this reason, with at most `limit` in the batch.
fn copies_due(state: State, viewer: Viewer, id: Str, reason: Reason?, limit: Size) -> Due {
  var due = Due {}
  sha256 = viewer.get(state, id).file.sha256
  for row in state.documents.all_with_key(it => it.bytes, (viewer.matter, sha256)) {
    (_, other) = row.key()
    if other == id or viewer.open(row.value()).withholding?.reason == reason { continue }
    if due.batch.size < limit { due.batch.push(other) } else { due.left += 1 }
  }

  due
}

fn set_marks(edit state: State, viewer: Viewer, ids: [Text], withholding: Withholding?) {
  claim differ_only_by_mark(old state.documents, state.documents, withholding)

  for id in ids { viewer.set_mark(edit state, id, withholding) }
}

fn list_withheld(
  caller: SignedIn<Text>,
  request: Request,
  matter: Str,
  wanted: Wanted,
) -> Response {
  documents.list(caller, request, matter, :withheld, wanted)
}

// Identical bytes that are marked both ways, with the ids of the documents on each side.
data Conflict is Json { sha256: Text, withheld: List<Text>, releasable: List<Text> }

fn list_conflicts(
  caller: SignedIn<Text>,
  request: Request,
  matter: Str,
  wanted: Wanted,
) -> Response {
  database.read(request, state => {
    viewer = access.viewer_for(state, caller, matter)
    rows = state.documents.all_with_key(it => it.withheld, viewer.matter)
    paging.respond(rows.page(wanted.from, wanted.limit, ((_, id), row) => {
      // Each conflict is listed once, at its first withheld copy.
      sha256 = viewer.open(row).file.sha256
      if state.first_withheld_copy(viewer.matter, sha256) != some(id) { return none }
      conflict_over(state, viewer, sha256)
    }))
  })
}

fn conflict_over(state: State, viewer: Viewer, sha256: Str) -> Conflict? {
  var conflict = Conflict { sha256, withheld: [], releasable: [] }
  for id in state.copies_of(viewer.matter, sha256) {
    is_withheld = viewer.get(state, id).withholding is not none
    if is_withheld { conflict.withheld.push(id) } else { conflict.releasable.push(id) }
  }

  if conflict.releasable.is_empty() { none } else { conflict }
}
