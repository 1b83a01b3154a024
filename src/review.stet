// The routes for marking documents as withheld or releasable.
import error
import json { Json }
import server/http { Request, Response, SignedIn }
import server/verbs { Verbs }
import ./access { Viewer }
import ./documents
import ./paging { Wanted }
import ./state { database, differ_only_by_mark, Reason, State, Withholding }

// This keeps a change short, since other writers wait for it.
const max_copies_per_request = 5_000

pub fn add_routes(edit router: http.Router<Text>) {
  router.write("PUT /matters/:matter/documents/:id/mark", mark)
  router.read("GET /matters/:matter/withheld", list_withheld)
  router.read("GET /matters/:matter/conflicts", list_conflicts)
}

// With `all_copies`, the mark goes on each of the matter's documents that has the same bytes.
data NewMark is Json { withheld: Bool, reason: Reason? = none, all_copies: Bool = false }

// If any copies are left, the same request marks more of them.
data MarkView is Json { document: documents.DocumentView, copies_left: Int }

fn mark(caller: SignedIn<Text>, request: Request, matter: Str, id: Str, new: NewMark) -> Response {
  if new.withheld != (new.reason is not none) {
    fail error.bad_request("Give a reason to withhold a document, and none to release it.")
  }

  database.write(request, caller, (state, tx) => {
    viewer = access.writer_for(state, tx, matter, :review)
    sha256 = error.found(viewer.find(state, id)).file.sha256
    withholding = new.reason.map(reason => Withholding { reason, by: tx.user_id, at: tx.now })
    others: List<Text> = if new.all_copies { state.copies_of(viewer.matter, sha256) } else { [] }
    viewer.set_mark(edit state, id, withholding)
    copies_left = set_marks(edit state, viewer, others, withholding, max_copies_per_request)
    if new.withheld { tx.allow_when_full() }  // It may be recalling a file.
    document = documents.view(state, viewer, id, viewer.get(state, id))
    http.json_of(200, MarkView { document, copies_left })
  })
}

// Marks at most `limit` of the documents that are marked otherwise, and returns how many are left.
fn set_marks(
  edit state: State,
  viewer: Viewer,
  ids: [Text],
  withholding: Withholding?,
  limit: Size,
) -> Int {
  claim differ_only_by_mark(old state.documents, state.documents, withholding)

  due = ids.filter(id => viewer.get(state, id).withholding?.reason != withholding?.reason)
  batch = due.first_items(limit)
  for id in batch { viewer.set_mark(edit state, id, withholding) }
  due.size - batch.size
}

fn list_withheld(
  caller: SignedIn<Text>,
  request: Request,
  matter: Str,
  wanted: Wanted,
) -> Response {
  database.read(request, state => {
    viewer = access.viewer_for(state, caller, matter)
    rows = state.documents.all_with_key(it => it.withheld, viewer.matter)
    paging.respond(
      rows.page(
        wanted.from,
        wanted.limit,
        ((_, id), row) => documents.view(state, viewer, id, viewer.open(row)),
      )
    )
  })
}

// Identical bytes that are marked both ways, with the ids of the documents on each side.
data Conflict is Json { sha256: Text, withheld: List<Text>, releasable: List<Text> }

fn list_conflicts(
  caller: SignedIn<Text>,
  request: Request,
  matter: Str,
  wanted: Wanted,
) -> Response {
  database.read(request, state => {
    viewer = access.viewer_for(state, caller, matter)
    rows = state.documents.all_with_key(it => it.withheld, viewer.matter)
    paging.respond(rows.page(wanted.from, wanted.limit, ((_, id), row) => {
      // Each conflict is listed once, at its first withheld copy.
      sha256 = viewer.open(row).file.sha256
      if state.first_withheld_copy(viewer.matter, sha256) != some(id) { return none }
      conflict_over(state, viewer, sha256)
    }))
  })
}

fn conflict_over(state: State, viewer: Viewer, sha256: Str) -> Conflict? {
  var conflict = Conflict { sha256, withheld: [], releasable: [] }
  for id in state.copies_of(viewer.matter, sha256) {
    is_withheld = viewer.get(state, id).withholding is not none
    if is_withheld { conflict.withheld.push(id) } else { conflict.releasable.push(id) }
  }

  if conflict.releasable.is_empty() { none } else { conflict }
}
