// The routes for marking documents as withheld or releasable.
import error
import json { Json }
import server/http { Request, Response, SignedIn }
import server/verbs { Verbs }
import ./access { Viewer }
import ./documents
import ./paging { Wanted }
import ./state { database, Reason, State, Withholding }

pub fn add_routes(edit router: http.Router<Text>) {
  router.write("PUT /matters/:matter/documents/:id/mark", mark)
  router.read("GET /matters/:matter/withheld", list_withheld)
  router.read("GET /matters/:matter/conflicts", list_conflicts)
}

// With `all_copies`, the mark goes on each of the matter's documents that has the same bytes.
data NewMark is Json { withheld: Bool, reason: Reason? = none, all_copies: Bool = false }

fn mark(caller: SignedIn<Text>, request: Request, matter: Str, id: Str, new: NewMark) -> Response {
  if new.withheld != (new.reason is not none) {
    fail error.bad_request("Give a reason to withhold a document, and none to release it.")
  }

  database.write(request, caller, (state, tx) => {
    viewer = access.writer_for(state, tx, matter, :review)
    sha256 = error.found(viewer.find(state, id)).file.sha256
    withholding = new.reason.map(reason => Withholding { reason, by: tx.user_id, at: tx.now })
    ids: List<Text> = if new.all_copies { state.copies_of(viewer.matter, sha256) } else { [id] }
    for each_id in ids {
      var document = viewer.get(state, each_id)
      document.withholding = withholding
      viewer.save(edit state, each_id, document)
    }

    http.json_of(200, documents.view(state, viewer, id, viewer.get(state, id)))
  })
}

fn list_withheld(
  caller: SignedIn<Text>,
  request: Request,
  matter: Str,
  wanted: Wanted,
) -> Response {
  database.read(request, state => {
    viewer = access.viewer_for(state, caller, matter)
    rows = state.documents.all_with_key(it => it.withheld, viewer.matter)
    paging.respond(
      rows.page(
        wanted.from,
        wanted.limit,
        ((_, id), row) => documents.view(state, viewer, id, viewer.open(row)),
      )
    )
  })
}

// Identical bytes that are marked both ways, with the ids of the documents on each side.
data Conflict is Json { sha256: Text, withheld: List<Text>, releasable: List<Text> }

fn list_conflicts(
  caller: SignedIn<Text>,
  request: Request,
  matter: Str,
  wanted: Wanted,
) -> Response {
  database.read(request, state => {
    viewer = access.viewer_for(state, caller, matter)
    rows = state.documents.all_with_key(it => it.withheld, viewer.matter)
    paging.respond(rows.page(wanted.from, wanted.limit, ((_, id), row) => {
      // Each conflict is listed once, at its first withheld copy.
      sha256 = viewer.open(row).file.sha256
      if state.first_withheld_copy(viewer.matter, sha256) != some(id) { return none }
      conflict_over(state, viewer, sha256)
    }))
  })
}

fn conflict_over(state: State, viewer: Viewer, sha256: Str) -> Conflict? {
  var conflict = Conflict { sha256, withheld: [], releasable: [] }
  for id in state.copies_of(viewer.matter, sha256) {
    is_withheld = viewer.get(state, id).withholding is not none
    if is_withheld { conflict.withheld.push(id) } else { conflict.releasable.push(id) }
  }

  if conflict.releasable.is_empty() { none } else { conflict }
}
