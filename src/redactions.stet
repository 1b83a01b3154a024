// The routes for a withheld file's redacted copy.
import error
import server/attachments
import server/http { Request, Response, SignedIn }
import server/rules
import server/verbs { Verbs }
import ./access { Viewer }
import ./documents
import ./no_body { NoBody }
import ./register { PageCount }
import ./reserve
import ./state { database, Document, Name, Redaction, State }

pub fn add_routes(edit router: http.Router<Text>) {
  router.with(documents.upload_options, group => {
    group.write_stream("PUT /matters/:matter/documents/:id/redacted", upload)
  })

  router.stream("GET /matters/:matter/documents/:id/redacted", download)
  router.write("DELETE /matters/:matter/documents/:id/redacted", withdraw)
}

pub data Upload { name: Name, pages: PageCount }
pub Upload is http.Query

// The request's body is the redacted copy, which replaces any other.
fn upload(
  caller: SignedIn<Text>,
  edit out: http.Stream,
  request: Request,
  matter: Str,
  id: Str,
  new: Upload,
) {
  attachments.receive(
    request,
    rules.caller(caller),
    database.upload_folder(),
    documents.max_file_bytes,
    edit out,
    database,
    // This runs before the body is read and again after it. The file counts against the lead's
    // quota.
    (state, tx) => {
      _ = original_for(state, access.writer_for(state, tx, matter, :review), id, new.pages)
      state.matter(matter).lead
    },
    (state, tx, file) => {
      viewer = access.writer_for(state, tx, matter, :review)
      original = original_for(state, viewer, id, new.pages)
      if file.blob.size == 0 {
        fail error.bad_request("A redacted copy can't be empty.", code: "empty_file")
      }

      if state.first_withheld_copy(viewer.matter, file.sha256) is not none {
        fail error.conflict("A withheld document has these bytes.", code: "bytes_withheld")
      }

      viewer.put_redaction(edit state, original, Redaction { name: new.name, file })
      http.json_of(200, documents.view(state, viewer, id, original))
    },
  )
}

// Fails unless the document can take a redacted copy with that many pages.
fn original_for(state: State, viewer: Viewer, id: Str, pages: PageCount) -> Document {
  original = error.found(viewer.find(state, id))
  if original.withholding is none {
    fail error.conflict("Only a withheld document takes a redacted copy.", code: "not_withheld")
  }

  if original.pages != pages {
    fail error.conflict("The original has a page count of {original.pages}.", code: "pages_differ")
  }

  original
}

fn download(caller: SignedIn<Text>, edit out: http.Stream, request: Request, matter: Str, id: Str) {
  redaction = database.read(request, state => {
    viewer = access.viewer_for(state, caller, matter)
    error.found(viewer.redaction_of(state, error.found(viewer.find(state, id))))
  })

  documents.send_to_member(caller, edit out, request, matter, redaction.file, redaction.name)
}

fn withdraw(caller: SignedIn<Text>, request: Request, matter: Str, id: Str, _: NoBody) -> Response {
  reserve.write(request, caller, (state, tx) => {
    viewer = access.writer_for(state, tx, matter, :review)
    original = error.found(viewer.find(state, id))
    _ = error.found(viewer.redaction_of(state, original))
    viewer.withdraw_redaction(edit state, original)
    http.empty(204)
  })
}
