// The routes for a matter's collected files.
import error
import json { Json }
import server/attachments
import server/http { Created, Reply, Request, Response, SignedIn }
import server/private_rows { Private }
import server/rules
import server/store
import server/verbs { Verbs }
import ./access { Viewer }
import ./no_body { NoBody }
import ./paging { Wanted }
import ./register { PageCount }
import ./state {
  AttachmentCount, database, Document, max_attachments_per_letter, Name, Source, State, Withholding,
}
import ./transfers

pub const max_file_bytes = 1 << 30
const max_documents_per_matter = 50_000

pub const upload_options: http.Options = http.Options {
  max_body: max_file_bytes,
  stream_body: true,
  time_limit: 2h,
}

pub fn add_routes(edit router: http.Router<Text>) {
  router.with(upload_options, group => {
    group.write_stream("POST /matters/:matter/documents", upload)
  })

  router.read("GET /matters/:matter/documents", list_all)
  router.read("GET /matters/:matter/waiting", list_waiting)
  router.read("GET /matters/:matter/documents/:id", show)
  router.stream("GET /matters/:matter/documents/:id/file", download)
  router.write("DELETE /matters/:matter/documents/:id", delete)
}

pub data RedactionView { name: Text, size: Int, sha256: Text }

pub data DocumentView {
  id: Text,
  name: Text,
  source: Text,
  pages: Int,
  parent: Text?,
  attachments_due: Int?,
  size: Int,
  sha256: Text,
  withheld: Withholding?,
  redacted: RedactionView?,
  set: Int?,
  first_reference: Text?,
  last_reference: Text?,
  is_duplicate: Bool?,
}

pub DocumentView is Json { writes_null = true }

pub fn view(state: State, viewer: Viewer, id: Str, document: Document) -> DocumentView {
  references =
    document.place.map(it => state.references(viewer.matter, it.first_page, document.pages))
  DocumentView {
    id,
    name: document.name,
    source: document.source,
    pages: document.pages,
    parent: document.parent,
    attachments_due: state.attachments_due(viewer.matter, id, document),
    size: document.file.blob.size,
    sha256: document.file.sha256,
    withheld: document.withholding,
    redacted: viewer.redaction_of(state, document).map(it => {
      RedactionView { name: it.name, size: it.file.blob.size, sha256: it.file.sha256 }
    }),
    set: document.place?.set,
    first_reference: references?.first,
    last_reference: references?.last,
    is_duplicate: document.place?.is_duplicate,
  }
}

// An empty `parent` or `attachments` is refused, so that a script's unset variable can't break up a
// family.
pub data Upload {
  name: Name,
  source: Source,
  pages: PageCount,
  parent: Text?,
  attachments: AttachmentCount?,
}

pub Upload is http.Query { null_is_none = false }

// The request's body is the file.
fn upload(
  caller: SignedIn<Text>,
  edit out: http.Stream,
  request: Request,
  matter: Str,
  new: Upload,
) {
  if new.parent is not none and new.attachments is not none {
    fail error.bad_request("Only a letter can state its number of attachments.")
  }

  attachments.receive(
    request,
    rules.caller(caller),
    database.upload_folder(),
    max_file_bytes,
    edit out,
    database,
    // This runs before the body is read and again after it. The file counts against the lead's
    // quota.
    (state, tx) => {
      check_room(state, access.writer_for(state, tx, matter, :collect), new.parent)
      state.matter(matter).lead
    },
    (state, tx, file) => {
      viewer = access.writer_for(state, tx, matter, :collect)
      check_page_count(state, viewer, file.sha256, new.pages)
      id = tx.new_id()
      document = Document {
        name: new.name,
        source: new.source,
        pages: new.pages,
        parent: new.parent,
        stated_attachments: new.attachments,
        file,
      }

      viewer.add(edit state, id, document)
      Created(view(state, viewer, id, document)).respond()
    },
  )
}

// Fails unless the matter, and the parent if there is one, can take another document.
fn check_room(state: State, viewer: Viewer, parent: Text?) {
  if state.documents.count_under(viewer.matter) >= max_documents_per_matter {
    fail error.conflict("The matter has too many documents.", code: "too_many_documents")
  }

  parent_id = parent else return
  letter = viewer.find(state, parent_id)
    else fail error.bad_request("The parent isn't in this matter.", code: "no_such_parent")

  if letter.parent is not none {
    fail error.conflict(
      "The parent is an attachment. Use its letter.",
      code: "parent_is_attachment",
    )
  }

  if letter.place is not none {
    fail error.conflict("The parent's family is already in a set.", code: "is_numbered")
  }

  most = letter.stated_attachments else max_attachments_per_letter
  if state.attachment_count(viewer.matter, parent_id) >= most {
    fail error.conflict("The letter has too many attachments.", code: "too_many_attachments")
  }
}

// Duplicates share one range of pages, so they have to agree on its length.
fn check_page_count(state: State, viewer: Viewer, sha256: Str, pages: PageCount) {
  for row in state.documents.all_with_key(it => it.bytes, (viewer.matter, sha256)).limit(1) {
    known = viewer.open(row.value()).pages
    if known != pages {
      fail error.conflict("These bytes already have a page count of {known}.", code: "pages_differ")
    }
  }
}

// Which of a matter's documents to list. One that's `waiting` isn't in a set yet.
pub type Selection = all | waiting | withheld | in_set(Int)

pub fn list(
  caller: SignedIn<Text>,
  request: Request,
  matter: Str,
  selection: Selection,
  wanted: Wanted,
) -> Response {
  database.read(request, state => {
    viewer = access.viewer_for(state, caller, matter)
    rows = match selection {
      :all => return page_of(state, viewer, state.documents.all().under(viewer.matter), wanted)
      :waiting => state.documents.all_with_key(it => it.waiting, viewer.matter)
      :withheld => state.documents.all_with_key(it => it.withheld, viewer.matter)
      :in_set(number) => {
        _ = error.found(state.sets.get((viewer.matter, number)))
        state.documents.all_with_key(it => it.set, (viewer.matter, number))
      }
    }

    page_of(state, viewer, rows, wanted)
  })
}

fn page_of<Order: store.Order<(Text, Text), Private<Document>, store.InMemory>>(
  state: State,
  viewer: Viewer,
  take rows: store.Iter<(Text, Text), Private<Document>, store.InMemory, Order>,
  wanted: Wanted,
) -> Response {
  paging.respond(
    rows.page(
      wanted.from,
      wanted.limit,
      ((_, id), row) => view(state, viewer, id, viewer.open(row)),
    )
  )
}

fn list_all(caller: SignedIn<Text>, request: Request, matter: Str, wanted: Wanted) -> Response {
  list(caller, request, matter, :all, wanted)
}

fn list_waiting(caller: SignedIn<Text>, request: Request, matter: Str, wanted: Wanted) -> Response {
  list(caller, request, matter, :waiting, wanted)
}

fn show(caller: SignedIn<Text>, request: Request, matter: Str, id: Str) -> DocumentView {
  database.read(request, state => {
    viewer = access.viewer_for(state, caller, matter)
    view(state, viewer, id, error.found(viewer.find(state, id)))
  })
}

fn download(caller: SignedIn<Text>, edit out: http.Stream, request: Request, matter: Str, id: Str) {
  document = database.read(request, state => {
    error.found(access.viewer_for(state, caller, matter).find(state, id))
  })

  send_to_member(caller, edit out, request, matter, document.file, document.name)
}

// Sends one of the matter's files, for as long as the caller is on its team.
pub fn send_to_member(
  caller: SignedIn<Text>,
  edit out: http.Stream,
  request: Request,
  matter: Str,
  file: attachments.File,
  name: Str,
) {
  transfers.while_allowed(
    edit out,
    state => { _ = access.viewer_for(state, caller, matter) },
    stream => {
      attachments.send(
        request,
        database.upload_folder(),
        file,
        "application/octet-stream",
        name,
        edit stream,
      )
    },
  )
}

// Takes back a mistaken upload.
fn delete(caller: SignedIn<Text>, request: Request, matter: Str, id: Str, _: NoBody) -> Response {
  database.write(request, caller, (state, tx) => {
    viewer = access.writer_for(state, tx, matter, :collect)
    document = error.found(viewer.find(state, id))
    if document.place is not none {
      fail error.conflict("A document in a set can't be deleted.", code: "is_numbered")
    }

    // Otherwise an accountant could overrule the reviewer, by deleting the copy that blocks
    // another.
    if document.withholding is not none {
      fail error.conflict("A withheld document can't be deleted.", code: "is_withheld")
    }

    if state.attachment_count(viewer.matter, id) > 0 {
      fail error.conflict("Delete the letter's attachments first.", code: "has_attachments")
    }

    state.documents.remove((viewer.matter, id))
    if not state.has_bytes(viewer.matter, document.file.sha256) {
      viewer.withdraw_redaction(edit state, document)
    }

    http.empty(204)
  })
}
