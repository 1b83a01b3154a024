// The team's routes for issuing handovers, and for seeing what each recipient has been given.
import error
import format
import json { Json }
import server/http { Created, Reply, Request, Response, SignedIn }
import server/verbs { Verbs }
import ./access { Inbox, Viewer }
import ./delivery { Line, Marked }
import ./index_formats
import ./no_body { NoBody }
import ./paging { Wanted }
import ./state {
  database, Document, document_in, Handover, has_conflict, is_right_handover, Manifest, own_page,
  redacted_as, State, was_sent,
}

pub fn add_routes(edit router: http.Router<Text>) {
  router.write("POST /matters/:matter/recipients/:id/handovers", issue)
  router.read("GET /matters/:matter/recipients/:id/handovers", list)
  router.with(index_formats.options, group => {
    group.stream("GET /matters/:matter/recipients/:id/handovers/:number", show_index)
  })
}

// Nothing is sent from here, since the recipient fetches the handover by their link.
fn issue(caller: SignedIn<Text>, request: Request, matter: Str, id: Str, _: NoBody) -> Response {
  database.write(request, caller, (state, tx) => {
    viewer = access.writer_for(state, tx, matter, :hand_over)
    inbox = viewer.inbox(state, id)
    lines = lines_due(state, viewer, inbox) catch _ {
      fail error.conflict(
        "Identical bytes are marked both withheld and releasable. See the matter's conflicts.",
        code: "marks_conflict",
      )
    }

    if lines.is_empty() {
      fail error.conflict("The recipient has everything that's in a set.", code: "nothing_new")
    }

    handover = Handover {
      through_set: state.sets.count_under(viewer.matter),
      files: lines.count(line => line.reason is none),
      redacted: lines.count(line => line.redacted is not none),
      placeholders: lines.count(line => line.reason is not none and line.redacted is none),
      issued_by: tx.user_id,
      issued_at: tx.now,
    }

    number = state.handovers.count_under((inbox.matter, inbox.recipient)) + 1
    state.handovers.insert(inbox.key(number), handover)
    state.manifests.insert(inbox.key(number), Manifest { lines })
    Created(view(number, handover)).respond()
  })
}

// It fails if identical bytes are marked both ways.
fn lines_due(state: State, viewer: Viewer, inbox: Inbox) -> List<Line> {
  require inbox.matter == viewer.matter
  claim fails == has_conflict(state.documents, viewer.matter)
  claim if succeeds and state.items_match_documents() {
    is_right_handover(
      state.register.items, state.documents, state.redactions, state.manifests, viewer.matter,
      inbox.recipient, result,
    )
  }

  marks = marks_in(state, viewer)
  current = Set.of(marks.filter_map(mark => mark.redacted))
  prove every mark in marks {
    if mark.redacted is some(sha256) { current.has(sha256) }
  }

  delivery.plan(marks, received_by(state, inbox, current))
}

fn marks_in(state: State, viewer: Viewer) -> List<Marked> {
  claim every mark in result {
    any id: Text {
      document_in(state.documents, viewer.matter, id) is some(document)
        and describes(state, viewer.matter, mark, document)
    }
  }

  claim every id: Text {
    if document_in(state.documents, viewer.matter, id) is some(document) {
      any mark in result { describes(state, viewer.matter, mark, document) }
    }
  }

  claim if state.items_match_documents() { delivery.have_own_pages(result) }

  keys = state.documents.all().under(viewer.matter).keys()
  marks = keys.map(key => mark_on(state, viewer, viewer.get(state, key.1)))
  prove every i in 0..keys.size { keys[i].0 == viewer.matter }
  prove every i in 0..keys.size {
    every j in 0..i { keys[i] != keys[j] }
  }

  prove every i in 0..keys.size {
    every j in 0..i { keys[i].1 != keys[j].1 }
  }

  prove every i in 0..keys.size {
    document_in(state.documents, viewer.matter, keys[i].1) is some(document)
      and marks[i].first_page == own_page(document)
  }

  prove if state.items_match_documents() {
    every i in 0..keys.size {
      if marks[i].first_page is some(page) {
        state.register.items.row((viewer.matter, page))?.document == keys[i].1
      }
    }
  }

  marks
}

fn mark_on(state: State, viewer: Viewer, document: Document) -> Marked {
  claim describes(state, viewer.matter, result, document)

  first_page = if document.place is some(place) and not place.is_duplicate {
    some(place.first_page)
  } else {
    none
  }

  reason = document.withholding?.reason
  redaction = if reason is none { none } else { viewer.usable_redaction(state, document) }
  Marked { sha256: document.file.sha256, reason, redacted: redaction?.file.sha256, first_page }
}

spec fn describes(state: State, matter: Text, mark: Marked, document: Document) -> Bool {
  mark.sha256 == document.file.sha256
    and mark.reason == document.withholding?.reason
    and mark.redacted == redacted_as(state.documents, state.redactions, matter, document)
    and mark.first_page == own_page(document)
}

// The lines of the recipient's handovers. Of an item's outdated redacted copies this keeps only
// one, which shows that they've had something, since all of them may not fit in a request's memory.
fn received_by(state: State, inbox: Inbox, current: Set<Text>) -> List<Line> {
  claim every line in result {
    was_sent(state.manifests, inbox.matter, inbox.recipient, line)
  }

  claim every line: Line {
    if was_sent(state.manifests, inbox.matter, inbox.recipient, line) {
      stands_for(result, line, current)
    }
  }

  var received = List<Line>(), outdated_pages = Set<Int>()
  keys = state.manifests.all().under((inbox.matter, inbox.recipient)).keys()
  prove every key in keys { key.0 == inbox.matter and key.1 == inbox.recipient }
  for done, key in keys {
    invariant every line in received {
      was_sent(state.manifests, inbox.matter, inbox.recipient, line)
    }

    invariant every page in outdated_pages {
      any line in received { line.first_page == page }
    }

    invariant every i in 0..done {
      if state.manifests.row(keys[i]) is some(earlier) {
        every line in earlier.lines { stands_for(received, line, current) }
      }
    }

    manifest = state.manifests.get(inbox.key(key.2)) else panic("the key is from this table")
    keep_needed(edit received, edit outdated_pages, manifest.lines, current)
  }

  received
}

fn keep_needed(
  edit kept: List<Line>,
  edit outdated_pages: Set<Int>,
  lines: [Line],
  current: Set<Text>,
) {
  proved require every page in outdated_pages {
    any line in kept { line.first_page == page }
  }

  claim every page in outdated_pages {
    any line in kept { line.first_page == page }
  }

  claim every line in kept { (old kept).has(line) or lines.has(line) }
  claim every line in old kept { kept.has(line) }
  claim every line in lines { stands_for(kept, line, current) }

  for line in lines {
    if is_outdated(line, current) {
      if outdated_pages.has(line.first_page) { continue }
      outdated_pages.add(line.first_page)
    }

    kept.push(line)
  }
}

// `current` has the hashes of the redacted copies that would be handed over now.
fn is_outdated(line: Line, current: Set<Text>) -> Bool {
  line.reason is not none and line.redacted is some(sha256) and not current.has(sha256)
}

spec fn stands_for(kept: [Line], line: Line, current: Set<Text>) -> Bool {
  kept.has(line)
    or (is_outdated(line, current) and any other in kept { other.first_page == line.first_page })
}

// Recipients are shown this too, so it doesn't say who issued the handover.
pub data HandoverView {
  number: Int,
  issued_at: Moment,
  through_set: Int,
  files: Int,
  redacted: Int,
  placeholders: Int,
}

pub HandoverView is Json

fn view(number: Int, handover: Handover) -> HandoverView {
  Handover { issued_at, through_set, files, redacted, placeholders, .. } = handover
  HandoverView { number, issued_at, through_set, files, redacted, placeholders }
}

pub fn all_in(state: State, inbox: Inbox) -> List<HandoverView> {
  rows = state.handovers.all().under((inbox.matter, inbox.recipient)).to_list()
  rows.map((((_, _, number), handover)) => view(number, handover))
}

data IssuedView is Json { handover: format.Flat<HandoverView>, issued_by: Text }

fn list(
  caller: SignedIn<Text>,
  request: Request,
  matter: Str,
  id: Str,
  wanted: Wanted,
) -> Response {
  database.read(request, state => {
    inbox = access.viewer_for(state, caller, matter).inbox(state, id)
    rows = state.handovers.all().under((inbox.matter, inbox.recipient))
    paging.respond(rows.page(wanted.from, wanted.limit, ((_, _, number), handover) => {
      IssuedView { handover: format.Flat(view(number, handover)), issued_by: handover.issued_by }
    }))
  })
}

fn show_index(
  caller: SignedIn<Text>,
  edit out: http.Stream,
  request: Request,
  matter: Str,
  id: Str,
  number: Int,
) {
  index_formats.send_json(edit out, request, number, state => {
    access.viewer_for(state, caller, matter).inbox(state, id)
  })
}
