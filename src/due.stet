// What a recipient is due, going by the stored marks and their earlier handovers. This gathers the
// facts, and delivery.stet decides.
import ./access { Inbox, Viewer }
import ./delivery { Form, Line, Marked }
import ./state {
  Document, document_in, has_conflict, is_right_handover, own_page, redacted_as, State, was_sent,
}

// It fails if identical bytes are marked both ways.
pub fn lines_for(state: State, viewer: Viewer, inbox: Inbox) -> List<Line> {
  require inbox.matter == viewer.matter
  claim fails == has_conflict(state.documents, viewer.matter)
  claim if succeeds and state.items_match_documents() {
    is_right_handover(
      state.register.items, state.documents, state.redactions, state.manifests, viewer.matter,
      inbox.recipient, result,
    )
  }

  marks = marks_in(state, viewer)
  current = Set.of(marks.filter_map(mark => {
    if mark.form is :redacted(_, sha256) { some(sha256) } else { none }
  }))

  prove every mark in marks {
    if mark.redacted() is some(sha256) { current.has(sha256) }
  }

  delivery.plan(marks, received_by(state, inbox, current))
}

// ## How the documents are marked

fn marks_in(state: State, viewer: Viewer) -> List<Marked> {
  claim every mark in result {
    any id: Text {
      document_in(state.documents, viewer.matter, id) is some(document)
        and describes(state, viewer.matter, mark, document)
    }
  }

  claim every id: Text {
    if document_in(state.documents, viewer.matter, id) is some(document) {
      any mark in result { describes(state, viewer.matter, mark, document) }
    }
  }

  claim if state.items_match_documents() { delivery.have_own_pages(result) }

  keys = state.documents.all().under(viewer.matter).keys()
  marks = keys.map(key => mark_on(state, viewer, viewer.get(state, key.1)))
  prove every i in 0..keys.size { keys[i].0 == viewer.matter }
  prove every i in 0..keys.size {
    every j in 0..i { keys[i] != keys[j] }
  }

  prove every i in 0..keys.size {
    every j in 0..i { keys[i].1 != keys[j].1 }
  }

  prove every i in 0..keys.size {
    document_in(state.documents, viewer.matter, keys[i].1) is some(document)
      and marks[i].first_page == own_page(document)
  }

  prove if state.items_match_documents() {
    every i in 0..keys.size {
      if marks[i].first_page is some(page) {
        state.register.items.row((viewer.matter, page))?.document == keys[i].1
      }
    }
  }

  marks
}

fn mark_on(state: State, viewer: Viewer, document: Document) -> Marked {
  claim describes(state, viewer.matter, result, document)

  first_page = if document.place is some(place) and not place.is_duplicate {
    some(place.first_page)
  } else {
    none
  }

  Marked { sha256: document.file.sha256, form: form_for(state, viewer, document), first_page }
}

fn form_for(state: State, viewer: Viewer, document: Document) -> Form {
  reason = document.withholding?.reason else return :file
  redaction = viewer.usable_redaction(state, document) else return :placeholder(reason)
  :redacted(reason, redaction.file.sha256)
}

spec fn describes(state: State, matter: Text, mark: Marked, document: Document) -> Bool {
  mark.sha256 == document.file.sha256
    and mark.reason() == document.withholding?.reason
    and mark.redacted() == redacted_as(state.documents, state.redactions, matter, document)
    and mark.first_page == own_page(document)
}

// ## What the recipient has had

// The lines of the recipient's handovers. Of an item's outdated redacted copies this keeps only
// one, which shows that they've had something, since all of them may not fit in a request's memory.
fn received_by(state: State, inbox: Inbox, current: Set<Text>) -> List<Line> {
  claim every line in result {
    was_sent(state.manifests, inbox.matter, inbox.recipient, line)
  }

  claim every line: Line {
    if was_sent(state.manifests, inbox.matter, inbox.recipient, line) {
      stands_for(result, line, current)
    }
  }

  var received = List<Line>(), outdated_pages = Set<Int>()
  keys = state.manifests.all().under((inbox.matter, inbox.recipient)).keys()
  prove every key in keys { key.0 == inbox.matter and key.1 == inbox.recipient }
  for done, key in keys {
    invariant every line in received {
      was_sent(state.manifests, inbox.matter, inbox.recipient, line)
    }

    invariant every page in outdated_pages {
      any line in received { line.first_page == page }
    }

    invariant every i in 0..done {
      if state.manifests.row(keys[i]) is some(earlier) {
        every line in earlier.lines { stands_for(received, line, current) }
      }
    }

    manifest = state.manifests.get(inbox.key(key.2)) else panic("the key is from this table")
    keep_needed(edit received, edit outdated_pages, manifest.lines, current)
  }

  received
}

fn keep_needed(
  edit kept: List<Line>,
  edit outdated_pages: Set<Int>,
  lines: [Line],
  current: Set<Text>,
) {
  proved require every page in outdated_pages {
    any line in kept { line.first_page == page }
  }

  claim every page in outdated_pages {
    any line in kept { line.first_page == page }
  }

  claim every line in kept { (old kept).has(line) or lines.has(line) }
  claim every line in old kept { kept.has(line) }
  claim every line in lines { stands_for(kept, line, current) }

  for line in lines {
    if is_outdated(line, current) {
      if outdated_pages.has(line.first_page) { continue }
      outdated_pages.add(line.first_page)
    }

    kept.push(line)
  }
}

// `current` has the hashes of the redacted copies that would be handed over now.
fn is_outdated(line: Line, current: Set<Text>) -> Bool {
  line.form() is :redacted(_, sha256) and not current.has(sha256)
}

spec fn stands_for(kept: [Line], line: Line, current: Set<Text>) -> Bool {
  kept.has(line)
    or (is_outdated(line, current) and any other in kept { other.first_page == line.first_page })
}
