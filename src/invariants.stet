// Terms for claims about the stored data. None of this runs.
part of state

// `State.rules` has every route prove that these stay true.
pub proof fn a_new_store_is_valid() {
  claim State {}.register.is_sound()
    and State {}.items_match_documents()
    and State {}.has_true_leads()
}

// Only the member who opened a matter has the lead's role in it.
spec fn State.has_true_leads(self) -> Bool {
  every matter: Text {
    every member: Text {
      if @seats.row((matter, member))?.role == :lead { @matters.row(matter)?.lead == member }
    }
  }
}

pub spec fn document_in(documents: Documents, matter: Text, id: Text) -> Document? {
  opaque
  if documents.row((matter, id)) is some(row) {
    row.read(private_rows.read_as(matter))
  } else {
    none
  }
}

// The first page of a document that has pages of its own, which a duplicate doesn't.
pub spec fn own_page(document: Document) -> Int? {
  if document.place is some(place) and not place.is_duplicate {
    some(place.first_page)
  } else {
    none
  }
}

// Each item in the register is one document's own, and no two documents own the same pages.
pub spec fn State.items_match_documents(self) -> Bool {
  each_item_has_owner(@register.items, @documents)
    and each_owner_has_item(@register.items, @documents)
}

spec fn each_item_has_owner(items: register.Items, documents: Documents) -> Bool {
  every matter: Text {
    every page: Int {
      if items.row((matter, page)) is some(item) {
        document_in(documents, matter, item.document) is some(owner)
          and own_page(owner) == some(page)
      }
    }
  }
}

spec fn each_owner_has_item(items: register.Items, documents: Documents) -> Bool {
  every matter: Text {
    every id: Text {
      if document_in(documents, matter, id) is some(document) and own_page(document) is some(page) {
        items.row((matter, page)) is some(item) and item.document == id
      }
    }
  }
}

// The prefix of the item that begins at this page, if there is one.
pub spec fn issued_prefix(state: State, matter: Text, page: Int) -> Text? {
  item = state.register.items.row((matter, page)) else return none
  if item.corrected_prefix is some(corrected) { return some(corrected) }
  state.matters.row(matter)?.first_prefix
}

// A change leaves each item with the prefix that it had.
spec fn prefixes_last(before: State, after: State) -> Bool {
  every matter: Text {
    every page: Int {
      if issued_prefix(before, matter, page) is some(prefix) {
        issued_prefix(after, matter, page) == prefix
      }
    }
  }
}

// Each document is as it was, or has been given this mark.
pub spec fn differ_only_by_mark(before: Documents, after: Documents, mark: Withholding?) -> Bool {
  every matter: Text {
    every id: Text {
      if document_in(before, matter, id) is some(was) {
        document_in(after, matter, id) is some(now)
          and (identical(now, was) or identical(now, was.with_mark(mark)))
      } else {
        document_in(after, matter, id) is none
      }
    }
  }
}

// ## Handovers

// Whether any of the matter's documents that has these bytes is withheld.
pub spec fn has_withheld_copy(documents: Documents, matter: Text, sha256: Text) -> Bool {
  any id: Text {
    document_in(documents, matter, id) is some(other)
      and other.file.sha256 == sha256
      and other.withholding is not none
  }
}

// The current redacted copy of a document's bytes, unless a withheld document has its bytes.
pub spec fn usable_redaction(
  documents: Documents,
  redactions: Redactions,
  matter: Text,
  original: Document,
) -> Redaction? {
  opaque
  row = redactions.row((matter, original.file.sha256)) else return none
  redaction = row.read(private_rows.read_as(matter)) else return none
  if has_withheld_copy(documents, matter, redaction.file.sha256) { none } else { some(redaction) }
}

// The hash of the redacted copy that a document goes out as, if it's withheld and has a usable one.
pub spec fn redacted_as(
  documents: Documents,
  redactions: Redactions,
  matter: Text,
  document: Document,
) -> Text? {
  if document.withholding is none { return none }
  usable_redaction(documents, redactions, matter, document)?.file.sha256
}

pub spec fn has_conflict(documents: Documents, matter: Text) -> Bool {
  any a: Text {
    any b: Text {
      document_in(documents, matter, a) is some(withheld)
        and document_in(documents, matter, b) is some(releasable)
        and withheld.file.sha256 == releasable.file.sha256
        and withheld.withholding is not none
        and releasable.withholding is none
    }
  }
}

// Whether one of the recipient's handovers has this line.
pub spec fn was_sent(manifests: Manifests, matter: Text, recipient: Text, line: Line) -> Bool {
  any number: Int {
    manifests.row((matter, recipient, number)) is some(manifest) and manifest.lines.has(line)
  }
}

// All that a new handover's lines have to be, given the `earlier` handovers.
pub spec fn is_right_handover(
  items: register.Items,
  documents: Documents,
  redactions: Redactions,
  earlier: Manifests,
  matter: Text,
  recipient: Text,
  lines: [Line],
) -> Bool {
  opaque
  not has_conflict(documents, matter)
    and lists_each_page_once(lines)
    and follows_marks(items, documents, redactions, matter, lines)
    and repeats_nothing(earlier, matter, recipient, lines)
    and leaves_nothing_out(items, documents, redactions, earlier, matter, recipient, lines)
}

spec fn lists_each_page_once(lines: [Line]) -> Bool {
  every at in 1..lines.size { lines[at - 1].first_page < lines[at].first_page }
}

// Each line is for an item in the register, and has its document's mark and redacted copy.
spec fn follows_marks(
  items: register.Items,
  documents: Documents,
  redactions: Redactions,
  matter: Text,
  lines: [Line],
) -> Bool {
  every line in lines {
    items.row((matter, line.first_page)) is some(item)
      and document_in(documents, matter, item.document) is some(document)
      and line.reason == document.withholding?.reason
      and line.redacted == redacted_as(documents, redactions, matter, document)
  }
}

// An item is only listed again with bytes that the recipient hasn't been sent for it.
spec fn repeats_nothing(earlier: Manifests, matter: Text, recipient: Text, lines: [Line]) -> Bool {
  every line in lines {
    every sent: Line {
      if sent.first_page == line.first_page and was_sent(earlier, matter, recipient, sent) {
        delivery.has_new_bytes(line, sent)
      }
    }
  }
}

// The recipient has now had something for each item. That includes its file unless it's withheld,
// and otherwise any usable redacted copy.
spec fn leaves_nothing_out(
  items: register.Items,
  documents: Documents,
  redactions: Redactions,
  earlier: Manifests,
  matter: Text,
  recipient: Text,
  lines: [Line],
) -> Bool {
  every page: Int {
    if items.row((matter, page)) is some(item)
        and document_in(documents, matter, item.document) is some(document) {
      redacted = redacted_as(documents, redactions, matter, document)
      any line: Line {
        (lines.has(line) or was_sent(earlier, matter, recipient, line))
          and line.first_page == page
          and (line.reason is none or document.withholding is not none)
          and (redacted is none or line.redacted == redacted)
      }
    }
  }
}

// Whether each handover that a change adds is right for the marks as that change leaves them.
spec fn new_handovers_are_right(before: State, after: State) -> Bool {
  every key: (Text, Text, Int) {
    if before.manifests.row(key) is none and after.manifests.row(key) is some(manifest) {
      is_right_handover(
        after.register.items, after.documents, after.redactions, before.manifests, key.0, key.1,
        manifest.lines,
      )
    }
  }
}
