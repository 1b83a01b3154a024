// What an item in a handover shows its recipient now. This is a part of access.stet so that an
// Inbox can read a document for that, and offer no other way to one.
part of access

// What a recipient may know of one item in a handover.
pub data Disclosure {
  prefix: Text,
  first_page: Int,
  pages: Int,
  parent_page: Int?,
  set: Int,
  contents: Contents,
}

// The last three hold the reason.
pub type Contents = file(Document) | redacted(Redaction, Text) | withheld(Text) | recalled(Text)

// Returns none if the recipient is offered a placeholder.
pub fn Contents.offered_file(self) -> attachments.File? {
  match self {
    :file(document) => document.file
    :redacted(redaction, _) => redaction.file
    :withheld(_) | :recalled(_) => none
  }
}

// This is a recipient's only way to a document. `line` has to be from one of their handovers. The
// marks and the redacted copy are looked at again, since they may have changed after it was issued.
pub fn Inbox.disclose(self, state: State, line: Line) -> Disclosure {
  claim is_disclosure_of(state, @matter, line, result)
  claim if result.contents is :file(released) {
    line.reason is none and state.first_withheld_copy(@matter, released.file.sha256) is none
  }

  // While its own document is withheld, an item has no reason but the one in that mark.
  claim if result.contents is :redacted(_, shown) | :withheld(shown) | :recalled(shown)
      and state.register.items.row((@matter, line.first_page)) is some(listed)
      and document_in(state.documents, @matter, listed.document)?.withholding is some(mark) {
    shown == mark.reason
  }

  item = state.register.items.get((@matter, line.first_page)) else panic("a line is for an item")
  document = read_document(state, @reader, item.document)
  set = document.place?.set else panic("an item's document is in a set")
  contents: Contents = match line.form() {
    :file => match first_withholding(state, @reader, document.file.sha256) {
      some(first) => :recalled(document.withholding?.reason else first.reason)
      none => :file(document)
    }
    :redacted(issued, sha256) => match read_usable_redaction(state, @reader, document) {
      some(redaction) if redaction.file.sha256 == sha256 =>
        :redacted(redaction, reason_to_show(document, issued))
      else => :recalled(reason_to_show(document, issued))
    }
    :placeholder(issued) => :withheld(reason_to_show(document, issued))
  }

  Disclosure {
    prefix: state.prefix_at(@matter, line.first_page),
    first_page: line.first_page,
    pages: item.pages,
    parent_page: item.parent_page,
    set,
    contents,
  }
}

// A document that was released before former reasons were stored has none of its own.
fn reason_to_show(document: Document, issued: Str) -> Text { document.latest_reason() else issued }

// The item is as the register has it. It's the file exactly when the line is, and no copy is
// withheld now. It's redacted exactly when the line has the bytes of its own document's usable
// redaction. An issued reason is only shown if the document has none of its own.
pub spec fn is_disclosure_of(state: State, matter: Text, line: Line, shown: Disclosure) -> Bool {
  item = state.register.items.row((matter, line.first_page)) else return false
  document = document_in(state.documents, matter, item.document) else return false
  is_recalled = has_withheld_copy(state.documents, matter, document.file.sha256)
  usable = usable_redaction(state.documents, state.redactions, matter, document)
  is_current = usable is some(current) and line.redacted == current.file.sha256
  latest_reason = document.withholding?.reason else document.former_reason else line.reason
  shown.first_page == line.first_page
    and issued_prefix(state, matter, line.first_page) == shown.prefix
    and shown.pages == item.pages
    and shown.parent_page == item.parent_page
    and document.place?.set == shown.set
    and match shown.contents {
      :file(released) => line.reason is none and not is_recalled and identical(released, document)
      :redacted(redaction, reason) => line.reason is not none
        and is_current
        and identical(some(redaction), usable)
        and latest_reason == reason
      :withheld(reason) =>
        line.reason is not none and line.redacted is none and latest_reason == reason
      :recalled(_) if line.reason is none => is_recalled
      :recalled(reason) => line.redacted is not none and not is_current and latest_reason == reason
    }
}

// Where a released item and its duplicates were found, leaving out those in later sets.
pub fn Inbox.sources(self, state: State, first_page: Int, through_set: Int) -> List<Text> {
  var sources = Set<Text>()
  for (_, id) in state.documents.all_with_key(it => it.page, (@matter, first_page)).keys() {
    document = read_document(state, @reader, id)
    if document.place is some(place) and place.set <= through_set { sources.add(document.source) }
  }

  sources.keys()
}
