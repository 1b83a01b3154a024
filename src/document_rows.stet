// Reads and saves a matter's documents and redacted copies. This is a part of access.stet so that
// the Reader, which opens those private rows, never leaves that module.
part of access

// ## Documents

// `row` has to be one of the viewer's matter's.
pub fn Viewer.open(self, row: Private<Document>) -> Document {
  row.read(@reader) else panic("a document belongs to the matter in its key")
}

pub fn Viewer.find(self, state: State, id: Str) -> Document? {
  claim identical(result, document_in(state.documents, @matter, id))

  @open(try state.documents.get((@matter, id)))
}

// `id` has to come from a stored row.
pub fn Viewer.get(self, state: State, id: Str) -> Document {
  @find(state, id) else panic("the document exists")
}

pub fn Viewer.add(self, edit state: State, id: Str, take document: Document) {
  state.documents.insert((@matter, id), Private(@matter, document))
}

pub fn Viewer.set_mark(self, edit state: State, id: Str, withholding: Withholding?) {
  @replace(edit state.documents, id, @get(state, id).with_mark(withholding))
}

// The document has to be waiting for a set.
pub fn Viewer.set_place(self, edit state: State, id: Str, place: Place) {
  document = @get(state, id)
  if document.place is not none { panic("a document only goes in one set") }
  @replace(edit state.documents, id, Document { ..document, place })
}

fn Viewer.replace(self, edit documents: Documents, id: Str, take document: Document) {
  claim identical(document_in(documents, @matter, id), some(old document))
  claim every matter: Text {
    every other: Text {
      if matter != @matter or other != id {
        identical(document_in(documents, matter, other), document_in(old documents, matter, other))
      }
    }
  }

  documents.put((@matter, id), Private(@matter, document))
}

// The mark on the first withheld document that has these bytes.
fn first_withholding(state: State, reader: Reader, sha256: Str) -> Withholding? {
  id = try state.first_withheld_copy(reader.owner, sha256)
  read_document(state, reader, id).withholding else panic("that copy is withheld")
}

fn read_document(state: State, reader: Reader, id: Str) -> Document {
  claim identical(some(result), document_in(state.documents, reader.owner, id))

  row = state.documents.get((reader.owner, id)) else panic("the document exists")
  row.read(reader) else panic("a document belongs to the matter in its key")
}

// ## Redacted copies

pub fn Viewer.redaction_of(self, state: State, original: Document) -> Redaction? {
  read_redaction(state, @reader, original)
}

pub fn Viewer.usable_redaction(self, state: State, original: Document) -> Redaction? {
  read_usable_redaction(state, @reader, original)
}

pub fn Viewer.put_redaction(
  self,
  edit state: State,
  original: Document,
  take redaction: Redaction,
) {
  state.redactions.put((@matter, original.file.sha256), Private(@matter, redaction))
}

pub fn Viewer.withdraw_redaction(self, edit state: State, original: Document) {
  state.redactions.remove((@matter, original.file.sha256))
}

fn read_redaction(state: State, reader: Reader, original: Document) -> Redaction? {
  row = try state.redactions.get((reader.owner, original.file.sha256))
  row.read(reader) else panic("a redacted copy belongs to the matter in its key")
}

fn read_usable_redaction(state: State, reader: Reader, original: Document) -> Redaction? {
  claim identical(
    result,
    usable_redaction(state.documents, state.redactions, reader.owner, original),
  )

  redaction = try read_redaction(state, reader, original)
  if first_withholding(state, reader, redaction.file.sha256) is none { redaction } else { none }
}
