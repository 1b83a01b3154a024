// The tests that `State.rules` makes of a document's place in its family. They don't use the
// fingerprints that sets.stet goes by, so a mistake there can't hide from them.
part of state

fn State.document(self, matter: Str, id: Str) -> Document? {
  @documents.get((matter, id))?.read(private_rows.read_as(matter))
}

// Leaves out any attachment that isn't in a set.
fn State.attachment_pages(self, matter: Str, letter: Str) -> List<Int> {
  rows = @documents.all_with_key(it => it.parent, (matter, letter)).values()
  rows.filter_map(row => row.read(private_rows.read_as(matter))?.place?.first_page).sorted()
}

// Whether a document that was waiting, or is new, has kept in step with the rest of its family.
fn moves_with_family(
  before: State,
  after: State,
  matter: Str,
  id: Str,
  document: Document,
) -> Bool {
  attachment_count = after.attachment_count(matter, id)
  parent = document.parent
    else return document.place is none
      or after.attachment_pages(matter, id).size == attachment_count

  letter = after.document(matter, parent) else return false
  attachment_count == 0
    and letter.parent is none
    and before.document(matter, parent)?.place is none
    and letter.place?.is_duplicate == document.place?.is_duplicate
}

// Whether a duplicate letter's attachments have just the pages that its original's do, one for one.
// Another rule sees that documents on the same page have the same bytes.
fn State.matches_original(self, matter: Str, letter: Str, first_page: Int) -> Bool {
  original = @register.items.get((matter, first_page)) else return false
  @attachment_pages(matter, letter) == @attachment_pages(matter, original.document)
}
