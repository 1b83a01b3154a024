// The rules on a document's place in its family. They don't use the fingerprints that sets.stet
// goes by, so a mistake there can't hide from them.
part of state

fn keep_family_rules(before: State, after: State, edit tx: Tx) {
  // Only checked as it runs:
  tx.guard_rule("an attachment has its letter", families_are_whole(before, after))
  tx.guard_rule(
    "a family is one letter and its attachments, which go in a set together",
    families_move_together(before, after),
  )
  tx.guard_rule(
    "a letter is only numbered with as many attachments as were stated",
    families_are_as_stated(before, after),
  )
  tx.guard_rule("only a whole family is a duplicate", duplicates_are_whole(before, after))
}

fn families_are_whole(before: State, after: State) -> Bool {
  all_document_changes(before, after, (matter, id, _, now) => {
    document = now else return after.attachment_count(matter, id) == 0
    parent = document.parent else return true
    after.documents.has((matter, parent))
  })
}

fn families_move_together(before: State, after: State) -> Bool {
  all_document_changes(before, after, (matter, id, was, now) => {
    document = now else return true
    was?.place is not none or moves_with_family(before, after, matter, id, document)
  })
}

// Whether a document that was waiting, or is new, has kept in step with the rest of its family.
fn moves_with_family(
  before: State,
  after: State,
  matter: Str,
  id: Str,
  document: Document,
) -> Bool {
  attachment_count = after.attachment_count(matter, id)
  parent = document.parent
    else return document.place is none
      or after.attachment_pages(matter, id).size == attachment_count

  letter = after.document(matter, parent) else return false
  attachment_count == 0
    and letter.parent is none
    and before.document(matter, parent)?.place is none
    and letter.place?.is_duplicate == document.place?.is_duplicate
}

// Other rules keep a family from changing once it's in a set.
fn families_are_as_stated(before: State, after: State) -> Bool {
  all_document_changes(before, after, (matter, id, was, now) => {
    document = now else return true
    stated = document.stated_attachments
    if was is some(earlier) and earlier.stated_attachments != stated { return false }
    document.place is none or stated is none or stated == after.attachment_count(matter, id)
  })
}

fn duplicates_are_whole(before: State, after: State) -> Bool {
  all_document_changes(before, after, (matter, id, was, now) => {
    document = now else return true
    place = document.place else return true
    is_new_duplicate = place.is_duplicate and was?.place is none
    not is_new_duplicate
      or document.parent is not none
      or after.matches_original(matter, id, place.first_page)
  })
}

// Whether a duplicate letter's attachments have just the pages that its original's do, one for one.
// Another rule sees that documents on the same page have the same bytes.
fn State.matches_original(self, matter: Str, letter: Str, first_page: Int) -> Bool {
  original = @register.items.get((matter, first_page)) else return false
  @attachment_pages(matter, letter) == @attachment_pages(matter, original.document)
}

// Leaves out any attachment that isn't in a set.
fn State.attachment_pages(self, matter: Str, letter: Str) -> List<Int> {
  rows = @documents.all_with_key(it => it.parent, (matter, letter)).values()
  rows.filter_map(row => row.read(private_rows.read_as(matter))?.place?.first_page).sorted()
}

fn State.document(self, matter: Str, id: Str) -> Document? {
  @documents.get((matter, id))?.read(private_rows.read_as(matter))
}
