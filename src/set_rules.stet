// The rules on sets and the page references that they issue.
part of state

inline fn keep_set_rules(before: State, after: State, edit tx: Tx) {
  // Proved for every route:
  is_fixed =
    tx.keeps_rule("what has been issued never changes", issued_rows_are_fixed(before, after))
  proved require is_fixed

  matches_register = tx.keeps_rule(
    "pages are only issued with the next set, whose range is just those pages",
    sets_hold_new_pages(before, after) and new_pages_have_a_set(before, after),
  )
  proved require matches_register

  has_current_prefix = tx.keeps_rule(
    "pages are issued with their matter's current prefix",
    prefixes_are_current(before, after),
  )
  proved require has_current_prefix

  is_only_marked =
    tx.keeps_rule("in a set, only a document's mark can change", only_marks_change(before, after))
  proved require is_only_marked

  // Proved for every route, and never run:
  if not tx.skips_proof {
    proved require prefixes_last(before, after)
    proved require if before.register.is_sound() { after.register.is_sound() }
  }

  // Only checked as it runs:
  tx.guard_rule(
    "a document's pages hold its bytes, under its letter",
    places_are_true(before, after),
  )
  tx.guard_rule(
    "a document can only go in the set that's being closed",
    joins_new_set(before, after),
  )
}

fn issued_rows_are_fixed(before: State, after: State) -> Bool {
  after.register.items.all_old_rows(before.register.items, _ => false)
    and after.sets.all_old_rows(before.sets, _ => false)
    and after.originals.all_old_rows(before.originals, _ => false)
    and after.handovers.all_old_rows(before.handovers, _ => false)
    and after.manifests.all_old_rows(before.manifests, _ => false)
}

// Without `inline` on these two, no proof is found for the route that closes a set.
inline fn sets_hold_new_pages(before: State, after: State) -> Bool {
  after.sets.all_changes(before.sets, ((matter, number), _, new_set) => {
    set = new_set else return true
    pages_before = before.register.pages_issued(matter)
    number == before.next_set(matter)
      and set.first_page == pages_before + 1
      and set.pages == after.register.pages_issued(matter) - pages_before
  })
}

inline fn new_pages_have_a_set(before: State, after: State) -> Bool {
  after.register.totals.all_changes(before.register.totals, (matter, _, _) => {
    number = before.next_set(matter)
    after.sets.has((matter, number)) and not before.sets.has((matter, number))
  })
}

fn State.next_set(self, matter: Str) -> Int { @sets.count_under(matter) + 1 }

fn prefixes_are_current(before: State, after: State) -> Bool {
  after.register.items.all_changes(before.register.items, ((matter, _), _, item) => {
    item?.corrected_prefix == after.matters.get(matter)?.corrected_prefix
  })
}

fn only_marks_change(before: State, after: State) -> Bool {
  all_document_changes(before, after, (_, _, was, now) => {
    earlier = was else return true
    earlier.place is none or (now is some(later) and later.unmarked() == earlier.unmarked())
  })
}

fn Document.unmarked(self) -> Document {
  Document { ..self, withholding: none, former_reason: none }
}

fn places_are_true(before: State, after: State) -> Bool {
  all_document_changes(before, after, (matter, _, _, now) => {
    document = now else return true
    place = document.place else return true
    item = after.register.items.get((matter, place.first_page)) else return false
    reader = private_rows.read_as(matter)
    original = after.documents.get((matter, item.document))?.read(reader) else return false
    letter = after.documents.get((matter, document.parent else ""))?.read(reader)
    original.file.sha256 == document.file.sha256
      and item.pages == document.pages
      and item.parent_page == letter?.place?.first_page
  })
}

fn joins_new_set(before: State, after: State) -> Bool {
  all_document_changes(before, after, (matter, _, was, now) => {
    place = now?.place else return true
    was?.place is not none
      or (after.sets.has((matter, place.set)) and not before.sets.has((matter, place.set)))
  })
}
