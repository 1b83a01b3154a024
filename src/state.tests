// These tests break each rule in `State.rules` on purpose. The routes never do, so nothing else
// would notice if a rule were weakened or removed.

// Ann leads the matter "m", with Cy as its accountant. It has a letter with one attachment, and a
// notice that's been given pages 1 and 2 and handed over.
fn sample_state() -> State {
  var sample = State {}
  sample.matters.insert("m", Matter { company: "Acme", prefix: "ACME", lead: "ann" })
  sample.seats.insert(("m", "ann"), Seat { name: "ann", role: :lead })
  sample.seats.insert(("m", "cy"), Seat { name: "cy", role: :accountant })
  save(edit sample, "letter", document_of("letter"))
  save(edit sample, "invoice", Document { ..document_of("invoice"), parent: "letter" })
  _ = sample.register.issue("m", register.Item { document: "notice", pages: 2, parent_page: none })
  save(edit sample, "notice", on_page(1, document_of("notice")))
  sample.sets.insert(("m", 1), set_of(1, 2))
  sample.manifests.insert(("m", "bank", 1), Manifest {
    lines: [Line { first_page: 1, reason: none }],
  })

  sample
}

fn set_of(first_page: Int, pages: Int) -> DisclosureSet {
  DisclosureSet {
    first_page,
    pages,
    originals: 1,
    duplicates: 0,
    closed_by: "ann",
    closed_at: Moment.epoch(),
  }
}

fn on_page(first_page: Int, document: Document) -> Document {
  Document { ..document, place: Place { set: 1, first_page, is_duplicate: false } }
}

fn document_of(contents: Str) -> Document {
  Document {
    name: "a.txt",
    source: "jo",
    pages: 2,
    parent: none,
    file: attachments.fake_file(contents),
  }
}

fn save(edit current: State, id: Str, take document: Document) {
  current.documents.put(("m", id), Private("m", document))
}

// Returns the rule that stops `user_id` from making this edit, or "" if none does.
fn broken_rule(user_id: Str, make_edit: fn(edit State)) -> Text {
  before = sample_state()
  var after = copy before, tx = saved_state.fake_tx(user_id, Moment.epoch())
  make_edit(edit after)
  saved_state.run_rules(before, after, edit tx)
  if tx.broken_rule is some(broken) { "{broken.text()}" } else { "" }
}

test "a matter keeps its prefix and its lead" {
  rule = "a matter keeps its prefix and its lead"
  expect broken_rule("ann", state => _ = state.matters.update("m", it => it.company = "B")) == ""
  expect broken_rule("ann", state => _ = state.matters.update("m", it => it.prefix = "B")) == rule
  expect broken_rule("ann", state => _ = state.matters.update("m", it => it.lead = "bo")) == rule
  expect broken_rule("ann", state => state.matters.remove("m")) == rule
}

test "only the lead can change the team" {
  seat = Seat { name: "bo", role: :reviewer }
  expect broken_rule("ann", state => state.seats.put(("m", "bo"), seat)) == ""
  expect broken_rule("bo", state => state.seats.put(("m", "bo"), seat))
    == "only the lead can change the team"
}

test "only its team can change a matter's documents" {
  rule = "only its team can change a matter's documents"
  memo = document_of("memo")
  expect broken_rule("ann", state => save(edit state, "memo", memo)) == ""
  expect broken_rule("bo", state => save(edit state, "memo", memo)) == rule
  expect broken_rule("ann", state => state.documents.put(("m", "memo"), Private("n", memo))) == rule
}

test "an attachment has its letter" {
  rule = "an attachment has its letter"
  orphan = Document { ..document_of("orphan"), parent: "lost" }
  expect broken_rule("ann", state => state.documents.remove(("m", "invoice"))) == ""
  expect broken_rule("ann", state => state.documents.remove(("m", "letter"))) == rule
  expect broken_rule("ann", state => save(edit state, "orphan", orphan)) == rule
}

fn withheld(contents: Str) -> Document {
  withholding = Withholding { reason: "privileged", by: "ann", at: Moment.epoch() }
  Document { ..document_of(contents), withholding }
}

test "only a reviewer or the lead can change a mark" {
  expect broken_rule("ann", state => save(edit state, "memo", withheld("memo"))) == ""
  expect broken_rule("cy", state => save(edit state, "memo", document_of("memo"))) == ""
  expect broken_rule("cy", state => save(edit state, "memo", withheld("memo")))
    == "only a reviewer or the lead can change a mark"
}

test "what has been issued never changes" {
  rule = "what has been issued never changes"
  expect broken_rule("ann", state => state.register = Register()) == rule
  expect broken_rule("ann", state => state.manifests.remove(("m", "bank", 1))) == rule
}

// Gives a memo the matter's next two pages, and saves a set that says it has this range.
fn close_with_memo(edit current: State, number: Int, first_page: Int, pages: Int) {
  page =
    current.register.issue("m", register.Item { document: "memo", pages: 2, parent_page: none })
  save(edit current, "memo", Document {
    ..document_of("memo"),
    place: Place { set: number, first_page: page, is_duplicate: false },
  })

  current.sets.put(("m", number), set_of(first_page, pages))
}

test "pages are only issued with the next set, whose range is just those pages" {
  rule = "pages are only issued with the next set, whose range is just those pages"
  expect broken_rule("ann", state => close_with_memo(edit state, 2, 3, 2)) == ""
  expect broken_rule("ann", state => state.sets.put(("m", 2), set_of(3, 0))) == ""
  expect broken_rule("ann", state => state.sets.put(("m", 2), set_of(3, 1))) == rule
  for (number, first_page, pages) in [(3, 3, 2), (2, 2, 2), (2, 4, 2), (2, 3, 1), (2, 3, 3)] {
    expect broken_rule("ann", state => close_with_memo(edit state, number, first_page, pages))
      == rule
  }

  expect broken_rule("ann", state => {
    close_with_memo(edit state, 2, 3, 2)
    state.sets.remove(("m", 2))
  }) == rule
}

test "in a set, only a document's mark can change" {
  rule = "in a set, only a document's mark can change"
  expect broken_rule("ann", state => save(edit state, "notice", on_page(1, withheld("notice"))))
    == ""
  expect broken_rule("ann", state => save(edit state, "notice", document_of("notice"))) == rule
  expect broken_rule("ann", state => save(edit state, "notice", on_page(1, document_of("b"))))
    == rule
  expect broken_rule("ann", state => state.documents.remove(("m", "notice"))) == rule
}

test "a document's pages hold its bytes, under its letter" {
  rule = "a document's pages hold its bytes, under its letter"
  twin = on_page(1, document_of("notice"))
  expect broken_rule("ann", state => save(edit state, "twin", twin)) == ""
  for bad in [
    on_page(2, twin),
    on_page(1, document_of("memo")),
    Document { ..twin, pages: 1 },
    Document { ..twin, parent: "notice" },
  ] {
    expect broken_rule("ann", state => save(edit state, "twin", bad)) == rule
  }
}

test "only an accountant or the lead can deal with recipients" {
  bank = Recipient { name: "Bank", link: none }
  expect broken_rule(each("ann", "cy"), state => state.recipients.put(("m", "bank"), bank)) == ""
  rule = "only an accountant or the lead can deal with recipients"
  expect broken_rule("bo", state => state.recipients.put(("m", "bank"), bank)) == rule
  expect broken_rule("bo", state => state.manifests.put(("m", "bank", 2), Manifest { lines: [] }))
    == rule
}
