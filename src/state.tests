// These tests break each rule that `State.rules` keeps, on purpose. The routes never do, so nothing
// else would notice if a rule were weakened or removed.

// Ann leads the matter "m", with Cy as its accountant. It has a letter with one attachment, and a
// notice that's been given pages 1 and 2 and handed over.
fn sample_state() -> State {
  var sample = State {}
  sample.matters.insert("m", Matter { company: "Acme", first_prefix: "ACME", lead: "ann" })
  sample.seats.insert(("m", "ann"), Seat { name: "ann", role: :lead })
  sample.seats.insert(("m", "cy"), Seat { name: "cy", role: :accountant })
  save(edit sample, "letter", document_of("letter"))
  save(edit sample, "invoice", Document { ..document_of("invoice"), parent: "letter" })
  _ = sample.register.issue("m", register.Item { document: "notice", pages: 2, parent_page: none })
  save(edit sample, "notice", on_page(1, document_of("notice")))
  sample.sets.insert(("m", 1), set_of(1, 2))
  hand_over(edit sample, 1)
  sample
}

fn hand_over(edit current: State, number: Int) {
  handover = Handover {
    through_set: 1,
    files: 1,
    placeholders: 0,
    issued_by: "ann",
    issued_at: Moment.epoch(),
  }

  current.handovers.insert(("m", "bank", number), handover)
  current.manifests.insert(("m", "bank", number), Manifest {
    lines: [Line { first_page: 1, reason: none }],
  })
}

fn set_of(first_page: Int, pages: Int) -> DisclosureSet {
  DisclosureSet {
    first_page,
    pages,
    originals: 1,
    duplicates: 0,
    closed_by: "ann",
    closed_at: Moment.epoch(),
  }
}

fn on_page(first_page: Int, document: Document) -> Document {
  Document { ..document, place: Place { set: 1, first_page, is_duplicate: false } }
}

fn duplicate_on(first_page: Int, document: Document) -> Document {
  Document { ..document, place: Place { set: 2, first_page, is_duplicate: true } }
}

fn attached_to(letter: Str, contents: Str) -> Document {
  Document { ..document_of(contents), parent: letter }
}

fn document_of(contents: Str) -> Document {
  Document {
    name: "a.txt",
    source: "jo",
    pages: 2,
    parent: none,
    file: attachments.fake_file(contents),
  }
}

fn save(edit current: State, id: Str, take document: Document) {
  current.documents.put(("m", id), Private("m", document))
}

// Returns the rule that stops `user_id` from making this edit, or "" if none does.
fn broken_rule(user_id: Str, make_edit: fn(edit State)) -> Text {
  rule_broken_from(sample_state(), user_id, make_edit)
}

fn rule_broken_from(before: State, user_id: Str, make_edit: fn(edit State)) -> Text {
  var after = copy before, tx = saved_state.fake_tx(user_id, Moment.epoch())
  make_edit(edit after)
  saved_state.run_rules(before, after, edit tx)
  if tx.broken_rule is some(broken) { "{broken.text()}" } else { "" }
}

test "a matter keeps its first prefix and its lead" {
  rule = "a matter keeps its first prefix and its lead"
  expect broken_rule("ann", state => _ = state.matters.update("m", it => it.company = "B")) == ""
  expect broken_rule("ann", state => _ = state.matters.update("m", it => it.first_prefix = "B"))
    == rule
  expect broken_rule("ann", state => _ = state.matters.update("m", it => it.lead = "bo")) == rule
  expect broken_rule("ann", state => state.matters.remove("m")) == rule
}

test "only its lead can correct a matter" {
  user = each("ann", "bo", "cy", "")
  expected = if user == "ann" { "" } else { "only its lead can correct a matter" }
  matter = sample_state().matter("m")
  for corrected in [matter.corrected_to("B", "ACME"), matter.corrected_to("Acme", "B")] {
    expect broken_rule(user, state => state.matters.put("m", corrected)) == expected
  }
}

test "only the lead can change the team" {
  seat = Seat { name: "bo", role: :reviewer }
  expect broken_rule("ann", state => state.seats.put(("m", "bo"), seat)) == ""
  expect broken_rule("bo", state => state.seats.put(("m", "bo"), seat))
    == "only the lead can change the team"
}

test "only its team can change a matter's documents" {
  rule = "only its team can change a matter's documents"
  memo = document_of("memo")
  expect broken_rule("ann", state => save(edit state, "memo", memo)) == ""
  expect broken_rule("bo", state => save(edit state, "memo", memo)) == rule
  expect broken_rule("ann", state => state.documents.put(("m", "memo"), Private("n", memo))) == rule
}

test "an attachment has its letter" {
  rule = "an attachment has its letter"
  orphan = Document { ..document_of("orphan"), parent: "lost" }
  expect broken_rule("ann", state => state.documents.remove(("m", "invoice"))) == ""
  expect broken_rule("ann", state => state.documents.remove(("m", "letter"))) == rule
  expect broken_rule("ann", state => save(edit state, "orphan", orphan)) == rule
}

fn withheld(contents: Str) -> Document {
  withholding = Withholding { reason: "privileged", by: "ann", at: Moment.epoch() }
  Document { ..document_of(contents), withholding }
}

test "only a reviewer or the lead can change a mark" {
  expect broken_rule("ann", state => save(edit state, "memo", withheld("memo"))) == ""
  expect broken_rule("cy", state => save(edit state, "memo", document_of("memo"))) == ""
  expect broken_rule("cy", state => save(edit state, "memo", withheld("memo")))
    == "only a reviewer or the lead can change a mark"
}

test "a released document keeps its latest reason" {
  rule = "a released document keeps its latest reason"
  var before = sample_state()
  released = Document { ..document_of("memo"), former_reason: "privileged" }
  save(edit before, "memo", each(withheld("memo"), released))
  expect rule_broken_from(before, "ann", state => save(edit state, "memo", released)) == ""
  for bad in [document_of("memo"), Document { ..released, former_reason: "earlier" }] {
    expect rule_broken_from(before, "ann", state => save(edit state, "memo", bad)) == rule
  }
}

fn redaction_key(original: Str) -> (Text, Text) { ("m", document_of(original).file.sha256) }

fn redact(edit current: State, original: Str, owner: Str = "m", contents: Str = "XXXX") {
  redaction = Redaction { name: "b.txt", file: attachments.fake_file(contents) }
  current.redactions.put(redaction_key(original), Private(owner, redaction))
}

test "only a reviewer or the lead can change a redacted copy" {
  rule = "only a reviewer or the lead can change a redacted copy"
  var before = sample_state()
  save(edit before, "memo", withheld("memo"))
  expect rule_broken_from(before, "ann", state => redact(edit state, "memo", owner: "n")) == rule

  user = each("ann", "bo", "cy")
  expected = if user == "ann" { "" } else { rule }
  expect rule_broken_from(before, user, state => redact(edit state, "memo")) == expected
  redact(edit before, "memo")
  expect rule_broken_from(before, user, state => state.redactions.remove(redaction_key("memo")))
    == expected
}

test "no empty redacted copy is saved, but an old one can stay, be replaced or be withdrawn" {
  var before = sample_state()
  save(edit before, "memo", withheld("memo"))
  expect rule_broken_from(before, "ann", state => redact(edit state, "memo", contents: ""))
    == "no empty redacted copy is saved"

  redact(edit before, "memo", contents: "")
  expect rule_broken_from(before, "ann", state => save(edit state, "twin", withheld("memo"))) == ""
  expect rule_broken_from(before, "ann", state => redact(edit state, "memo")) == ""
  expect rule_broken_from(before, "ann", state => state.redactions.remove(redaction_key("memo")))
    == ""
}

test "a redacted copy goes when its original is withheld afresh, or no document has it" {
  var before = sample_state()
  save(edit before, "memo", document_of("memo"))
  redact(edit before, "memo")
  (is_deleted, is_withdrawn) = (each(false, true), each(false, true))
  broken = rule_broken_from(before, if is_deleted { "cy" } else { "ann" }, state => {
    if is_deleted {
      state.documents.remove(("m", "memo"))
    } else {
      save(edit state, "memo", withheld("memo"))
    }

    if is_withdrawn { state.redactions.remove(redaction_key("memo")) }
  })

  rule = "a redacted copy goes when its original is withheld afresh, or no document has it"
  expect broken == if is_withdrawn { "" } else { rule }
}

test "what has been issued never changes" {
  rule = "what has been issued never changes"
  expect broken_rule("ann", state => state.register = Register()) == rule
  expect broken_rule("ann", state => state.manifests.remove(("m", "bank", 1))) == rule
}

// Gives a memo the matter's next two pages, and saves a set that says it has this range.
fn close_with_memo(edit current: State, number: Int, first_page: Int, pages: Int) {
  page =
    current.register.issue("m", register.Item { document: "memo", pages: 2, parent_page: none })
  save(edit current, "memo", Document {
    ..document_of("memo"),
    place: Place { set: number, first_page: page, is_duplicate: false },
  })

  current.sets.put(("m", number), set_of(first_page, pages))
}

test "pages are only issued with the next set, whose range is just those pages" {
  rule = "pages are only issued with the next set, whose range is just those pages"
  expect broken_rule("ann", state => close_with_memo(edit state, 2, 3, 2)) == ""
  expect broken_rule("ann", state => state.sets.put(("m", 2), set_of(3, 0))) == ""
  expect broken_rule("ann", state => state.sets.put(("m", 2), set_of(3, 1))) == rule
  for (number, first_page, pages) in [(3, 3, 2), (2, 2, 2), (2, 4, 2), (2, 3, 1), (2, 3, 3)] {
    expect broken_rule("ann", state => close_with_memo(edit state, number, first_page, pages))
      == rule
  }

  expect broken_rule("ann", state => {
    close_with_memo(edit state, 2, 3, 2)
    state.sets.remove(("m", 2))
  }) == rule
}

test "pages are issued with their matter's current prefix" {
  var before = sample_state()
  _ = before.matters.update("m", it => it.corrected_prefix = "B")
  expect rule_broken_from(before, "ann", state => close_with_memo(edit state, 2, 3, 2))
    == "pages are issued with their matter's current prefix"
}

test "in a set, only a document's mark can change" {
  rule = "in a set, only a document's mark can change"
  expect broken_rule("ann", state => save(edit state, "notice", on_page(1, withheld("notice"))))
    == ""
  expect broken_rule("ann", state => save(edit state, "notice", document_of("notice"))) == rule
  expect broken_rule("ann", state => save(edit state, "notice", on_page(1, document_of("b"))))
    == rule
  expect broken_rule("ann", state => state.documents.remove(("m", "notice"))) == rule
}

// Saves the next set, with no pages of its own, and this document.
fn close_with(edit current: State, twin: Document) {
  current.sets.put(("m", 2), set_of(3, 0))
  save(edit current, "twin", twin)
}

test "a document's pages hold its bytes, under its letter" {
  rule = "a document's pages hold its bytes, under its letter"
  twin = duplicate_on(1, document_of("notice"))
  expect broken_rule("ann", state => close_with(edit state, twin)) == ""
  for bad in [
    duplicate_on(2, twin),
    duplicate_on(1, document_of("memo")),
    Document { ..twin, pages: 1 },
    Document { ..twin, parent: "notice" },
  ] {
    expect broken_rule("ann", state => close_with(edit state, bad)) == rule
  }
}

test "a document can only go in the set that's being closed" {
  place = Place { set: each(1, 3), first_page: 1, is_duplicate: true }
  expect broken_rule("ann", state => close_with(edit state, Document {
    ..document_of("notice"),
    place,
  })) == "a document can only go in the set that's being closed"
}

// ## Families

// Returns the rule that stops this edit, once a report on pages 3 and 4 is in a set with its two
// attachments: a chart from page 5, and a map from page 7.
fn broken_family_rule(make_edit: fn(edit State)) -> Text {
  var before = sample_state()
  for id in ["report", "chart", "map"] {
    parent: Text? = if id == "report" { none } else { "report" }
    item = register.Item { document: id, pages: 2, parent_page: parent.map(_ => 3) }
    first_page = before.register.issue("m", item)
    save(edit before, id, on_page(first_page, Document { ..document_of(id), parent }))
  }

  rule_broken_from(before, "ann", make_edit)
}

// Saves another report, with these attachments, as a duplicate in the next set.
fn collapse_report(edit current: State, attached: [(Str, Int)]) {
  current.sets.put(("m", 2), set_of(9, 0))
  save(edit current, "twin", duplicate_on(3, document_of("report")))
  for at, (contents, first_page) in attached {
    save(edit current, "twin {at}", duplicate_on(first_page, attached_to("twin", contents)))
  }
}

test "only a whole family is a duplicate" {
  rule = "only a whole family is a duplicate"
  chart: (Str, Int) = ("chart", 5)
  map: (Str, Int) = ("map", 7)
  expect broken_family_rule(state => collapse_report(edit state, [map, chart])) == ""
  expect broken_family_rule(state => collapse_report(edit state, [])) == rule
  expect broken_family_rule(state => collapse_report(edit state, [chart])) == rule
  expect broken_family_rule(state => collapse_report(edit state, [chart, chart])) == rule
  expect broken_family_rule(state => collapse_report(edit state, [chart, map, map])) == rule
}

const moves_together = "a family is one letter and its attachments, which go in a set together"

test "an attachment can't have attachments" {
  expect broken_rule("ann", state => save(edit state, "memo", attached_to("letter", "memo"))) == ""
  expect broken_rule("ann", state => save(edit state, "memo", attached_to("invoice", "memo")))
    == moves_together
  expect broken_rule("ann", state => {
    save(edit state, "memo", document_of("memo"))
    save(edit state, "letter", attached_to("memo", "letter"))
  }) == moves_together
}

test "a family can't be split between sets, or grow once it's in one" {
  // The letter goes without one of its attachments.
  expect broken_family_rule(state => {
    collapse_report(edit state, [("chart", 5), ("map", 7)])
    save(edit state, "memo", attached_to("twin", "memo"))
  }) == moves_together

  expect broken_rule("ann", state => {
    state.sets.put(("m", 2), set_of(3, 0))
    save(edit state, "letter", duplicate_on(1, document_of("notice")))
  }) == moves_together

  // An attachment goes without its letter.
  expect broken_rule("ann", state => {
    state.sets.put(("m", 2), set_of(3, 0))
    save(edit state, "invoice", duplicate_on(1, attached_to("letter", "notice")))
  }) == moves_together

  expect broken_rule("ann", state => save(edit state, "late", attached_to("notice", "late")))
    == moves_together
  expect broken_family_rule(state => {
    state.sets.put(("m", 2), set_of(9, 0))
    save(edit state, "late", duplicate_on(5, attached_to("report", "chart")))
  }) == moves_together
}

test "a letter is only numbered with as many attachments as were stated" {
  rule = "a letter is only numbered with as many attachments as were stated"
  stated = each(0..4)
  expect broken_family_rule(state => {
    collapse_report(edit state, [("chart", 5), ("map", 7)])
    save(edit state, "twin", duplicate_on(3, Document {
      ..document_of("report"),
      stated_attachments: stated,
    }))
  }) == if stated == 2 { "" } else { rule }

  // The number can't be dropped to get the letter in.
  var before = sample_state()
  save(edit before, "twin", Document { ..document_of("notice"), stated_attachments: 1 })
  twin = duplicate_on(1, document_of("notice"))
  expect rule_broken_from(before, "ann", state => close_with(edit state, twin)) == rule
}

// ## Recipients

test "only an accountant or the lead can deal with recipients" {
  bank = Recipient { name: "Bank", link: none }
  expect broken_rule(each("ann", "cy"), state => state.recipients.put(("m", "bank"), bank)) == ""
  rule = "only an accountant or the lead can deal with recipients"
  expect broken_rule("bo", state => state.recipients.put(("m", "bank"), bank)) == rule
  expect broken_rule("bo", state => state.manifests.put(("m", "bank", 2), Manifest { lines: [] }))
    == rule
}

test "a member joins the team with no links" {
  var before = sample_state()
  link = Link { hash: [0; 32], made_by: "bo" }
  before.recipients.put(("m", "bank"), Recipient { name: "Bank", link })
  (member, is_removed) = (each("bo", "di"), each(false, true))
  broken = rule_broken_from(before, "ann", state => {
    state.seats.put(("m", member), Seat { name: member, role: :reviewer })
    if is_removed {
      _ = state.recipients.update(("m", "bank"), it => it.link = none)
    }
  })

  rule = "a member joins the team with no links"
  expect broken == if member == "bo" and not is_removed { rule } else { "" }
}

test "a handover is the recipient's next, and is saved with its lines" {
  rule = "a handover is the recipient's next, and is saved with its lines"
  expect broken_rule("ann", state => hand_over(edit state, 2)) == ""
  expect broken_rule("ann", state => hand_over(edit state, 3)) == rule
  expect broken_rule("ann", state => {
    hand_over(edit state, 2)
    hand_over(edit state, 3)
  }) == rule

  expect broken_rule("ann", state => {
    hand_over(edit state, 2)
    if each(false, true) {
      state.handovers.remove(("m", "bank", 2))
    } else {
      state.manifests.remove(("m", "bank", 2))
    }
  }) == rule
}
