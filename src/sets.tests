import server/attachments
import server/saved_state
import ./state { Matter, Seat }

test "a full set leaves whole families for the next one" {
  var state = State {}
  state.matters.insert("m", Matter { company: "Acme", first_prefix: "ACME", lead: "ann" })
  state.seats.insert(("m", "ann"), Seat { name: "ann", role: :lead })
  viewer = access.writer_for(state, saved_state.fake_tx("ann", Moment.epoch()), "m", :review)
  parents: List<(Text, Text?)> = [("a", none), ("b", none), ("c", none), ("d", "a"), ("e", "b")]
  for (id, parent) in parents {
    document = Document {
      name: id,
      source: "jo",
      pages: 1,
      parent,
      file: attachments.fake_file(id),
    }

    viewer.add(edit state, id, document)
  }

  expect close_set(edit state, viewer, 1, 3, "ann", Moment.epoch()).originals == 2
  expect close_set(edit state, viewer, 2, 3, "ann", Moment.epoch()).originals == 3
  pages = ["a", "d", "b", "e", "c"].filter_map(id => viewer.get(state, id).place?.first_page)
  expect pages == [1, 2, 3, 4, 5]
}

test "families that are passed over take none of a set's room" {
  var state = State {}
  state.matters.insert("m", Matter { company: "Acme", first_prefix: "ACME", lead: "ann" })
  state.seats.insert(("m", "ann"), Seat { name: "ann", role: :lead })
  viewer = access.writer_for(state, saved_state.fake_tx("ann", Moment.epoch()), "m", :review)
  letter = Document {
    name: "a",
    source: "jo",
    pages: 1,
    parent: none,
    file: attachments.fake_file(),
  }

  for id in ["a", "b", "c"] {
    viewer.add(edit state, id, Document { ..letter, stated_attachments: 3 })
    for i in 0..2 {
      viewer.add(edit state, "{id}{i}", Document { ..letter, parent: id })
    }
  }

  viewer.add(edit state, "d", letter)
  expect close_set(edit state, viewer, 1, 2, "ann", Moment.epoch()).originals == 1
  expect viewer.get(state, "d").place?.first_page == 1
}

test "each set keeps the prefix that it was closed with" {
  var state = State {}
  state.matters.insert("m", Matter { company: "Acme", first_prefix: "ACME", lead: "ann" })
  state.seats.insert(("m", "ann"), Seat { name: "ann", role: :lead })
  viewer = access.writer_for(state, saved_state.fake_tx("ann", Moment.epoch()), "m", :review)
  corrections: List<register.Prefix?> = [none, "AH", "AC2027", none]
  var sets = List<DisclosureSet>()
  for at, corrected in corrections {
    _ = state.matters.update("m", it => it.corrected_prefix = corrected)
    file = attachments.fake_file("{at}")
    viewer.add(edit state, "{at}", Document {
      name: "a",
      source: "jo",
      pages: 2,
      parent: none,
      file,
    })

    sets.push(close_set(edit state, viewer, at + 1, 1, "ann", Moment.epoch()))
  }

  expect sets.map(set => state.references("m", set.first_page, set.pages).last)
    == ["ACME-000002", "AH-000004", "AC2027-000006", "ACME-000008"]
}
