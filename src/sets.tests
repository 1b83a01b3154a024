import ./samples

test "a full set leaves whole families for the next one" {
  var state = State {}
  viewer = samples.add_matter(edit state)
  parents: List<(Text, Text?)> = [("a", none), ("b", none), ("c", none), ("d", "a"), ("e", "b")]
  for (id, parent) in parents {
    viewer.add(edit state, id, Document { ..samples.letter(id), parent })
  }

  expect close_set(edit state, viewer, 1, 3, "ann", Moment.epoch()).originals == 2
  expect close_set(edit state, viewer, 2, 3, "ann", Moment.epoch()).originals == 3
  pages = ["a", "d", "b", "e", "c"].filter_map(id => viewer.get(state, id).place?.first_page)
  expect pages == [1, 2, 3, 4, 5]
}

test "families that are passed over take none of a set's room" {
  var state = State {}
  viewer = samples.add_matter(edit state)
  letter = samples.letter("letter")
  for id in ["a", "b", "c"] {
    viewer.add(edit state, id, Document { ..letter, stated_attachments: 3 })
    for i in 0..2 {
      viewer.add(edit state, "{id}{i}", Document { ..letter, parent: id })
    }
  }

  viewer.add(edit state, "d", letter)
  expect close_set(edit state, viewer, 1, 2, "ann", Moment.epoch()).originals == 1
  expect viewer.get(state, "d").place?.first_page == 1
}

test "each set keeps the prefix that it was closed with" {
  var state = State {}
  viewer = samples.add_matter(edit state)
  corrections: List<register.Prefix?> = [none, "AH", "AC2027", none]
  var sets = List<DisclosureSet>()
  for at, corrected in corrections {
    _ = state.matters.update("m", it => it.corrected_prefix = corrected)
    viewer.add(edit state, "{at}", samples.letter("{at}", pages: 2))
    sets.push(close_set(edit state, viewer, at + 1, 1, "ann", Moment.epoch()))
  }

  expect sets.map(set => state.references("m", set.first_page, set.pages).last)
    == ["ACME-000002", "AH-000004", "AC2027-000006", "ACME-000008"]
}
