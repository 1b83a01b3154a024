import ./samples

test "many copies are marked a batch at a time" {
  var state = State {}
  viewer = samples.add_matter(edit state)
  ids: List<Text> = ["a", "b", "c"]
  for id in ids { viewer.add(edit state, id, samples.letter("logo")) }

  withholding = Withholding { reason: "Private", by: "ann", at: Moment.epoch() }
  expect copies_due(state, viewer, "b", "Private", 1) == Due { batch: ["a"], left: 1 }
  set_marks(edit state, viewer, ids[..2], withholding)
  expect copies_due(state, viewer, "b", "Private", 1) == Due { batch: ["c"], left: 0 }
  set_marks(edit state, viewer, ids[1..], withholding)
  expect ids.all(id => viewer.get(state, id).withholding == withholding)
}
