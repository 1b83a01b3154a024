import server/attachments
import server/saved_state
import ./state { Document, Seat }

test "many copies are marked a batch at a time" {
  var state = State {}
  state.seats.insert(("m", "ann"), Seat { name: "ann", role: :lead })
  viewer = access.writer_for(state, saved_state.fake_tx("ann", Moment.epoch()), "m", :review)
  ids: List<Text> = ["a", "b", "c"]
  logo = Document {
    name: "logo",
    source: "jo",
    pages: 1,
    parent: none,
    file: attachments.fake_file(),
  }

  for id in ids { viewer.add(edit state, id, logo) }

  withholding = Withholding { reason: "Private", by: "ann", at: Moment.epoch() }
  expect copies_due(state, viewer, "b", "Private", 1) == Due { batch: ["a"], left: 1 }
  set_marks(edit state, viewer, ids[..2], withholding)
  expect copies_due(state, viewer, "b", "Private", 1) == Due { batch: ["c"], left: 0 }
  set_marks(edit state, viewer, ids[1..], withholding)
  expect ids.all(id => viewer.get(state, id).withholding == withholding)
}
