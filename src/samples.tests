// Stored data for the tests that call a module's functions without a server.
import server/attachments
import server/saved_state
import ./access { Viewer }
import ./state { Document, Matter, Seat, State }

// Adds the matter "m", and returns a viewer for Ann, who leads it.
pub fn add_matter(edit state: State) -> Viewer {
  state.matters.insert("m", Matter { company: "Acme", first_prefix: "ACME", lead: "ann" })
  state.seats.insert(("m", "ann"), Seat { name: "ann", role: :lead })
  access.writer_for(state, saved_state.fake_tx("ann", Moment.epoch()), "m", :review)
}

// A letter that's waiting for a set.
pub fn letter(contents: Str, pages: Int = 1) -> Document {
  Document { name: "a", source: "jo", pages, parent: none, file: attachments.fake_file(contents) }
}
