// The team's routes for issuing handovers, and for seeing what each recipient has been given.
import error
import format
import json { Json }
import server/http { Created, Reply, Request, Response, SignedIn }
import server/verbs { Verbs }
import ./access { Inbox }
import ./due
import ./index_formats
import ./no_body { NoBody }
import ./paging { Wanted }
import ./state { database, Handover, Manifest, State }

pub fn add_routes(edit router: http.Router<Text>) {
  router.write("POST /matters/:matter/recipients/:id/handovers", issue)
  router.read("GET /matters/:matter/recipients/:id/handovers", list)
  router.with(index_formats.options, group => {
    group.stream("GET /matters/:matter/recipients/:id/handovers/:number", show_index)
  })
}

// Nothing is sent from here, since the recipient fetches the handover by their link.
fn issue(caller: SignedIn<Text>, request: Request, matter: Str, id: Str, _: NoBody) -> Response {
  database.write(request, caller, (state, tx) => {
    viewer = access.writer_for(state, tx, matter, :hand_over)
    inbox = viewer.inbox(state, id)
    lines = due.lines_for(state, viewer, inbox) catch _ {
      fail error.conflict(
        "Identical bytes are marked both withheld and releasable. See the matter's conflicts.",
        code: "marks_conflict",
      )
    }

    if lines.is_empty() {
      fail error.conflict("The recipient has everything that's in a set.", code: "nothing_new")
    }

    handover = Handover {
      through_set: state.sets.count_under(viewer.matter),
      files: lines.count(line => line.form() is :file),
      redacted: lines.count(line => line.form() is :redacted(_, _)),
      placeholders: lines.count(line => line.form() is :placeholder(_)),
      issued_by: tx.user_id,
      issued_at: tx.now,
    }

    number = state.handovers.count_under((inbox.matter, inbox.recipient)) + 1
    state.handovers.insert(inbox.key(number), handover)
    state.manifests.insert(inbox.key(number), Manifest { lines })
    Created(view(number, handover)).respond()
  })
}

// Recipients are shown this too, so it doesn't say who issued the handover.
pub data HandoverView {
  number: Int,
  issued_at: Moment,
  through_set: Int,
  files: Int,
  redacted: Int,
  placeholders: Int,
}

pub HandoverView is Json

fn view(number: Int, handover: Handover) -> HandoverView {
  Handover { issued_at, through_set, files, redacted, placeholders, .. } = handover
  HandoverView { number, issued_at, through_set, files, redacted, placeholders }
}

pub fn all_in(state: State, inbox: Inbox) -> List<HandoverView> {
  rows = state.handovers.all().under((inbox.matter, inbox.recipient)).to_list()
  rows.map((((_, _, number), handover)) => view(number, handover))
}

data IssuedView is Json { handover: format.Flat<HandoverView>, issued_by: Text }

fn list(
  caller: SignedIn<Text>,
  request: Request,
  matter: Str,
  id: Str,
  wanted: Wanted,
) -> Response {
  database.read(request, state => {
    inbox = access.viewer_for(state, caller, matter).inbox(state, id)
    rows = state.handovers.all().under((inbox.matter, inbox.recipient))
    paging.respond(rows.page(wanted.from, wanted.limit, ((_, _, number), handover) => {
      IssuedView { handover: format.Flat(view(number, handover)), issued_by: handover.issued_by }
    }))
  })
}

fn show_index(
  caller: SignedIn<Text>,
  edit out: http.Stream,
  request: Request,
  matter: Str,
  id: Str,
  number: Int,
) {
  index_formats.send_json(edit out, request, number, state => {
    access.viewer_for(state, caller, matter).inbox(state, id)
  })
}
