// The routes for matters and their teams. A matter is the winding up of one company.
import error
import json { Json }
import server/http { Created, Reply, Request, Response, SignedIn }
import server/verbs { Verbs }
import ./access { Viewer }
import ./no_body { NoBody }
import ./paging { Wanted }
import ./recipients
import ./register { Prefix }
import ./reserve
import ./state { database, Matter, Name, Role, Seat, State }

const max_matters_per_lead = 1_000
const max_team_size = 1_000

pub fn add_routes(edit router: http.Router<Text>) {
  router.write("POST /matters", open)
  router.read("GET /matters", list)
  router.read("GET /matters/:matter", show)
  router.write("PUT /matters/:matter", correct)
  router.read("GET /matters/:matter/team", list_team)
  router.write("PUT /matters/:matter/team/:member", set_role)
  router.write("DELETE /matters/:matter/team/:member", dismiss)
}

data MatterView is Json { id: Text, company: Text, prefix: Text }

fn view(state: State, viewer: Viewer) -> MatterView {
  matter = state.matter(viewer.matter)
  MatterView { id: viewer.matter, company: matter.company, prefix: matter.current_prefix() }
}

data Details is Json { company: Name, prefix: Prefix }

fn open(caller: SignedIn<Text>, request: Request, new: Details) -> Response {
  database.write(request, caller, (state, tx) => {
    if state.matters.count_by(it => it.lead, tx.user_id) >= max_matters_per_lead {
      fail error.conflict("You lead too many matters.", code: "too_many_matters")
    }

    id = tx.new_id()
    lead = tx.members.get(tx.user_id) else panic("the caller is a member")
    state.matters.insert(id, Matter {
      company: new.company,
      first_prefix: new.prefix,
      lead: tx.user_id,
    })

    state.seats.insert((id, tx.user_id), Seat { name: lead.name, role: :lead })
    Created(view(state, access.writer_for(state, tx, id, :see))).respond()
  })
}

fn list(caller: SignedIn<Text>, request: Request, wanted: Wanted) -> Response {
  database.read(request, state => {
    seats = state.seats.all_with_key(it => it.member, caller.id)
    paging.respond(seats.page(wanted.from, wanted.limit, ((matter, _), _) => {
      view(state, access.viewer_for(state, caller, matter))
    }))
  })
}

fn show(caller: SignedIn<Text>, request: Request, matter: Str) -> MatterView {
  database.read(request, state => view(state, access.viewer_for(state, caller, matter)))
}

// A new prefix is only for sets that are closed afterward, since an issued reference never changes.
fn correct(caller: SignedIn<Text>, request: Request, matter: Str, new: Details) -> Response {
  database.write(request, caller, (state, tx) => {
    viewer = access.writer_for(state, tx, matter, :correct_matter)
    save_correction(edit state, viewer, new)
    http.json_of(200, view(state, viewer))
  })
}

fn save_correction(edit state: State, viewer: Viewer, new: Details) {
  claim state.matters.row(viewer.matter) is some(saved)
    and saved.company == new.company
    and saved.current_prefix() == new.prefix
  claim state.matters.differs_only_at(old state.matters, viewer.matter)
  claim identical(state, State { ..old state, matters: state.matters })

  corrected = state.matter(viewer.matter).corrected_to(new.company, new.prefix)
  state.matters.put(viewer.matter, corrected)
}

// ## The team

data SeatView is Json { id: Text, name: Text, role: Role }

fn list_team(caller: SignedIn<Text>, request: Request, matter: Str, wanted: Wanted) -> Response {
  database.read(request, state => {
    seats = state.seats.all().under(access.viewer_for(state, caller, matter).matter)
    paging.respond(seats.page(wanted.from, wanted.limit, ((_, id), seat) => {
      SeatView { id, name: seat.name, role: seat.role }
    }))
  })
}

data NewSeat is Json { role: Role }

// Adds a member to the team, or changes their role. It goes by their id and not their name, since
// anyone can sign up under a name that looks like a colleague's.
fn set_role(
  caller: SignedIn<Text>,
  request: Request,
  matter: Str,
  member: Str,
  new: NewSeat,
) -> Response {
  reserve.write_if(
    request,
    caller,
    (state, tx) => {
      viewer = access.writer_for(state, tx, matter, :manage_team)
      _ = error.found(tx.members.get(member))
      seat = state.seats.get((viewer.matter, member))
      if new.role == :lead or seat?.role == :lead { fail lead_is_fixed() }
      if seat is none and state.seats.count_under(viewer.matter) >= max_team_size {
        fail error.conflict("The team is full.", code: "team_full")
      }

      seat is not none  // A new role ends what the old one allowed.
    },
    (state, tx, _) => {
      viewer = access.writer_for(state, tx, matter, :manage_team)
      name = tx.members.get(member)?.name else panic("the member was just found")
      is_joining = not state.seats.has((viewer.matter, member))
      if is_joining { recipients.remove_links_made_by(edit state, viewer, member) }
      state.seats.put((viewer.matter, member), Seat { name, role: new.role })
      http.json_of(200, SeatView { id: member, name, role: new.role })
    },
  )
}

// Removing the seat ends the member's links too. Rewriting them all wouldn't fit in the reserve.
fn dismiss(
  caller: SignedIn<Text>,
  request: Request,
  matter: Str,
  member: Str,
  _: NoBody,
) -> Response {
  reserve.write(request, caller, (state, tx) => {
    viewer = access.writer_for(state, tx, matter, :manage_team)
    if error.found(state.seats.get((viewer.matter, member))).role == :lead { fail lead_is_fixed() }
    state.seats.remove((viewer.matter, member))
    tx.withhold_stored_responses(member)
    http.empty(204)
  })
}

fn lead_is_fixed() -> error.Error {
  error.conflict("A matter's lead is always the member who opened it.", code: "lead_is_fixed")
}
