// The routes for outside recipients. They have no accounts, and each is given a secret link
// instead.
import codec
import error
import json { Json }
import server/http { Request, Response, SignedIn }
import server/saved_state { Tx }
import server/verbs { Verbs }
import ./access { Viewer }
import ./no_body { NoBody }
import ./paging { Wanted }
import ./reserve
import ./state { database, Link, Name, Recipient, State }

const max_recipients_per_matter = 1_000

pub fn add_routes(edit router: http.Router<Text>) {
  router.write("POST /matters/:matter/recipients", add)
  router.read("GET /matters/:matter/recipients", list)
  router.write("POST /matters/:matter/recipients/:id/link", replace_link)
  router.write("DELETE /matters/:matter/recipients/:id/link", revoke_link)
}

data NewRecipient is Json { name: Name }

fn add(caller: SignedIn<Text>, request: Request, matter: Str, new: NewRecipient) -> Response {
  database.write(request, caller, (state, tx) => {
    viewer = access.writer_for(state, tx, matter, :hand_over)
    if state.recipients.count_under(viewer.matter) >= max_recipients_per_matter {
      fail error.conflict("The matter has too many recipients.", code: "too_many_recipients")
    }

    save_with_new_link(edit state, edit tx, viewer, tx.new_id(), new.name)
  })
}

fn replace_link(
  caller: SignedIn<Text>,
  request: Request,
  matter: Str,
  id: Str,
  _: NoBody,
) -> Response {
  reserve.write(request, caller, (state, tx) => {
    viewer = access.writer_for(state, tx, matter, :hand_over)
    name = error.found(state.recipients.get((viewer.matter, id))).name
    save_with_new_link(edit state, edit tx, viewer, id, name)
  })
}

data LinkView is Json { id: Text, name: Text, link: Text }

// This response is the only place where the link is shown, since just its hash is stored.
fn save_with_new_link(
  edit state: State,
  edit tx: Tx,
  viewer: Viewer,
  id: Str,
  name: Name,
) -> Response {
  token = codec.hex(Random.bytes(32))
  link = Link { hash: access.hash_of(token), made_by: tx.user_id }
  state.recipients.put((viewer.matter, id), Recipient { name, link })
  tx.mark_response_secret()
  http.json_of(201, LinkView { id, name, link: "/inbox/{token}" })
}

fn revoke_link(
  caller: SignedIn<Text>,
  request: Request,
  matter: Str,
  id: Str,
  _: NoBody,
) -> Response {
  reserve.write(request, caller, (state, tx) => {
    viewer = access.writer_for(state, tx, matter, :hand_over)
    if not state.recipients.update((viewer.matter, id), it => it.link = none) {
      fail error.not_found()
    }

    http.empty(204)
  })
}

// A member's links ended when they left the team, and mustn't work again if they come back.
pub fn remove_links_made_by(edit state: State, viewer: Viewer, member: Str) {
  for id in state.recipients_linked_by(viewer.matter, member) {
    _ = state.recipients.update((viewer.matter, id), it => it.link = none)
  }
}

data RecipientView is Json { id: Text, name: Text, has_link: Bool }

fn list(caller: SignedIn<Text>, request: Request, matter: Str, wanted: Wanted) -> Response {
  database.read(request, state => {
    viewer = access.viewer_for(state, caller, matter)
    rows = state.recipients.all().under(viewer.matter)
    paging.respond(rows.page(wanted.from, wanted.limit, ((_, id), recipient) => {
      has_link = state.has_working_link(viewer.matter, recipient)
      RecipientView { id, name: recipient.name, has_link }
    }))
  })
}
