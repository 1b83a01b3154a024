// The routes that a recipient reaches by their link.
import json { Json }
import server/http { Anyone, Request, Response }
import server/verbs { Verbs }
import ./access
import ./handovers { HandoverView }
import ./state { database }

pub fn add_routes(edit router: http.Router<Text>) { router.read("GET /inbox/:token", show_inbox) }

// A cached copy would outlive a revoked link.
fn uncached(take response: Response) -> Response { response.header("cache-control", "no-store") }

data InboxView is Json { company: Text, recipient: Text, handovers: List<HandoverView> }

fn show_inbox(_: Anyone, request: Request, token: Str) -> Response {
  view = database.read(request, state => {
    inbox = access.inbox_for(state, token)
    InboxView {
      company: state.matter(inbox.matter).company,
      recipient: inbox.name,
      handovers: handovers.all_in(state, inbox),
    }
  })

  uncached(http.json_of(200, view))
}
