// The routes for matters. A matter is the winding up of one company.
import error
import json { Json }
import server/http { Created, Reply, Request, Response, SignedIn }
import server/verbs { Verbs }
import ./state { database, Matter, Name, Prefix }

const max_matters_per_lead = 1_000

pub fn add_routes(edit router: http.Router<Text>) { router.write("POST /matters", open) }

data NewMatter is Json { company: Name, prefix: Prefix }
data MatterView is Json { id: Text, company: Text, prefix: Text }

fn open(caller: SignedIn<Text>, request: Request, new: NewMatter) -> Response {
  database.write(request, caller, (state, tx) => {
    if state.matters.count_by(it => it.lead, tx.user_id) >= max_matters_per_lead {
      fail error.conflict("You lead too many matters.", code: "too_many_matters")
    }

    id = tx.new_id()
    state.matters.insert(id, Matter { company: new.company, prefix: new.prefix, lead: tx.user_id })
    Created(MatterView { id, company: new.company, prefix: new.prefix }).respond()
  })
}
