// These tests run the real server on a simulated network, disk and clock.
import json
import server/access_test { Customer }
import server/request_search
import server/scenarios { Reply, TestClient, anonymous, as_user }

fn with_server(scene: fn()) { scenarios.run(main, scene) }

// Returns the new member and their id.
fn sign_up(name: Str) -> (TestClient, Text) {
  reply = anonymous().post("/join", "name={name}&password={name}+password", :form)
  (as_user(name).with_login(reply), reply.text_at("id"))
}

// A matter with one member in each role. `path` is its address.
data Team { path: Text, lead: TestClient, accountant: TestClient, reviewer: TestClient }

fn open_matter(name: Str = "acme") -> Team {
  (lead, _) = sign_up(name)
  (accountant, accountant_id) = sign_up("{name}-accountant")
  (reviewer, reviewer_id) = sign_up("{name}-reviewer")
  body = json.object().put("company", "{name} Ltd").put("prefix", "ACME").finish()
  path = "/matters/{lead.post("/matters", body).text_at("id")}"
  team = Team { path, lead, accountant, reviewer }
  expect team.set_role(accountant_id, "accountant").status() == 200
  expect team.set_role(reviewer_id, "reviewer").status() == 200
  team
}

fn Team.set_role(self, member: Str, role: Str) -> Reply {
  @lead.put("{@path}/team/{member}", json.object().put("role", role).finish())
}

// ## Matters

test "a matter needs a member, a company and a plain prefix" with scenarios {
  with_server(() => {
    (ann, _) = sign_up("ann")
    body = `{"company":"Acme Ltd","prefix":"ACME"}`
    expect ann.post("/matters", body).text_at("prefix") == "ACME"
    expect anonymous().post("/matters", body).status() == 401
    expect ann.post("/matters", body.replace("Acme Ltd", " ")).status() == 400
    for prefix in ["", "acme", "A/B", "ABCDEFGHIJKLM"] {
      expect ann.post("/matters", body.replace("ACME", prefix)).status() == 400
    }
  })
}

test "the lead decides who is on the team, and can't be replaced" with scenarios {
  with_server(() => {
    team = open_matter()
    (bo, bo_id) = sign_up("bo")
    expect bo.get(team.path).status() == 404 and bo.get("/matters").int_at("items.size") == 0
    expect team.reviewer.put("{team.path}/team/{bo_id}", `{"role":"reviewer"}`).status() == 403

    expect team.set_role(bo_id, "reviewer").text_at("name") == "bo"
    expect bo.get("/matters").text_at("items.0.company") == "acme Ltd"
    expect bo.get("{team.path}/team").int_at("items.size") == 4
    expect team.lead.delete("{team.path}/team/{bo_id}").status() == 204
    expect bo.get(team.path).status() == 404

    lead_id = team.lead.get("{team.path}/team").text_at("items.0.id")
    expect team.lead.delete("{team.path}/team/{lead_id}").status() == 409
    expect team.set_role(lead_id, "reviewer").status() == 409
    expect team.set_role(bo_id, "lead").status() == 409
    expect team.set_role("nobody", "reviewer").status() == 404
  })
}

// ## Every route

fn set_up_customer(name: Str) -> Customer {
  team = open_matter(name)
  (spare, spare_id) = sign_up("{name}-spare")
  expect team.set_role(spare_id, "accountant").status() == 200
  Customer {
    people: [team.lead, team.accountant, team.reviewer],
    leavers: [(spare, team.lead.new_request("DELETE", "{team.path}/team/{spare_id}", ""))],
  }
}

test "each route keeps matters apart" with scenarios {
  set_time_limit(5m)
  access_test.run(with_server, set_up_customer, [
    :shared_input("PUT /matters/:matter/team/:member", "member"),  // One may work on many matters.
  ])
}

test "no sequence of requests breaks a rule" (seed: request_search.Seed) with scenarios {
  request_search.run(with_server, seed, set_up_customer)
}
