// These tests run the real server on a simulated network, disk and clock.
import server/access_test { Customer }
import server/request_search
import server/scenarios { TestClient, anonymous, as_user }

fn with_server(scene: fn()) { scenarios.run(main, scene) }

fn sign_up(name: Str) -> TestClient {
  as_user(name).with_login(anonymous().post("/join", "name={name}&password={name}+password", :form))
}

// ## Matters

test "a matter needs a member, a company and a plain prefix" with scenarios {
  with_server(() => {
    ann = sign_up("ann")
    body = `{"company":"Acme Ltd","prefix":"ACME"}`
    expect ann.post("/matters", body).text_at("prefix") == "ACME"
    expect anonymous().post("/matters", body).status() == 401
    expect ann.post("/matters", body.replace("Acme Ltd", " ")).status() == 400
    for prefix in ["", "acme", "A/B", "ABCDEFGHIJKLM"] {
      expect ann.post("/matters", body.replace("ACME", prefix)).status() == 400
    }
  })
}

// ## Every route

fn set_up_customer(name: Str) -> Customer {
  lead = sign_up(name)
  _ = lead.post("/matters", `{"company":"NAME Ltd","prefix":"ACME"}`.replace("NAME", name))
  Customer { people: [lead] }
}

test "each route keeps matters apart" with scenarios {
  set_time_limit(5m)
  access_test.run(with_server, set_up_customer)
}

test "no sequence of requests breaks a rule" (seed: request_search.Seed) with scenarios {
  request_search.run(with_server, seed, set_up_customer)
}
