// A scene runs the real server on a simulated network, disk and clock. Those here find a new route
// by themselves, and the rest are in src/scenes/, by subject.
import server/access_test { Customer }
import server/request_search
import server/scenarios { anonymous }
import ./scenes/steps { open_matter, sign_up, Team }

pub fn with_server(scene: fn()) { scenarios.run(main, scene) }
pub fn with_stopped_server(scene: fn()) { scenarios.run(main, autostart: false, scene) }

fn set_up_customer(name: Str) -> Customer {
  team = open_matter(name)
  (spare, spare_id) = sign_up("{name}-spare")
  expect team.set_role(spare_id, "accountant").status() == 200
  _ = team.upload("{name} invoice", 1, team.upload("{name} letter", 2))
  _ = team.close_set()
  for list in ["sets", "sets/1/documents"] { _ = team.lead.get("{team.path}/{list}") }
  seen = team.upload("{name} notice")
  _ = team.reviewer.post("{team.path}/sets?reviewed_through={seen}", "")

  // The member who will leave makes this link, so it has to stop working when they do.
  bank = Team { ..team, accountant: spare }.add_recipient("{name} Bank")
  _ = team.hand_over(bank)
  _ = anonymous().get(bank.link)
  for path in ["1", "1/index.html", "1/index.csv", "1/ACME-000001.txt"] { _ = bank.get(path) }
  advice = team.upload("{name} advice")
  team.withhold(advice)
  expect team.try_redact(advice, "{name} XXXX", "name={name}.pdf&pages=1").status() == 200
  _ = team.lead.get(team.redacted_path(advice))
  team.release(team.upload("{name} advice"))
  team.correct("{name} Holdings Ltd", "AH")
  Customer {
    people: [team.lead, team.accountant, team.reviewer],
    leavers: [(spare, team.lead.new_request("DELETE", team.seat_path(spare_id), ""))],
  }
}

test "each route keeps matters apart" with scenarios {
  set_time_limit(5m)
  access_test.run(with_server, set_up_customer, [
    :shared_input("PUT /matters/:matter/team/:member", "member"),  // One may work on many matters.
    :shared_input("/inbox/*", "token"),  // A link works for whoever has it.
  ])
}

test "no sequence of requests breaks a rule" (seed: request_search.Seed) with scenarios {
  set_time_limit(120s)
  request_search.run(with_server, seed, set_up_customer)
}
