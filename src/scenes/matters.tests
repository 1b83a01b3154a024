// Opening a matter, choosing its team, and correcting its company name and prefix.
import tasks
import server/scenarios { anonymous, power_loss, start }
import ../main { with_server }
import ./steps { conflict_in, details, first_redaction, open_matter, open_mistyped, sign_up, Team }

with scenarios

test "a matter needs a member, a company and a plain prefix" {
  with_server(() => {
    (ann, _) = sign_up("ann")
    body = `{"company":"Acme Ltd","prefix":"ACME"}`
    expect ann.post("/matters", body).text_at("prefix") == "ACME"
    expect anonymous().post("/matters", body).status() == 401
    expect ann.post("/matters", body.replace("Acme Ltd", " ")).status() == 400
    for prefix in ["", "acme", "A/B", "ABCDEFGHIJKLM"] {
      expect ann.post("/matters", body.replace("ACME", prefix)).status() == 400
    }
  })
}

test "the lead decides who is on the team, and can't be replaced" {
  with_server(() => {
    team = open_matter()
    (bo, bo_id) = sign_up("bo")
    expect bo.get(team.path).status() == 404 and bo.get("/matters").int_at("items.size") == 0
    expect team.reviewer.put(team.seat_path(bo_id), `{"role":"reviewer"}`).status() == 403

    expect team.set_role(bo_id, "reviewer").text_at("name") == "bo"
    expect bo.get("/matters").text_at("items.0.company") == "acme Ltd"
    listed = bo.get("{team.path}/team")
    expect List.filled_by(listed.int_at("items.size"), at => listed.text_at("items.{at}.id"))
      == [team.ids.lead, team.ids.accountant, team.ids.reviewer, bo_id]
    expect team.dismiss(bo_id).status() == 204
    expect bo.get(team.path).status() == 404

    expect team.dismiss(team.ids.lead).status() == 409
    expect team.set_role(team.ids.lead, "reviewer").status() == 409
    expect team.set_role(bo_id, "lead").status() == 409
    expect team.set_role("nobody", "reviewer").status() == 404
  })
}

// ## Corrections

test "the lead corrects a matter's company and prefix, and that outlasts a restart" {
  with_server(() => {
    (team, _, _) = open_mistyped()
    reply = team.try_correct("Acme Ltd", "ACME")
    expect reply.status() == 200 and "/matters/{reply.text_at("id")}" == team.path
    power_loss()
    start([])
    expect team.title() == "Acme Ltd, ACME" and team.lead.get(team.path).body == reply.body
    expect team.accountant.get("/matters").json_at("items") == "[{reply.body}]"
  })
}

test "a set that's closed after a correction has the new prefix" {
  with_server(() => {
    (team, bank, _) = open_mistyped()
    team.correct("Acme Ltd", "ACME")
    set = team.close_set()
    expect set.text_at("first_reference") == "ACME-000001"
    expect set.text_at("last_reference") == "ACME-000005"
    expect team.issue(bank) == (1, 0, 1)
    expect bank.get("1/ACME-000001.txt").body == "letter"
    expect bank.get("1/ACME-000003-withheld.txt").body.contains("Attached to: ACME-000001\n")
    expect bank.get("1/ACEM-000001.txt").status() == 404
    for body in bank.indexes(1) {
      expect not body.contains("ACEM") and not body.contains("Acem")
    }
  })
}

test "a set takes the latest of two corrections, and a redacted copy outlasts both" {
  with_server(() => {
    (team, bank, advice) = open_mistyped()
    expect team.try_redact(advice, first_redaction, "name=minutes.pdf&pages=3").status() == 200
    for prefix in ["ACME", "AC2027"] { team.correct("Acme Ltd", prefix) }
    _ = (team.close_set(), team.hand_over(bank))
    expect bank.get("1/AC2027-000001.txt").body == "letter"
    expect bank.get("1/AC2027-000003-redacted.pdf").body == first_redaction
  })
}

test "a corrected company shows in earlier handovers, and makes no other due" {
  with_server(() => {
    (team, bank, _) = open_mistyped()
    _ = team.close_set()
    issued_at = team.hand_over(bank).text_at("issued_at")
    company = "A & B Realisations Ltd"
    team.correct(company, "ACEM")
    expect anonymous().get(bank.link).text_at("company") == company
    for listed in [bank.get("1"), team.reviewer.get("{bank.path}/handovers/1")] {
      expect listed.text_at("handover.company") == company
      expect listed.text_at("handover.issued_at") == issued_at
    }

    web_page = bank.get("1/index.html").body
    expect web_page.contains("<h1>A &amp; B Realisations Ltd: handover 1 to Bank</h1>")
    expect not web_page.contains("A & B") and not web_page.contains("Acem")
    expect conflict_in(team.hand_over(bank)) == "nothing_new"

    saved = scenarios.stored_rows()
    team.correct(company, "ACEM")
    expect scenarios.stored_rows() == saved
  })
}

test "a corrected prefix changes no reference that has been issued" {
  with_server(() => {
    (team, bank, _) = open_mistyped()
    _ = (team.close_set(), team.hand_over(bank))
    lists = ["team", "documents", "sets", "recipients"].map(list => "{team.path}/{list}")
    (listed, indexes) = (lists.map(path => team.lead.get(path).body), bank.indexes(1))
    placeholder = bank.get("1/ACEM-000003-withheld.txt").body

    team.correct("Acem Ltd", "ACME")
    start([])
    expect team.title() == "Acem Ltd, ACME"
    expect lists.map(path => team.lead.get(path).body) == listed and bank.indexes(1) == indexes
    expect bank.get("1/ACEM-000001.txt").body == "letter"
    expect bank.get("1/ACEM-000003-withheld.txt").body == placeholder
    expect bank.get("1/ACME-000001.txt").status() == 404
    expect conflict_in(team.hand_over(bank)) == "nothing_new"
  })
}

test "pages run on under a new prefix, and an item's duplicate, copy and release keep the old one" {
  with_server(() => {
    (team, bank, advice) = open_mistyped()
    _ = team.close_set()
    team.correct("Acme Ltd", "ACME")
    twin = team.upload("advice", 3, team.upload("letter", 2))
    team.withhold(twin)
    team.redact(twin, first_redaction)
    _ = team.upload("memo")
    expect team.close_set().text_at("first_reference") == "ACME-000006"
    expect team.document(twin).text_at("first_reference") == "ACEM-000003"

    expect team.issue(bank) == (2, 1, 0)
    expect bank.get("1/ACEM-000001.txt").body == "letter"
    expect bank.get("1/ACEM-000003-redacted.pdf").body == first_redaction
    expect bank.get("1/ACME-000006.txt").body == "memo"
    expect bank.get("1/ACEM-000006.txt").status() == 404

    for id in [advice, twin] { team.release(id) }
    expect team.issue(bank) == (1, 0, 0)
    expect bank.get("2/ACEM-000003.txt").body == "advice"
  })
}

test "nobody but the lead can correct a matter" {
  with_server(() => {
    (team, _, _) = open_mistyped()
    body = details("Acme Ltd", "ACME")
    expect team.accountant.put(team.path, body).status() == 403
    expect team.reviewer.put(team.path, body).status() == 403
    expect open_matter("other").lead.put(team.path, body).status() == 404
    expect anonymous().put(team.path, body).status() == 401
    expect team.title() == "Acem Ltd, ACEM"
  })
}

test "a correction needs a valid company and prefix, and takes no query field" {
  with_server(() => {
    (team, _, _) = open_mistyped()
    for body in [`{"company":"Acme Ltd"}`, `{"prefix":"ACME"}`] {
      expect team.lead.put(team.path, body).status() == 400
    }

    for prefix in ["", "acme", "AC-ME", "ABCDEFGHIJKLM"] {
      expect team.try_correct("Acme Ltd", prefix).status() == 400
    }

    for company in ["a".repeat(256), " ", ""] {
      expect team.try_correct(company, "ACME").status() == 400
    }

    forced = team.lead.put("{team.path}?force=1", details("Acme Ltd", "ACME"))
    expect forced.status() == 400 and forced.text_at("error") == "unknown_name"
    expect team.title() == "Acem Ltd, ACEM"
    team.correct("a".repeat(255), "ABCDEFGHIJKL")
  })
}

test "a correction touches no other matter, even one with the same name and prefix" {
  with_server(() => {
    (team, _, _) = open_mistyped()
    id = team.lead.post("/matters", details("Acme Ltd", "ACME")).text_at("id")
    team.correct("Acme Ltd", "ACME")
    team.correct("Acme Holdings Ltd", "AH")
    expect team.title() == "Acme Holdings Ltd, AH"
    second = team.lead.get("/matters/{id}")
    expect second.text_at("company") == "Acme Ltd" and second.text_at("prefix") == "ACME"
  })
}

test "a correction that's retried with its key doesn't undo a later one" {
  with_server(() => {
    (team, _, _) = open_mistyped()
    keyed = Team { ..team, lead: team.lead.with_header("idempotency-key", "first") }
    first = keyed.try_correct("Acme Ltd", "ACME")
    team.correct("Acme Holdings Ltd", "AH")
    retry = keyed.try_correct("Acme Ltd", "ACME")
    expect retry.status() == 200 and retry.body == first.body
    expect conflict_in(keyed.try_correct("Acme Ltd", "AC")) == "key_reused"
    expect team.title() == "Acme Holdings Ltd, AH"
  })
}

test "corrections at the same time as a set are each whole, and leave its references" {
  with_server(() => {
    (team, bank, _) = open_mistyped()
    replies = simulate(only: [], () => tasks.map_index(4, i => match i {
      0 => team.try_correct("Acme Ltd", "ACME")
      1 => team.try_correct("Acme Holdings Ltd", "AH")
      2 => team.close_set()
      else => team.hand_over(bank)
    }))

    expect replies[0].text_at("prefix") == "ACME" and replies[1].text_at("prefix") == "AH"
    expect team.title() is "Acme Ltd, ACME" | "Acme Holdings Ltd, AH"
    expect team.lead.get("{team.path}/sets").json_at("items.0") == replies[2].body
    _ = team.hand_over(bank)
    expect bank.get("1/{replies[2].text_at("first_reference")}.txt").body == "letter"
  })
}
