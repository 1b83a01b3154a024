// The limits that NOTES.md gives. slow/full_matter.py reaches the one on a matter's documents.
import json
import server/scenarios { anonymous, wait }
import ../main { with_server }
import ./steps { Few, first_redaction, open_matter, sign_up }

with scenarios

test "a name takes 255 bytes, a source 1,000 and a reason 500" {
  with_server(() => {
    team = open_matter()
    (name, source, reason) = ("n".repeat(255), "s".repeat(1_000), "r".repeat(500))
    id = team.try_upload("memo", "name={name}&source={source}&pages=1").text_at("id")
    expect team.try_upload("memo", "name={name}n&source={source}&pages=1").status() == 400
    expect team.try_upload("memo", "name={name}&source={source}s&pages=1").status() == 400

    mark = json.object().put("withheld", true)
    expect team.mark(id, mark.put("reason", reason).finish()).status() == 200
    expect team.mark(id, mark.put("reason", "{reason}r").finish()).status() == 400
  })
}

test "a letter takes 1,000 attachments, and its duplicate is still found" {
  set_time_limit(120s)
  with_server(() => {
    team = open_matter()
    (letter, twin) = (team.upload("letter"), team.upload("letter"))
    ids = List.filled_by(1_000, i => team.upload("page {i}", 1, letter))
    one_more = "name=a&source=jo&pages=1&parent={letter}"
    expect team.try_upload("page 0", one_more).text_at("error") == "too_many_attachments"

    // The limit is for each letter, and deleting an attachment makes room.
    for i in reverse 0..1_000 { _ = team.upload("page {i}", 1, twin) }
    expect team.delete(ids[0]).status() == 204
    expect team.try_upload("page 0", one_more).status() == 201

    set = team.close_set()
    expect set.int_at("originals") == 1_001 and set.int_at("duplicates") == 1_001
  })
}

test "a team takes 1,000 members" {
  set_time_limit(120s)
  with_server(() => {
    team = open_matter()
    ids = List.filled_by(998, i => {
      if i == 500 { wait(1h) }  // One address can only sign up 600 members in an hour.
      sign_up("member-{i}").1
    })

    for id in ids[1..] { expect team.set_role(id, "reviewer").status() == 200 }
    expect team.set_role(ids[0], "reviewer").text_at("error") == "team_full"
    expect open_matter("other").set_role(ids[0], "reviewer").status() == 200

    // A full team's roles can still change, and dismissing a member makes room.
    expect team.set_role(ids[1], "accountant").status() == 200
    expect team.dismiss(ids[1]).status() == 204
    expect team.set_role(ids[0], "reviewer").status() == 200
  })
}

test "a matter takes 1,000 recipients" {
  set_time_limit(120s)
  with_server(() => {
    team = open_matter()
    banks = List.filled_by(1_000, i => team.add_recipient("Bank {i}"))
    expect team.accountant.post("{team.path}/recipients", `{"name":"Court"}`).text_at("error")
      == "too_many_recipients"
    expect team.accountant.post("{banks[0].path}/link", "").status() == 201
    expect anonymous().get(open_matter("other").add_recipient().link).status() == 200
  })
}

test "a member leads 1,000 matters, not counting those that they only work on" {
  set_time_limit(120s)
  with_server(() => {
    team = open_matter()
    body = `{"company":"Acme Ltd","prefix":"ACME"}`
    for _ in 0..1_000 { expect team.reviewer.post("/matters", body).status() == 201 }
    expect team.reviewer.post("/matters", body).text_at("error") == "too_many_matters"
    expect team.lead.post("/matters", body).status() == 201
  })
}

// ## A full server

// This leaves out the library's own tables, such as its list of files.
fn count_changed(before: [scenarios.StoredRow], after: [scenarios.StoredRow]) -> Int {
  changed = before.filter(row => not after.has(row)) + after.filter(row => not before.has(row))
  Set.of(changed.map(row => "{row.table} {row.key}")).count(id => not id.starts_with("kit_"))
}

// A full server's reserve only takes a small change.
test "taking access away changes one row, however many links, copies and handovers it ends" (
  links: Few,
  copies: Few,
) {
  with_server(() => {
    team = open_matter()
    (letter, advice) = team.number_advice()
    team.redact(advice, first_redaction)
    for _ in 0..copies { _ = team.number_advice() }
    banks = List.filled_by(links + 1, _ => team.add_recipient())
    for bank in banks { _ = team.issue(bank) }

    seat = team.seat_path(team.ids.accountant)
    for write in [
      team.lead.new_request(
        "PUT",
        "{team.path}/documents/{letter}/mark",
        `{"withheld":true,"reason":"A"}`,
      ),
      team.lead.new_request("DELETE", team.redacted_path(advice), ""),
      team.lead.new_request("POST", "{banks[0].path}/link", ""),
      team.lead.new_request("DELETE", "{banks[0].path}/link", ""),
      team.lead.new_request("PUT", seat, `{"role":"reviewer"}`),
      team.lead.new_request("DELETE", seat, ""),
    ] {
      before = scenarios.stored_rows()
      expect write.send().status() < 300
      expect count_changed(before, scenarios.stored_rows()) == 1
    }

    expect banks.all(bank => anonymous().get(bank.link).status() == 404)
  })
}
