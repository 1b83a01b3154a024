// Issuing a handover, and what its recipient can download.
import tasks
import server/scenarios { anonymous }
import ../main { with_server }
import ./steps { open_matter, page_number }

with scenarios

test "each recipient is handed what's in a set and they haven't had yet" {
  with_server(() => {
    team = open_matter()
    (bank, court) = (team.add_recipient(), team.add_recipient("Court"))
    advice = team.upload("advice", 1, team.upload("letter"))
    team.withhold(advice)
    expect team.hand_over(bank).text_at("error") == "nothing_new"

    _ = team.close_set()
    expect team.reviewer.post("{bank.path}/handovers", "").status() == 403
    expect team.issue(bank) == (1, 0, 1)
    expect team.hand_over(bank).text_at("error") == "nothing_new"

    _ = (team.upload("memo"), team.upload("memo"))
    _ = team.close_set()
    expect team.issue(bank) == (1, 0, 0)
    expect team.issue(court) == (2, 0, 1)

    team.release(advice)
    expect team.issue(bank) == (1, 0, 0)
    expect anonymous().get(bank.link).int_at("handovers.size") == 3
    expect team.reviewer.get("{court.path}/handovers").int_at("items.0.through_set") == 2
  })
}

test "a handover is blocked while identical bytes are marked both ways" {
  with_server(() => {
    team = open_matter()
    bank = team.add_recipient()
    (attached, loose) = (team.upload("advice", 1, team.upload("letter")), team.upload("advice"))
    team.withhold(loose)
    _ = team.close_set()
    expect team.hand_over(bank).text_at("error") == "marks_conflict"

    team.withhold(attached)
    waiting = team.upload("advice")
    expect team.hand_over(bank).text_at("error") == "marks_conflict"
    expect anonymous().get(bank.link).int_at("handovers.size") == 0

    team.withhold(waiting)
    expect team.issue(bank) == (1, 0, 2)
  })
}

// This runs many times, with the server's tasks in another order.
test "requests at the same time don't number or send anything twice" {
  with_server(() => {
    team = open_matter()
    bank = team.add_recipient()
    letter = team.upload("letter", 2)
    replies = simulate(only: [], () => tasks.map_index(5, i => match i {
      0 => team.try_upload("invoice", "name=a&source=jo&pages=3&parent={letter}")
      1 | 2 => team.close_set()
      else => team.hand_over(bank)
    }))

    // The attachment either got in before the set was closed, or was refused.
    is_attached = replies[0].status() == 201
    expect is_attached or replies[0].text_at("error") == "is_numbered"
    sets = team.lead.get("{team.path}/sets")
    expect sets.int_at("items.size") == 1
    expect sets.int_at("items.0.pages") == if is_attached { 5 } else { 2 }

    _ = team.hand_over(bank)
    inbox = anonymous().get(bank.link)
    expect inbox.int_at("handovers.size") == 1
    expect inbox.int_at("handovers.0.files") == if is_attached { 2 } else { 1 }
  })
}

// ## Downloads

test "a handover has an index, its files, and placeholders that give nothing away" {
  with_server(() => {
    team = open_matter()
    bank = team.add_recipient()
    for source in ["jo", "kim"] {
      team.withhold(
        team.upload("secret", 3, team.upload("letter", 2, source: source), source: "solicitor")
      )
    }

    _ = (team.close_set(), team.hand_over(bank))
    listed = bank.get("1")
    expect listed.int_at("entries.size") == 2
    expect listed.text_at("entries.0.name") == "letter.txt"
    expect listed.json_at("entries.0.sources") == `["jo","kim"]`
    expect listed.text_at("entries.1.status") == "withheld"
    expect listed.text_at("entries.1.parent_reference") == "ACME-000001"
    expect not listed.contains("secret") and not listed.contains("solicitor")
    expect team.reviewer.get("{bank.path}/handovers/1").body == listed.body

    expect bank.get("1/ACME-000001.txt").body == "letter"
    expect bank.get("1/ACME-000003-withheld.txt").body == """
      WITHHELD

      References: ACME-000003 to ACME-000005
      Pages: 3
      Attached to: ACME-000001
      Reason: Legal advice

      """
    for path in [
      "1/ACME-000003.txt", "1/ACME-000002.txt", "1/ACME-000001", "2/ACME-000001.txt", "2", "0",
    ] {
      expect bank.get(path).status() == 404
    }

    expect team.add_recipient("Court").get("1/ACME-000001.txt").status() == 404
  })
}

test "a later release or duplicate leaves an earlier handover as it was" {
  with_server(() => {
    team = open_matter()
    bank = team.add_recipient()
    (_, advice) = (team.upload("letter"), team.upload("advice"))
    team.withhold(advice)
    _ = (team.close_set(), team.hand_over(bank))
    first = bank.get("1").body

    team.release(advice)
    _ = (team.upload("letter", source: "kim"), team.close_set(), team.hand_over(bank))
    expect bank.get("1").body == first and bank.get("1/ACME-000002.txt").status() == 404
    expect bank.get("2").int_at("entries.size") == 1
    expect bank.get("2/ACME-000002.txt").body == "advice"
  })
}

test "withholding any copy of a file recalls it from the handovers that had it" {
  with_server(() => {
    team = open_matter()
    bank = team.add_recipient()
    _ = (team.upload("advice"), team.close_set(), team.hand_over(bank))
    late_copy = team.upload("advice")
    team.withhold(late_copy)
    expect bank.get("1/ACME-000001.txt").status() == 404
    expect bank.get("1").text_at("entries.0.status") == "recalled"
      and not bank.get("1").contains("advice.txt")
    expect bank.get("1/ACME-000001-withheld.txt").contains("after the handover was issued")

    team.release(late_copy)
    expect bank.get("1/ACME-000001.txt").body == "advice"
  })
}

test "the index comes as a page and a spreadsheet, in which a file's name can't run" {
  with_server(() => {
    team = open_matter()
    bank = team.add_recipient()
    team.withhold(team.upload("secret", 3, team.upload("=<b>", 2)))
    _ = (team.close_set(), team.hand_over(bank))

    (web_page, sheet) = (bank.get("1/index.html"), bank.get("1/index.csv"))
    expect web_page.body.contains(`<a href="./ACME-000003-withheld.txt">ACME-000003</a>`)
    expect web_page.body.contains("=&lt;b&gt;.txt") and not web_page.contains("secret")
    expect sheet.body.contains("'=<b>.txt")
    expect sheet.body.lines()[2]
      == "ACME-000003,ACME-000005,3,ACME-000001,1,withheld,ACME-000003-withheld.txt,Legal advice,,,"
    for reply in [web_page, sheet, bank.get("1/ACME-000001.txt")] {
      expect reply.header("cache-control").contains("no-store")
    }
  })
}

test "an index of several batches has each item once" {
  with_server(() => {
    team = open_matter()
    bank = team.add_recipient()
    count = each(200, 201)
    for i in 0..count { _ = team.upload("memo {i}") }
    _ = (team.close_set(), team.hand_over(bank))
    listed = bank.get("1")
    expect listed.int_at("entries.size") == count
    expect page_number(listed.text_at("entries.{count - 1}.first_reference")) == count
    expect bank.get("1/index.csv").body.lines().size == 1 + count
  })
}

test "the team sees who withheld, closed and issued, and a recipient doesn't" {
  with_server(() => {
    team = open_matter()
    bank = team.add_recipient()
    team.withhold(team.upload("advice"))
    _ = (team.lead.post("{team.path}/sets", ""), team.hand_over(bank))
    ids = team.ids
    expect team.lead.get("{team.path}/documents").text_at("items.0.withheld.by") == ids.reviewer
    expect team.lead.get("{team.path}/sets").text_at("items.0.closed_by") == ids.lead
    expect team.lead.get("{bank.path}/handovers").text_at("items.0.issued_by") == ids.accountant

    paths = ["", "/1", "/1/index.html", "/1/index.csv", "/1/ACME-000001-withheld.txt"]
    for reply in paths.map(path => anonymous().get("{bank.link}{path}")) {
      expect reply.status() == 200
      expect [ids.lead, ids.accountant, ids.reviewer].all(id => not reply.contains(id))
    }

    sheet = bank.get("1/index.csv").bytes()
    expect sheet.starts_with([0xEF, 0xBB, 0xBF]) and sheet[3..].starts_with("first_reference,")
  })
}
