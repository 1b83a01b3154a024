// Withholding and releasing documents, and the reasons that recipients are shown.
import json
import server/scenarios { start }
import ../main { with_server }
import ../model { Reason }
import ./steps { conflict_in, open_matter, Outsider, sign_up, Team }

with scenarios

test "a reviewer withholds a document with a reason, and an accountant can't undo that" {
  with_server(() => {
    team = open_matter()
    (advice, _) = (team.upload("advice"), team.upload("letter"))
    for bad in [`{}`, `{"withheld":true}`, `{"withheld":false,"reason":"No"}`] {
      expect team.mark(advice, bad).status() == 400
    }

    team.withhold(advice)
    log = team.accountant.get("{team.path}/withheld")
    expect log.int_at("items.size") == 1
      and log.text_at("items.0.withheld.reason") == "Legal advice"
    expect team.accountant.put("{team.path}/documents/{advice}/mark", `{"withheld":false}`).status()
      == 403
    expect team.delete(advice).text_at("error") == "is_withheld"

    team.release(advice)
    expect team.accountant.get("{team.path}/withheld").int_at("items.size") == 0
  })
}

test "identical bytes that are marked both ways are listed until every copy agrees" {
  with_server(() => {
    team = open_matter()
    copies = [
      team.upload("advice"),
      team.upload("advice"),
      team.upload("advice", 1, team.upload("letter")),
    ]
    team.withhold(copies[0])
    team.withhold(copies[1])

    conflicts = team.reviewer.get("{team.path}/conflicts")
    expect conflicts.int_at("items.size") == 1
    expect conflicts.json_at("items.0.withheld") == json.encode(copy copies[..2])
    expect conflicts.json_at("items.0.releasable") == json.encode(copy copies[2..])

    _ = team.mark(copies[0], `{"withheld":true,"reason":"Legal advice","all_copies":true}`)
    expect team.reviewer.get("{team.path}/conflicts").int_at("items.size") == 0
    expect team.reviewer.get("{team.path}/withheld").int_at("items.size") == 3
  })
}

test "conflicts are listed a page at a time, passing over copies that agree" {
  with_server(() => {
    team = open_matter()
    ids = ["A", "A", "B", "B", "C", "C"].map(contents => team.upload(contents))
    for at in [0, 1, 2, 4] { team.withhold(ids[at]) }

    path = "{team.path}/conflicts?limit="
    first = team.reviewer.get("{path}1")
    second = team.reviewer.get("{path}1&from={first.text_at("next")}")
    for (listed, at) in [(first, 2), (second, 4)] {
      expect listed.int_at("items.size") == 1
      expect listed.json_at("items.0.withheld") == json.encode([ids[at]])
      expect listed.json_at("items.0.releasable") == json.encode([ids[at + 1]])
    }

    expect second.json_at("next") == "null"
    expect [0, 1_001, 1_000].map(limit => team.reviewer.get("{path}{limit}").status())
      == [400, 400, 200]
  })
}

test "a null all_copies is refused before the caller's role is looked at" {
  with_server(() => {
    team = open_matter()
    path = "{team.path}/documents/{team.upload("advice")}/mark"
    (stranger, _) = sign_up("bo")
    for (caller, status) in [(team.reviewer, 200), (team.accountant, 403), (stranger, 404)] {
      refusal = caller.put(path, `{"withheld":true,"reason":"Legal advice","all_copies":null}`)
      expect refusal.status() == 400 and refusal.text_at("error") == "bad_request"
      expect refusal.text_at("field") == "all_copies"
      expect caller.put(path, `{"withheld":true,"reason":"Legal advice"}`).status() == status
    }
  })
}

// ## Reasons

// Checks each form of handover 1, whose second item is a placeholder from page 3.
fn expect_corrected(team: Team, to: Outsider, reason: Str) {
  expect to.get("1").text_at("entries.1.status") == "withheld"
  paths = ["1", "1/index.html", "1/index.csv", "1/ACME-000003-withheld.txt"]
  for reply in paths.map(path => to.get(path)) + [team.lead.get("{to.path}/handovers/1")] {
    expect reply.contains(reason) and not reply.contains("Says too much")
  }
}

fn Team.reason_for(self, id: Str) -> Text { @document(id).text_at("withheld.reason") }

test "a corrected reason reaches an issued placeholder, and outlasts a release" {
  with_server(() => {
    team = open_matter()
    bank = team.add_recipient()
    advice = team.upload("advice", 3, team.upload("letter", 2))
    team.withhold(advice, "Says too much")
    _ = (team.close_set(), team.hand_over(bank))
    team.withhold(advice, "Legal advice")
    expect_corrected(team, bank, "Legal advice")
    expect team.hand_over(bank).text_at("error") == "nothing_new"

    for _ in 0..each(1, 2) { team.release(advice) }
    start([])
    expect_corrected(team, bank, "Legal advice")
    expect team.issue(bank) == (1, 0, 0)
    expect bank.get("2").text_at("entries.0.first_reference") == "ACME-000003"
    expect bank.get("2").text_at("entries.0.last_reference") == "ACME-000005"

    team.withhold(advice, "Personal data")
    expect_corrected(team, bank, "Personal data")
    expect bank.get("2").text_at("entries.0.status") == "recalled"
    expect bank.get("2").text_at("entries.0.reason") == "Personal data"
  })
}

test "a reason that another copy shares isn't corrected without all_copies" {
  with_server(() => {
    team = open_matter()
    bank = team.add_recipient()
    copies = [team.upload("letter"), team.upload("letter")]
    team.withhold(copies[1], "Advice on suing Mr X", all_copies: true)
    _ = (team.close_set(), team.hand_over(bank))
    for id in copies {
      refusal = team.try_withhold(id, "Legal advice")
      expect conflict_in(refusal) == "reason_shared"
      expect refusal.text_at("message").contains("all_copies")
    }

    expect copies.all(id => team.reason_for(id) == "Advice on suing Mr X")
    team.withhold(copies[1], "Legal advice", all_copies: true)
    for body in bank.indexes(1) + [bank.get("1/ACME-000001-withheld.txt").body] {
      expect body.contains("Legal advice") and not body.contains("Mr X")
    }
  })
}

test "all_copies is only needed to replace a shared reason, and may be false" {
  with_server(() => {
    (team, other) = (open_matter(), open_matter("other"))
    (a, b) = (team.upload("letter"), team.upload("letter"))
    for id in [a, b, b] { team.withhold(id, "One") }
    expect conflict_in(team.try_withhold(b, "Two")) == "reason_shared"
    expect team.mark(b, `{"withheld":true,"reason":"Two","all_copies":null}`).status() == 400
    team.withhold(b, "Two", all_copies: false)
    expect team.reason_for(a) == "One" and team.reason_for(b) == "Two"

    // Other bytes and other matters don't count.
    team.withhold(team.upload("memo"), "Two")
    other.withhold(other.upload("letter"), "Two")
    for reason in ["Three", "One"] { team.withhold(b, reason) }
    team.release(b)
    expect team.mark(a, `{"withheld":false,"reason":null}`).status() == 200
  })
}

// The three copies are an original, its duplicate and one that's waiting.
test "a corrected reason only stays on another copy if all_copies is false" (
  marks: [(u8, Reason, Bool?); 8],
) {
  with_server(() => {
    team = open_matter()
    var copies = List.filled_by(2, _ => team.upload("letter"))
    _ = team.close_set()
    copies.push(team.upload("letter"))
    team.withhold(copies[0], all_copies: true)
    for (pick, reason, all_copies) in marks {
      id = copies[Int(pick) % 3]
      was = team.reason_for(id)
      is_corrected =
        team.try_withhold(id, reason.name, all_copies).status() == 200 and reason.name != was
      expect team.reason_for(id) == if is_corrected { reason.name } else { was }
      if is_corrected and all_copies != false {
        expect copies.all(other => team.reason_for(other) != was)
      }
    }
  })
}

test "a recalled item has its own document's reason, or else the first withheld copy's" {
  with_server(() => {
    team = open_matter()
    bank = team.add_recipient()
    letter = team.upload("letter", 2)
    team.withhold(team.upload("advice", 3, letter))
    _ = team.close_set()
    alone = team.upload("letter", 2)
    _ = (team.close_set(), team.hand_over(bank))
    expect team.pages_of(alone) == "6-7"

    _ = team.mark(alone, `{"withheld":true,"reason":"Says too much","all_copies":true}`)
    team.withhold(alone, "Personal data", all_copies: false)
    expect bank.standing(1, 0) == "recalled: Says too much"
    expect bank.standing(1, 2) == "recalled: Personal data"

    team.release(letter)
    for entry in [0, 2] { expect bank.standing(1, entry) == "recalled: Personal data" }
  })
}
