// Writes that meet a crash, a power cut, a full disk or a lost reply.
import tasks
import server/scenarios { Reply }
import ../main { with_server }
import ./steps { first_redaction, open_matter, open_mistyped, Outsider, second_redaction, Team }

with scenarios

// The writes that take a file to a recipient, in order. Each has a simulation of its own, which is
// short enough to be given every single fault.
type Write = upload | close_set | hand_over

// Each write has its own idempotency key, so it's safe to send again.
fn Write.send(self, team: Team, to: Outsider) -> Reply {
  lead = team.lead.with_header("idempotency-key", @name)
  match self {
    :upload =>
      lead.call_with_bytes("POST", "{team.path}/documents?name=a.txt&source=jo&pages=3", "memo")
    :close_set => lead.post("{team.path}/sets", "")
    :hand_over => lead.post("{to.path}/handovers", "")
  }
}

// How many rows there are in the list that the write adds to.
fn Write.saved(self, team: Team, to: Outsider) -> Int {
  path = match self {
    :upload => "{team.path}/documents"
    :close_set => "{team.path}/sets"
    :hand_over => "{to.path}/handovers"
  }

  team.lead.get(path).int_at("items.size")
}

// This runs many times, each with a crash, a power cut, a full disk or a lost reply somewhere.
fn expect_kept_and_done_once(faulty: Write) {
  with_server(() => {
    team = open_matter()
    bank = team.add_recipient()
    _ = (team.upload("letter", 2), team.close_set(), team.hand_over(bank))
    for write in Write.all[..Int(faulty)] { expect write.send(team, bank).status() == 201 }

    reply = simulate(() => faulty.send(team, bank))
    if reply.end is :status(201) { expect faulty.saved(team, bank) == 2 }

    for write in Write.all { expect write.send(team, bank).status() == 201 }
    for write in Write.all { expect write.saved(team, bank) == 2 }
    expect bank.get("2").int_at("entries.size") == 1
    expect bank.get("2").text_at("entries.0.last_reference") == "ACME-000005"
    expect bank.get("2/ACME-000003.txt").body == "memo"
  })
}

test "whatever fails, an acknowledged upload is kept and a retry adds no other" {
  set_time_limit(120s)
  expect_kept_and_done_once(:upload)
}

test "whatever fails, an acknowledged set is kept and a retry adds no other" {
  set_time_limit(120s)
  expect_kept_and_done_once(:close_set)
}

test "whatever fails, an acknowledged handover is kept and a retry adds no other" {
  set_time_limit(120s)
  expect_kept_and_done_once(:hand_over)
}

test "whatever fails, an acknowledged mark keeps the file from the recipient" {
  set_time_limit(120s)
  with_server(() => {
    team = open_matter()
    bank = team.add_recipient()
    advice = team.upload("advice")
    _ = (team.close_set(), team.hand_over(bank))

    reply = simulate(() => team.mark(advice, `{"withheld":true,"reason":"Legal advice"}`))
    is_withheld = team.document(advice).json_at("withheld") != "null"
    if reply.end is :status(200) { expect is_withheld }
    expect bank.get("1/ACME-000001.txt").status() == if is_withheld { 404 } else { 200 }
  })
}

test "whatever fails, a mark that's repeated with its key doesn't undo a release" {
  set_time_limit(120s)
  with_server(() => {
    team = open_matter()
    keyed = Team { ..team, reviewer: team.reviewer.with_header("idempotency-key", "first") }
    (advice, body) = (team.upload("advice"), `{"withheld":true,"reason":"Legal advice"}`)
    first = keyed.mark(advice, body)
    team.release(advice)

    // The upload gives the disk something to refuse.
    replies = simulate(() => tasks.map_index(2, i => {
      if i == 0 {
        team.try_upload("memo", "name=a&source=jo&pages=1")
      } else {
        keyed.mark(advice, body)
      }
    }))

    if replies[1].end is :status(200) { expect replies[1].body == first.body }
    expect team.document(advice).json_at("withheld") == "null"
  })
}

test "whatever fails, an acknowledged mark on all copies counts those that are left" {
  set_time_limit(120s)
  with_server(() => {
    team = open_matter()
    copies = List.filled_by(3, _ => team.upload("advice"))
    body = `{"withheld":true,"reason":"Legal advice","all_copies":true}`
    scenarios.set_disk_fault(:full)
    expect team.mark(copies[0], body).status() == 507
    scenarios.set_disk_fault(:ok)

    reply = simulate(() => team.mark(copies[0], body))
    withheld = team.lead.get("{team.path}/withheld").int_at("items.size")
    if reply.end is :status(200) {
      expect withheld > 0 and reply.int_at("copies_left") == 3 - withheld
    }
  })
}

test "whatever fails, an acknowledged change to a redacted copy recalls the old one" {
  set_time_limit(120s)
  replacement: Text? = each(none, some(second_redaction))
  with_server(() => {
    team = open_matter()
    (bank, (_, advice)) = (team.add_recipient(), team.number_advice())
    team.redact(advice, first_redaction)
    _ = team.issue(bank)

    reply = simulate(() => {
      if replacement is some(new) { team.try_redact(advice, new) } else { team.withdraw(advice) }
    })

    saved = team.redacted_copy(advice)
    expect saved == replacement
      or (saved == first_redaction and reply.end is not :status(200 | 204))
    expect bank.redacted_copy(1) == if saved == first_redaction { saved } else { none }
  })
}

test "whatever fails, a correction is saved whole or not at all" {
  set_time_limit(120s)
  with_server(() => {
    (team, bank, _) = open_mistyped()
    _ = (team.close_set(), team.hand_over(bank))

    reply = simulate(() => team.try_correct("Acme Ltd", "ACME"))
    saved = team.title()
    expect saved == "Acme Ltd, ACME"
      or (saved == "Acem Ltd, ACEM" and reply.end is not :status(200))
    expect bank.get("1/ACEM-000001.txt").body == "letter"
  })
}
