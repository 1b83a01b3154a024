// Closing a set, which collapses duplicate families and numbers the rest.
import tasks
import server/scenarios { start }
import ../main { with_server }
import ./steps { open_matter }

with scenarios

test "attachments follow their letter, and pages run on from set to set" {
  with_server(() => {
    team = open_matter()
    (letter, memo) = (team.upload("letter", 2), team.upload("memo"))
    (terms, invoice) = (team.upload("terms", 3, letter), team.upload("invoice", 1, letter))
    team.withhold(terms)
    expect team.close_set().text_at("last_reference") == "ACME-000007"
    expect team.close_set().text_at("error") == "nothing_waiting"

    notice = team.upload("notice", 2)
    expect team.reviewer.get("{team.path}/waiting").text_at("items.0.id") == notice
    expect team.close_set().int_at("number") == 2
    expect [letter, terms, invoice, memo, notice].map(id => team.pages_of(id))
      == ["1-2", "3-5", "6-6", "7-7", "8-9"]
    expect team.lead.get("{team.path}/sets").text_at("items.1.first_reference") == "ACME-000008"
    expect team.lead.get("{team.path}/sets/1/documents").int_at("items.size") == 4
  })
}

test "only a whole family is a duplicate, in its own set or a later one" {
  with_server(() => {
    team = open_matter()
    letter = team.upload("letter")
    _ = (team.upload("terms", 1, letter), team.upload("invoice", 1, letter))
    (alone, alone_again) = (team.upload("letter"), team.upload("letter"))
    expect team.close_set().int_at("duplicates") == 1
    expect team.pages_of(alone) == "4-4" and team.pages_of(alone_again) == "4-4"

    twin = team.upload("letter", source: "kim")
    (invoice, terms) = (team.upload("invoice", 1, twin), team.upload("terms", 1, twin))
    set = team.close_set()
    expect set.int_at("duplicates") == 3 and set.json_at("first_reference") == "null"
    expect [twin, terms, invoice].map(id => team.pages_of(id)) == ["1-1", "2-2", "3-3"]

    _ = team.upload("terms", 1, team.upload("letter"))
    expect team.close_set().int_at("originals") == 2
  })
}

test "a family in a set can't gain or lose a document" {
  with_server(() => {
    team = open_matter()
    letter = team.upload("letter")
    invoice = team.upload("invoice", 1, letter)
    _ = team.close_set()
    expect team.delete(invoice).text_at("error") == "is_numbered"
    expect team.try_upload("late", "name=a&source=jo&pages=1&parent={letter}").text_at("error")
      == "is_numbered"
  })
}

test "a set is closed by a reviewer, who can insist that nothing has come in since" {
  with_server(() => {
    team = open_matter()
    (seen, late) = (team.upload("seen"), team.upload("late"))
    expect team.accountant.post("{team.path}/sets", "").status() == 403
    expect team.reviewer.post("{team.path}/sets?reviewed_through={seen}", "").text_at("error")
      == "not_all_reviewed"
    expect team.reviewer.post("{team.path}/sets?reviewed_through={late}", "").status() == 201
  })
}

// ## Stated attachments

test "a set passes over a family until it has its stated attachments" {
  with_server(() => {
    team = open_matter()
    letter = team.upload_stating(2, "letter", 2)
    (terms, memo) = (team.upload("terms", 3, letter), team.upload("memo"))
    expect [letter, terms, memo].map(id => team.document(id).json_at("attachments_due"))
      == ["1", "null", "null"]
    expect team.close_set().int_at("originals") == 1 and team.pages_of(memo) == "1-1"
    expect team.close_set().text_at("error") == "families_incomplete"

    invoice = team.upload("invoice", 4, letter)
    refusal = team.try_upload("extra", "name=a&source=jo&pages=1&parent={letter}")
    expect refusal.status() == 409 and refusal.text_at("error") == "too_many_attachments"
    expect team.close_set().int_at("number") == 2
    expect [letter, terms, invoice].map(id => team.pages_of(id)) == ["2-3", "4-6", "7-10"]

    twin = team.upload("letter", 2)
    _ = (team.upload("terms", 3, twin), team.upload("invoice", 4, twin))
    expect team.close_set().int_at("duplicates") == 3
  })
}

test "only a letter states its attachments, and one that's deleted is due again" {
  with_server(() => {
    team = open_matter()
    letter = team.upload_stating(1, "letter")
    expect team.delete(team.upload("invoice", 1, letter)).status() == 204
    start([])
    expect team.document(letter).int_at("attachments_due") == 1
    expect team.close_set().text_at("error") == "families_incomplete"

    for bad in ["-1", "1001", "", "one", "1.5", "0&parent={letter}"] {
      expect team.try_upload("memo", "name=a&source=jo&pages=1&attachments={bad}").status() == 400
    }

    expect team.document(team.upload_stating(1_000, "memo")).int_at("attachments_due") == 1_000
  })
}

test "a reviewer names the newest waiting document, even if it will be passed over" {
  with_server(() => {
    team = open_matter()
    (memo, letter) = (team.upload_stating(0, "memo"), team.upload_stating(1, "letter"))
    path = "{team.path}/sets?reviewed_through="
    expect team.reviewer.post("{path}{memo}", "").text_at("error") == "not_all_reviewed"
    expect team.reviewer.post("{path}{letter}", "").int_at("originals") == 1
  })
}

test "requests at the same time can't give a family more or fewer attachments than stated" {
  with_server(() => {
    team = open_matter()
    letter = team.upload_stating(2, "letter")
    terms = team.upload("terms", 1, letter)
    replies = simulate(only: [], () => tasks.map_index(5, i => match i {
      0..=2 => team.try_upload("invoice {i}", "name=a&source=jo&pages=1&parent={letter}")
      3 => team.delete(terms)
      else => team.close_set()
    }))

    expect replies.all(reply => reply.status() is 201 | 204 | 409)
    attached = team.lead.get("{team.path}/documents").int_at("items.size") - 1
    expect attached <= 2 and team.document(letter).int_at("attachments_due") == 2 - attached
    _ = team.close_set()
    expect team.document(letter).json_at("set") == if attached == 2 { "1" } else { "null" }
  })
}
