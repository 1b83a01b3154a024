// Redacted copies, as the team changes them and as they're handed over.
import json
import tasks
import server/scenarios { anonymous, power_loss, start }
import ../main { with_server }
import ./steps {
  conflict_in, first_redaction, full_advice, hash_of, open_matter, second_redaction, sign_up, Team,
}

with scenarios

test "a redacted copy is put, replaced and withdrawn for every document with those bytes" {
  with_server(() => {
    (team, other) = (open_matter(), open_matter("other"))
    ((letter, advice), (_, elsewhere)) = (team.number_advice(), other.number_advice())
    reply = team.try_redact(advice, first_redaction)
    expect reply.status() == 200 and reply.text_at("redacted.name") == "minutes.PDF"
    power_loss()
    start([])
    expect team.document(advice).body == reply.body

    later = team.upload(full_advice, 3)
    expect team.redacted_copy(advice) == first_redaction
      and team.redacted_copy(later) == first_redaction
    expect team.redacted_copy(letter) is none and other.redacted_copy(elsewhere) is none
    expect team.lead.get("{team.path}/documents").int_at("items.size") == 3

    team.redact(advice, second_redaction)
    expect team.redacted_copy(later) == second_redaction
    expect team.withdraw(later).status() == 204
    expect team.redacted_copy(advice) is none and team.withdraw(advice).status() == 404
  })
}

test "the team reads a redacted copy, and only a reviewer or the lead changes it" {
  with_server(() => {
    team = open_matter()
    (_, advice) = team.number_advice()
    Team { ..team, reviewer: team.lead }.redact(advice, first_redaction)
    (stranger, _) = sign_up("bo")
    for (caller, status) in [(team.accountant, 403), (stranger, 404)] {
      acting = Team { ..team, reviewer: caller }
      expect acting.try_redact(advice, second_redaction).status() == status
      expect acting.withdraw(advice).status() == status
    }

    expect stranger.get(team.redacted_path(advice)).status() == 404
    expect team.redacted_copy(advice) == first_redaction
  })
}

test "a redacted copy needs a withheld original, its page count and bytes that aren't withheld" {
  with_server(() => {
    team = open_matter()
    (letter, advice) = team.number_advice()
    team.redact(advice, first_redaction)
    team.withhold(team.upload("opinion"))
    unmarked = team.upload(full_advice, 3)
    for contents in [second_redaction, full_advice] {
      for id in [letter, unmarked] {
        expect conflict_in(team.try_redact(id, contents)) == "not_withheld"
      }

      expect conflict_in(team.try_redact(advice, contents, "name=a&pages=2")) == "pages_differ"
    }

    for contents in [full_advice, "opinion"] {
      expect conflict_in(team.try_redact(advice, contents)) == "bytes_withheld"
    }

    for bad in [
      "pages=3", "name=&pages=3", "name=a", "name=a&pages=0", "name=a&pages=3&source=Jo",
    ] {
      expect team.try_redact(advice, second_redaction, bad).status() == 400
    }

    longest = "pages=3&name={"n".repeat(255)}"
    expect team.try_redact(advice, second_redaction, "{longest}n").status() == 400
    expect team.try_redact("nothing", second_redaction).status() == 404
    expect team.redacted_copy(advice) == first_redaction
    expect team.try_redact(advice, second_redaction, longest).status() == 200
  })
}

test "an empty redacted copy is refused, though an empty document isn't" {
  with_server(() => {
    team = open_matter()
    (bank, advice, query) = (team.add_recipient(), team.upload("advice"), "name=r.pdf&pages=1")
    expect conflict_in(team.try_redact(advice, "", query)) == "not_withheld"
    team.withhold(advice)
    expect team.try_redact(advice, "good", query).status() == 200
    _ = (team.close_set(), team.issue(bank))

    refusal = team.try_redact(advice, "", query)
    expect refusal.status() == 400 and refusal.text_at("error") == "empty_file"
    expect conflict_in(team.try_redact(advice, "", "name=r.pdf&pages=2")) == "pages_differ"
    expect bank.get("1/ACME-000001-redacted.pdf").body == "good"
    expect conflict_in(team.hand_over(bank)) == "nothing_new"
    expect team.try_redact(advice, "X", query).status() == 200

    empty = team.try_upload("", "name=a&source=jo&pages=1")
    expect empty.status() == 201
    team.withhold(empty.text_at("id"))
    expect team.try_redact(advice, "", query).body == refusal.body
  })
}

test "a redacted copy outlasts a release, but not a fresh withholding" {
  with_server(() => {
    team = open_matter()
    (_, advice) = team.number_advice()
    twin = team.upload(full_advice, 3)
    team.redact(advice, first_redaction)

    // One of the two is withheld throughout.
    team.withhold(advice, "Privileged")
    team.withhold(twin)
    team.release(advice)
    team.withhold(advice)
    expect team.redacted_copy(advice) == first_redaction

    for id in [advice, twin, twin] { team.release(id) }
    expect team.redacted_copy(advice) == first_redaction

    mark = json.object().put("withheld", true).put("reason", "Personal data")
    reply = team.mark(twin, mark.put("all_copies", each(false, true)).finish())
    expect reply.json_at("document.redacted") == "null" and team.redacted_copy(advice) is none
  })
}

test "a redacted copy goes with the last document that has its original's bytes" {
  with_server(() => {
    team = open_matter()
    (advice, twin) = (team.upload(full_advice, 3), team.upload(full_advice, 3))
    team.withhold(advice)
    team.redact(advice, first_redaction)
    team.release(advice)
    expect team.delete(advice).status() == 204 and team.redacted_copy(twin) == first_redaction
    expect team.delete(twin).status() == 204
    expect team.redacted_copy(team.upload(full_advice, 3)) is none
  })
}

// ## In handovers

test "a redacted copy is handed over under its original's references" {
  with_server(() => {
    team = open_matter()
    (bank, (_, advice)) = (team.add_recipient(), team.number_advice())
    team.redact(advice, first_redaction)
    expect team.issue(bank) == (1, 1, 0)
    start([])
    expect anonymous().get(bank.link).int_at("handovers.0.redacted") == 1
    expect team.lead.get("{bank.path}/handovers").int_at("items.0.redacted") == 1

    (listed, web_page, sheet) = (bank.get("1"), bank.get("1/index.html"), bank.get("1/index.csv"))
    expect bank.standing(1, 1) == "redacted: Legal advice"
    expect listed.text_at("entries.1.sha256") == hash_of(first_redaction)
    expect listed.int_at("entries.1.size") == first_redaction.size
    expect listed.json_at("entries.1.sources") == "null"
    expect team.lead.get("{bank.path}/handovers/1").body == listed.body
    expect web_page.body.contains(`<a href="./ACME-000003-redacted.pdf">ACME-000003</a>`)
    expect web_page.body.contains("<td>redacted<td>minutes.PDF (Legal advice)<td></tr>")
    expect sheet.body.lines()[2]
      == "ACME-000003,ACME-000005,3,ACME-000001,1,redacted,ACME-000003-redacted.pdf,"
        + "Legal advice,minutes.PDF,,{hash_of(first_redaction)}"
    for reply in [listed, web_page, sheet] {
      expect not reply.contains("Advice on trading") and not reply.contains("Counsel")
      expect not reply.contains(hash_of(full_advice))
    }

    expect bank.redacted_copy(1) == first_redaction
    expect bank.get("1/ACME-000003.docx").status() == 404
    expect bank.get("1/ACME-000003-withheld.txt").status() == 404

    expect team.try_redact(advice, first_redaction, "name=board.pdf&pages=3").status() == 200
    team.withhold(advice, "Privileged")
    expect bank.standing(1, 1) == "redacted: Privileged"
    expect bank.get("1").text_at("entries.1.name") == "board.pdf"
    expect conflict_in(team.hand_over(bank)) == "nothing_new"

    _ = team.upload("memo")
    expect team.close_set().text_at("first_reference") == "ACME-000006"
  })
}

test "a redacted copy follows a placeholder, and the released original follows both" {
  with_server(() => {
    team = open_matter()
    (bank, (_, advice)) = (team.add_recipient(), team.number_advice())
    expect team.issue(bank) == (1, 0, 1)
    team.redact(advice, first_redaction)
    expect team.issue(bank) == (0, 1, 0)
    expect bank.standing(1, 1) == "withheld: Legal advice" and bank.redacted_copy(1) is none

    team.release(advice)
    expect team.issue(bank) == (1, 0, 0) and bank.get("3/ACME-000003.docx").body == full_advice
    expect bank.redacted_copy(2) == first_redaction
    expect team.issue(team.add_recipient("Revenue")) == (2, 0, 0)

    team.withhold(advice, "Personal data")
    expect team.redacted_copy(advice) is none and bank.redacted_copy(2) is none
    expect bank.standing(1, 1) == "withheld: Personal data"
    for number in [2, 3] { expect bank.standing(number, 0) == "recalled: Personal data" }
    expect conflict_in(team.hand_over(bank)) == "nothing_new"
  })
}

test "replacing or withdrawing a redacted copy recalls it, and putting it back restores it" {
  with_server(() => {
    team = open_matter()
    (bank, (_, advice)) = (team.add_recipient(), team.number_advice())
    team.redact(advice, first_redaction)
    _ = team.issue(bank)
    team.redact(advice, second_redaction)
    expect bank.standing(1, 1) == "recalled: Legal advice" and bank.redacted_copy(1) is none
    expect ["name", "size", "sha256"].all(it => bank.get("1").json_at("entries.1.{it}") == "null")
    expect bank.get("1/ACME-000003-withheld.txt").contains("Reason: Legal advice")
    expect team.issue(bank) == (0, 1, 0) and bank.redacted_copy(2) == second_redaction

    team.redact(advice, first_redaction)
    expect bank.redacted_copy(1) == first_redaction
      and bank.standing(2, 0) == "recalled: Legal advice"
    expect conflict_in(team.hand_over(bank)) == "nothing_new"

    expect team.withdraw(advice).status() == 204
    expect [bank.standing(1, 1), bank.standing(2, 0)].all(it => it == "recalled: Legal advice")
    expect conflict_in(team.hand_over(bank)) == "nothing_new"
    expect team.issue(team.add_recipient("Revenue")) == (1, 0, 1)
    expect team.withdraw(advice).status() == 404
  })
}

test "one redacted copy goes out for each item with those bytes, with the item's own reason" {
  with_server(() => {
    team = open_matter()
    (bank, (_, advice)) = (team.add_recipient(), team.number_advice())
    team.redact(advice, first_redaction)
    twin = team.upload(full_advice, 3, team.upload("memo"))
    _ = team.close_set()
    expect team.redacted_copy(twin) == first_redaction
    expect conflict_in(team.hand_over(bank)) == "marks_conflict"

    team.withhold(twin, "Privileged")
    expect team.issue(bank) == (2, 2, 0)
    expect bank.standing(1, 1) == "redacted: Legal advice"
      and bank.redacted_copy(1) == first_redaction
    expect bank.standing(1, 3) == "redacted: Privileged"
    expect bank.get("1/ACME-000007-redacted.pdf").body == first_redaction
  })
}

test "a redacted copy isn't used while a document with its bytes is withheld" {
  with_server(() => {
    team = open_matter()
    (bank, revenue) = (team.add_recipient(), team.add_recipient("Revenue"))
    (_, advice) = team.number_advice()
    team.redact(advice, first_redaction)
    _ = team.issue(bank)
    same_bytes = team.upload(first_redaction)
    team.withhold(same_bytes, "Personal data")
    expect team.lead.get("{team.path}/conflicts").int_at("items.size") == 0
    expect bank.standing(1, 1) == "recalled: Legal advice" and bank.redacted_copy(1) is none
    expect team.issue(revenue) == (1, 0, 1)
    expect conflict_in(team.try_redact(advice, first_redaction)) == "bytes_withheld"

    team.release(same_bytes)
    expect bank.redacted_copy(1) == first_redaction and team.issue(revenue) == (0, 1, 0)
  })
}

test "requests at the same time don't send a redacted copy twice" {
  with_server(() => {
    team = open_matter()
    (bank, (_, advice)) = (team.add_recipient(), team.number_advice())
    team.redact(advice, first_redaction)
    replies = simulate(only: [], () => tasks.map_index(5, i => match i {
      0 => team.try_redact(advice, second_redaction)
      1 => team.try_redact(advice, first_redaction)
      2 => team.withdraw(advice)
      else => team.hand_over(bank)
    }))

    expect replies[..3].map(reply => reply.status()) == [200, 200, 204]
    for contents in [first_redaction, second_redaction] {
      team.redact(advice, contents)
      _ = team.hand_over(bank)
      issued = anonymous().get(bank.link).int_at("handovers.size")
      offered = List.filled_by(issued, at => bank.redacted_copy(at + 1)).filter_map(it => it)
      expect offered == [contents]
    }
  })
}
