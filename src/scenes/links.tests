// A recipient's link, and what ends it.
import tasks
import server/scenarios { anonymous }
import ../main { with_server }
import ./steps { conflict_in, open_matter }

with scenarios

test "a link works until it's replaced or revoked" {
  with_server(() => {
    team = open_matter()
    bank = team.add_recipient()
    expect anonymous().get(bank.link).text_at("recipient") == "Bank"
    expect anonymous().get("/inbox/{"0".repeat(64)}").status() == 404
    expect team.reviewer.post("{bank.path}/link", "").status() == 403

    new_link = team.accountant.post("{bank.path}/link", "").text_at("link")
    expect anonymous().get(bank.link).status() == 404 and anonymous().get(new_link).status() == 200
    expect team.accountant.delete("{bank.path}/link").status() == 204
    expect anonymous().get(new_link).status() == 404
    expect team.reviewer.get("{team.path}/recipients").json_at("items.0.has_link") == "false"
  })
}

test "a link ends for good when its maker leaves the team" {
  with_server(() => {
    team = open_matter()
    bank = team.add_recipient()
    other_link = team.lead.post("{team.path}/recipients", `{"name":"Court"}`).text_at("link")
    expect team.dismiss(team.ids.accountant).status() == 204
    expect team.set_role(team.ids.accountant, "accountant").status() == 200
    expect anonymous().get(bank.link).status() == 404
      and anonymous().get(other_link).status() == 200
  })
}

test "a dismissal at the same time as a new link and a return ends the old links" {
  with_server(() => {
    team = open_matter()
    (bank, court) = (team.add_recipient(), team.add_recipient("Court"))
    replies = simulate(only: [], () => tasks.map_index(3, i => match i {
      0 => team.dismiss(team.ids.accountant)
      1 => team.set_role(team.ids.accountant, "reviewer")
      else => team.lead.post("{court.path}/link", "")
    }))

    expect replies.map(reply => reply.status()) == [204, 200, 201]
    links: List<Text> = [bank.link, court.link, replies[2].text_at("link")]
    expect links.map(link => anonymous().get(link).status()) == [404, 404, 200]
    listed = team.lead.get("{team.path}/recipients")
    expect [0, 1].map(at => listed.json_at("items.{at}.has_link")) == ["false", "true"]
  })
}

test "a link is shown only once, even to a repeat with the same key" {
  with_server(() => {
    team = open_matter()
    _ = team.add_recipient()
    keyed = team.accountant.with_header("idempotency-key", "K")
    (path, body) = ("{team.path}/recipients", `{"name":"Court"}`)
    (first, repeat) = (keyed.post(path, body), keyed.post(path, body))
    expect first.status() == 201 and conflict_in(repeat) == "already_done"
    link = first.text_at("link")
    expect not repeat.contains("/inbox/") and not repeat.contains(link.trim_prefix("/inbox/"))

    listed = team.accountant.get(path)
    expect listed.int_at("items.size") == 2
    expect [0, 1].map(at => listed.text_at("items.{at}.name")) == ["Bank", "Court"]
    expect anonymous().get(link).status() == 200
  })
}

test "an accountant who's made a reviewer keeps their links, and can't replace them or leave" {
  with_server(() => {
    team = open_matter()
    bank = team.add_recipient()
    expect team.set_role(team.ids.accountant, "reviewer").status() == 200
    expect anonymous().get(bank.link).status() == 200
    for refusal in [
      team.accountant.post("{bank.path}/link", ""),
      team.accountant.delete(team.seat_path(team.ids.accountant)),
    ] {
      expect refusal.status() == 403 and refusal.text_at("error") == "not_allowed"
    }
  })
}
