// Each scene is played twice, with a different secret, and a recipient has to be sent the same
// headers and bytes both times.
import server/scenarios { anonymous, Reply }
import server/two_worlds
import ../main { with_server }
import ./steps { first_redaction, MemberIds, open_matter, Outsider, sign_up, Team }

with scenarios

// Asks for all that might be in the recipient's first two handovers, including by names that they'd
// have to guess, and with headers whose replies could give away a size or a hash.
fn Outsider.pry(self) -> List<(Text, Reply)> {
  var names: List<Text> = ["", "/index.html", "/index.csv"]
  for page in 1..=5 {
    for ending in ["", ".txt", ".pdf", ".docx", "-withheld.txt", "-redacted.txt", "-redacted.pdf"] {
      names.push("/ACME-{page.zero_pad(6)}{ending}")
    }
  }

  paths = [1, 2].flat_map(number => names.map(name => "/{number}{name}")) + [""]
  paths.flat_map(path => {
    address = "{@link}{path}"
    replies = [
      anonymous().get(address),
      anonymous().call("HEAD", address, ""),
      anonymous().with_header("range", "bytes=3-").get(address),
      anonymous().with_header("if-none-match", "*").get(address),
    ]

    replies.map(reply => (path, reply))
  })
}

// Plays the scene on a new server, and returns what the recipient can find out afterward. It leaves
// out what differs between any two runs: the time, and the random tag of a file that's released.
fn seen_after(scene: fn(Team, Outsider)) -> List<Text> {
  var seen = List<Text>()
  with_server(() => {
    team = open_matter()
    bank = team.add_recipient()
    scene(team, bank)
    issued_at = anonymous().get(bank.link).text_at("handovers.0.issued_at")
    for (path, reply) in bank.pry() {
      is_released = path.ends_with(".txt") and not path.ends_with("-withheld.txt")
      headers = reply.header_text.lines().filter(line => {
        not line.starts_with("date:") and not (is_released and line.starts_with("etag:"))
      })

      seen.push("{path} {reply.status()} {headers.join(", ")} {reply.body.replace(issued_at, "")}")
    }
  })

  seen
}

// The scene's last argument says which of the two secrets to use.
fn expect_same_view(scene: fn(Team, Outsider, Bool)) {
  first = seen_after((team, bank) => scene(team, bank, true))
  second = seen_after((team, bank) => scene(team, bank, false))
  for at, reply in first { expect reply == second[at] }
}

// When the secret is marked: before it's handed over, after that, or before and then released. In
// the last two it's marked before and goes out as a redacted copy, which may then be withdrawn.
type Timing = withheld | recalled | released_since | redacted | withdrawn_since

test "a recipient can't tell a withheld item's name, source, size or bytes" {
  (timing, is_attachment) = (each(Timing.all), each(false, true))
  expect_same_view((team, bank, is_first) => {
    letter = team.upload("letter", 2)
    rest = if is_attachment { "pages=3&parent={letter}" } else { "pages=3" }
    reply = if is_first {
      team.try_upload("We advise", "name=advice.pdf&source=solicitor&{rest}")
    } else {
      team.try_upload("A much longer opinion", "name=opinion.docx&source=counsel&{rest}")
    }

    secret = reply.text_at("id")
    if timing != :recalled { team.withhold(secret) }
    if timing is :redacted | :withdrawn_since {
      expect team.try_redact(secret, first_redaction, "name=minutes.txt&pages=3").status() == 200
    }

    _ = (team.close_set(), team.hand_over(bank))
    if timing == :recalled { team.withhold(secret) }
    if timing == :released_since { team.release(secret) }
    if timing == :withdrawn_since { expect team.withdraw(secret).status() == 204 }
    offered: Str = if timing == :redacted { "redacted" } else { "withheld" }
    expect bank.get("1/ACME-000003-{offered}.txt").status() == 200
  })
}

test "a recipient can't tell what another has been handed" {
  expect_same_view((team, bank, is_first) => {
    court = team.add_recipient("Court")
    team.withhold(team.upload("advice", 1, team.upload("letter")))
    _ = team.close_set()
    if is_first { expect team.hand_over(court).status() == 201 }
    _ = team.hand_over(bank)

    _ = (team.upload("memo"), team.close_set())
    if is_first { expect team.hand_over(court).status() == 201 }
  })
}

test "a recipient can't tell what has been collected since their handover" {
  expect_same_view((team, bank, is_first) => {
    _ = (team.upload("letter"), team.close_set(), team.hand_over(bank))
    if is_first {
      team.withhold(team.upload("advice"))
      _ = (
        team.upload("letter", source: "kim"),
        team.close_set(),
        team.upload("letter", source: "lee"),
      )
    }
  })
}

test "a recipient can't tell that another matter withholds the same file" {
  expect_same_view((team, bank, is_first) => {
    other = open_matter("other")
    other.withhold(other.upload(if is_first { "advice" } else { "opinion" }, 2, source: "kim"))
    _ = (other.close_set(), team.upload("advice"), team.close_set(), team.hand_over(bank))
  })
}

// This one finds a new route by itself. It tries each of the scene's ids and words in each input,
// so the scene has as few as it can: one member does everything, and most texts are "A".
test "by any route, a recipient can't tell what's withheld" {
  set_time_limit(5m)
  two_worlds.run(with_server, worlds => {
    (lead, lead_id) = sign_up("ann")
    id = lead.post("/matters", `{"company":"A","prefix":"A"}`).text_at("id")
    ids = MemberIds { lead: lead_id, accountant: lead_id, reviewer: lead_id }
    team = Team { path: "/matters/{id}", lead, accountant: lead, reviewer: lead, ids }
    bank = team.add_recipient("A")
    secret = worlds.secretly_either(
      owner: lead,
      outsiders: [anonymous()],
      () => team.try_upload("We advise", "name=a.pdf&source=jo&pages=1"),
      () => team.try_upload("A longer opinion", "name=b.docx&source=kim&pages=1"),
    )

    expect team.mark(secret.text_at("id"), `{"withheld":true,"reason":"A"}`).status() == 200
    _ = (team.close_set(), team.hand_over(bank))
    expect bank.get("1/A-000001-withheld.txt").status() == 200
  })
}
