// Takes each step on both the server and the model in src/model.tests, and compares them.
import json
import server/scenarios { kill, power_loss, Reply, start }
import ../main { with_server }
import ../model { Contents, Model, Reason, Redacted, Sent, Source, Title }
import ./steps { conflict_in, counts_in, Few, hash_of, open_matter, Outsider, Team }

with scenarios

// A `pick` chooses among the families or files that there are so far, counting back from the
// newest.
type Step =
  | upload(letter: Contents, attachments: [Contents?; 3], source: Source)
  | upload_stating(letter: Contents, stated: Few, attachments: [Contents?; 3])
  | upload_again(pick: u8, source: Source)
  | attach(pick: u8, contents: Contents, source: Source)
  | delete(pick: u8)
  | mark(pick: u8, reason: Reason?, all_copies: Bool?)
  | redact(pick: u8, bytes: Redacted, is_pdf: Bool)
  | withdraw(pick: u8)
  | correct(title: Title)
  | close_set
  | hand_over(is_to_court: Bool)
  | close_and_hand_over(is_to_court: Bool)
  | restart(is_power_cut: Bool)

fn position(pick: u8, size: Int) -> Int? {
  if size == 0 { none } else { size - 1 - Int(pick) % size }
}

fn attach_in_both(team: Team, edit plain: Model, family: Int, contents: Contents, source: Source) {
  letter = plain.families[family].files[0]
  query = "name={contents.name}.txt&source={source.name}&pages={contents.pages}&parent={letter.id}"
  reply = team.try_upload(contents.name, query)
  if letter.set > 0 {
    expect reply.text_at("error") == "is_numbered"
  } else if plain.families[family].due() == 0 {
    expect reply.text_at("error") == "too_many_attachments"
  } else {
    plain.upload(reply.text_at("id"), contents, source, family)
  }
}

fn upload_in_both(
  team: Team,
  edit plain: Model,
  letter: Contents,
  attachments: [Contents],
  source: Source,
) {
  plain.upload(team.upload(letter.name, letter.pages, source: source.name), letter, source, none)
  family = plain.families.size - 1
  for contents in attachments { attach_in_both(team, edit plain, family, contents, source) }
}

// There may be fewer attachments than are stated, or more.
fn upload_stating_in_both(
  team: Team,
  edit plain: Model,
  letter: Contents,
  stated: Int,
  attachments: [Contents],
) {
  plain.upload(team.upload_stating(stated, letter.name, letter.pages), letter, :jo, none)
  family = plain.families.size - 1
  plain.families[family].stated = stated
  for contents in attachments { attach_in_both(team, edit plain, family, contents, :jo) }
}

// Uploads a duplicate of an earlier family, with its attachments in the opposite order.
fn upload_again_in_both(team: Team, edit plain: Model, pick: u8, source: Source) {
  family = position(pick, plain.families.size) else return
  contents = plain.families[family].files.map(file => file.contents)
  upload_in_both(team, edit plain, contents[0], contents[1..].reversed(), source)
}

fn delete_in_both(team: Team, edit plain: Model, pick: u8) {
  files = plain.files()
  picked = files[position(pick, files.size) else return]
  reply = team.delete(picked.id)
  if plain.delete(picked) is some(refusal) {
    expect reply.text_at("error") == refusal
  } else {
    expect reply.status() == 204
  }
}

fn mark_in_both(team: Team, edit plain: Model, pick: u8, reason: Reason?, all_copies: Bool?) {
  files = plain.files()
  picked = files[position(pick, files.size) else return]
  var body = json.object().put("withheld", reason is not none)
  if reason is some(why) { body = body.put("reason", why.name) }
  if all_copies is some(stated) { body = body.put("all_copies", stated) }
  reply = team.mark(picked.id, body.finish())
  if all_copies is none and plain.replaces_shared_reason(picked, reason) {
    expect conflict_in(reply) == "reason_shared"
    return
  }

  expect reply.status() == 200
  plain.mark(
    reason,
    file => file.id == picked.id or (all_copies == true and file.contents == picked.contents),
  )
}

fn redact_in_both(team: Team, edit plain: Model, pick: u8, bytes: Redacted, is_pdf: Bool) {
  files = plain.files()
  picked = files[position(pick, files.size) else return]
  name: Str = if is_pdf { "minutes.pdf" } else { "board" }
  reply = team.try_redact(picked.id, bytes.name, "name={name}&pages={picked.contents.pages}")
  if plain.redact(picked, bytes, name) is some(refusal) {
    expect conflict_in(reply) == refusal
  } else {
    expect reply.status() == 200
  }
}

fn withdraw_in_both(team: Team, edit plain: Model, pick: u8) {
  files = plain.files()
  picked = files[position(pick, files.size) else return]
  expect team.withdraw(picked.id).status()
    == if plain.redaction_of(picked.contents) is none { 404 } else { 204 }
  plain.withdraw(picked.contents)
}

fn close_set_in_both(team: Team, edit plain: Model) {
  reply = team.close_set()
  if plain.close_set() is some(refusal) {
    expect reply.status() == 409 and reply.text_at("error") == refusal
  } else {
    expect reply.status() == 201
  }
}

fn hand_over_in_both(team: Team, plain: Model, to: Outsider, edit handovers: List<List<Sent>>) {
  (reply, due) = (team.hand_over(to), plain.next_handover(handovers.flat_map(it => it)))
  if plain.is_blocked() {
    expect reply.text_at("error") == "marks_conflict"
  } else if due.is_empty() {
    expect reply.text_at("error") == "nothing_new"
  } else {
    handovers.push(due)
    expect reply.int_at("number") == handovers.size
    files = due.count(item => item.reason is none)
    redacted = due.count(item => item.redacted is not none)
    expect counts_in(reply) == (files, redacted, due.size - files - redacted)
  }
}

// The reference in a reply's field, as a page number, or 0 if it's null.
fn page_at(plain: Model, reply: Reply, field: Str) -> Int {
  if reply.json_at(field) == "null" { return 0 }
  1 + (plain.references.find(reply.text_at(field)) else panic("that reference was never issued"))
}

fn expect_documents(team: Team, plain: Model) {
  (listed, files) = (team.reviewer.get("{team.path}/documents"), plain.files())
  expect listed.int_at("items.size") == files.size
  for at, file in files {
    item = "items.{at}"
    expect listed.text_at("{item}.id") == file.id
    expect listed.text_at("{item}.source") == file.source.name
    expect listed.json_at("{item}.set") == if file.set == 0 { "null" } else { "{file.set}" }
    expect page_at(plain, listed, "{item}.first_reference") == file.first_page
    expect page_at(plain, listed, "{item}.last_reference")
      == if file.set == 0 { 0 } else { file.first_page + file.contents.pages - 1 }

    due = plain.families.first_where(family => family.files[0] == file)?.due()
    expect listed.json_at("{item}.attachments_due") == json.encode(due)
    if file.reason is some(reason) {
      expect listed.text_at("{item}.withheld.reason") == reason.name
    } else {
      expect listed.json_at("{item}.withheld") == "null"
    }

    if plain.redaction_of(file.contents) is some(redacted) {
      expect listed.text_at("{item}.redacted.name") == redacted.name
      expect listed.text_at("{item}.redacted.sha256") == hash_of(redacted.bytes.name)
    } else {
      expect listed.json_at("{item}.redacted") == "null"
    }
  }
}

fn expect_sets(team: Team, plain: Model) {
  listed = team.reviewer.get("{team.path}/sets")
  expect listed.int_at("items.size") == plain.set_ends.size
  for at, last in plain.set_ends {
    (item, first) = ("items.{at}", if at == 0 { 1 } else { plain.set_ends[at - 1] + 1 })
    expect (
      page_at(plain, listed, "{item}.first_reference"),
      page_at(plain, listed, "{item}.last_reference"),
    ) == if first <= last { (first, last) } else { (0, 0) }

    families = plain.families.filter(family => family.files[0].set == at + 1)
    duplicates = families.filter(family => family.is_duplicate).sum(family => family.files.size)
    expect listed.int_at("{item}.duplicates") == duplicates
    expect listed.int_at("{item}.originals")
      == families.sum(family => family.files.size) - duplicates
  }
}

fn expect_handover(plain: Model, to: Outsider, number: Int, items: [Sent]) {
  listed = to.get("{number}")
  expect listed.text_at("handover.company") == plain.title.company
  expect listed.int_at("entries.size") == items.size
  for at, item in items {
    entry = "entries.{at}"
    expect page_at(plain, listed, "{entry}.first_reference") == item.first_page
    expect page_at(plain, listed, "{entry}.parent_reference") == item.letter_page
    expect listed.int_at("{entry}.pages") == item.contents.pages
    expect listed.int_at("{entry}.set") == item.set

    status = listed.text_at("{entry}.status")
    body = to.get("{number}/{listed.text_at("{entry}.file")}").body
    if plain.usable_redaction(item.contents) is some(current) and item.redacted == current.bytes {
      expect status == "redacted" and body == current.bytes.name
      expect listed.text_at("{entry}.reason") == plain.reason_shown(item)?.name
      expect listed.text_at("{entry}.name") == current.name
      expect listed.text_at("{entry}.sha256") == hash_of(body)
      expect listed.json_at("{entry}.sources") == "null"
    } else if plain.reason_shown(item) is some(reason) {
      was_placeholder = item.reason is not none and item.redacted is none
      expect status == if was_placeholder { "withheld" } else { "recalled" }
      expect listed.text_at("{entry}.reason") == reason.name
      expect ["name", "sources", "size", "sha256"].all(
        it => listed.json_at("{entry}.{it}") == "null"
      )
      expect body.starts_with("WITHHELD") and body.contains("Reason: {reason.name}\n")
    } else {
      expect status == "released" and listed.json_at("{entry}.reason") == "null"
      expect listed.text_at("{entry}.name") == "{item.contents.name}.txt"
      expect listed.json_at("{entry}.sources") == json.encode(item.sources.map(it => "{it.name}"))
      expect body == item.contents.name
    }
  }
}

fn expect_agreement(steps: [Step]) {
  with_server(() => {
    team = open_matter()
    recipients = [team.add_recipient(), team.add_recipient("Court")]
    var plain = Model {}, handovers = List.filled(2, List<List<Sent>>())
    for step in steps {
      match step {
        :upload(letter, attachments, source) =>
          upload_in_both(team, edit plain, letter, attachments.filter_map(it => it), source)
        :upload_stating(letter, stated, attachments) =>
          upload_stating_in_both(team, edit plain, letter, stated, attachments.filter_map(it => it))
        :upload_again(pick, source) => upload_again_in_both(team, edit plain, pick, source)
        :attach(pick, contents, source) => if position(pick, plain.families.size) is some(family) {
          attach_in_both(team, edit plain, family, contents, source)
        }
        :delete(pick) => delete_in_both(team, edit plain, pick)
        :mark(pick, reason, all_copies) => mark_in_both(team, edit plain, pick, reason, all_copies)
        :redact(pick, bytes, is_pdf) => redact_in_both(team, edit plain, pick, bytes, is_pdf)
        :withdraw(pick) => withdraw_in_both(team, edit plain, pick)
        :correct(title) => {
          team.correct(title.company, title.prefix)
          plain.title = title
        }
        :close_set | :close_and_hand_over(_) => close_set_in_both(team, edit plain)
        :hand_over(_) => {}
        :restart(is_power_cut) => {
          if is_power_cut { power_loss() } else { kill() }
          start([])
        }
      }

      if step is :hand_over(is_to_court) | :close_and_hand_over(is_to_court) {
        who = if is_to_court { 1 } else { 0 }
        hand_over_in_both(team, plain, recipients[who], edit handovers[who])
      }

      expect team.title() == "{plain.title.company}, {plain.title.prefix}"
      expect_documents(team, plain)
      expect_sets(team, plain)
      for who, to in recipients {
        for at, items in handovers[who] { expect_handover(plain, to, at + 1, items) }
      }
    }
  })
}

test "numbering and handovers agree with a plain model" (steps: [Step; 24]) {
  set_time_limit(120s)
  expect_agreement(steps)
}

// Steps that are drawn freely seldom mark an item again after it's handed over. Here the same bytes
// are a letter, its attachment and a duplicate of each.
test "after any marks, a placeholder has the model's reason" (marks: [(u8, Reason?, Bool?); 8]) {
  set_time_limit(120s)
  var steps: List<Step> = [
    :upload(:advice, [some(:advice), none, none], :jo),
    :upload_again(0, :kim),
    :mark(0, :privileged, true),
    :close_and_hand_over(false),
  ]

  for (pick, reason, all_copies) in marks {
    steps.push(:mark(pick, reason, all_copies))
    steps.push(:hand_over(false))
  }

  expect_agreement(steps)
}

// Nor do they often change a redacted copy that's been handed over. Each round here marks a file,
// and then puts a copy or withdraws one. The letter has bytes that a copy may have too.
test "after any marks and redacted copies, handovers are as the model has them" (
  rounds: [(u8, Reason?, u8, Redacted?, Bool); 6],
) {
  set_time_limit(120s)
  var steps: List<Step> = [
    :upload(:bill, [some(:advice), none, none], :jo),
    :mark(0, :privileged, true),
    :redact(0, :bill, true),
    :close_and_hand_over(false),
  ]

  for (marked, reason, pick, bytes, is_pdf) in rounds {
    steps.push(:mark(marked, reason, false))
    steps.push(:hand_over(false))
    steps.push(if bytes is some(new) { :redact(pick, new, is_pdf) } else { :withdraw(pick) })
    steps.push(:hand_over(false))
  }

  expect_agreement(steps)
}

// Nor do they often close sets under several prefixes.
test "after any corrections, references are as the model has them" (
  rounds: [(Title, Contents, Contents?, Bool); 5],
) {
  set_time_limit(120s)
  var steps = List<Step>()
  for (title, letter, attachment, is_to_court) in rounds {
    steps.push(:upload(letter, [attachment, none, none], :jo))
    steps.push(:correct(title))
    steps.push(:close_and_hand_over(is_to_court))
  }

  expect_agreement(steps)
}
