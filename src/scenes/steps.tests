// The steps that several files of scenes share.
import codec
import json
import sha256
import server/scenarios { Reply, TestClient, anonymous, as_user }

// ## Replies

pub fn conflict_in(reply: Reply) -> Text {
  expect reply.status() == 409
  reply.text_at("error")
}

pub fn hash_of(contents: Str) -> Text { codec.hex(sha256.sha256(contents)) }

pub fn page_number(reference: Str) -> Int {
  reference.trim_prefix("ACME-").to_int() else panic("bad reference")
}

// ## Members and their matters

pub fn send_name(client: TestClient, path: Str, name: Str) -> Reply {
  client.post(path, "name={name}&password={name}+password", :form)
}

// Returns the new member and their id.
pub fn sign_up(name: Str) -> (TestClient, Text) {
  reply = send_name(anonymous(), "/join", name)
  (as_user(name).with_login(reply), reply.text_at("id"))
}

// A matter with one member in each role. `path` is its address.
pub data Team {
  path: Text,
  lead: TestClient,
  accountant: TestClient,
  reviewer: TestClient,
  ids: MemberIds,
}

pub data MemberIds { lead: Text, accountant: Text, reviewer: Text }

pub fn details(company: Str, prefix: Str) -> Text {
  json.object().put("company", company).put("prefix", prefix).finish()
}

pub fn open_matter(name: Str = "acme") -> Team {
  open_matter_with(name, details("{name} Ltd", "ACME"))
}

pub fn open_matter_with(name: Str, body: Str) -> Team {
  (lead, lead_id) = sign_up(name)
  (accountant, accountant_id) = sign_up("{name}-accountant")
  (reviewer, reviewer_id) = sign_up("{name}-reviewer")
  path = "/matters/{lead.post("/matters", body).text_at("id")}"
  ids = MemberIds { lead: lead_id, accountant: accountant_id, reviewer: reviewer_id }
  team = Team { path, lead, accountant, reviewer, ids }
  expect team.set_role(accountant_id, "accountant").status() == 200
  expect team.set_role(reviewer_id, "reviewer").status() == 200
  team
}

pub fn Team.seat_path(self, member: Str) -> Text { "{@path}/team/{member}" }

pub fn Team.set_role(self, member: Str, role: Str) -> Reply {
  @lead.put(@seat_path(member), json.object().put("role", role).finish())
}

pub fn Team.dismiss(self, member: Str) -> Reply { @lead.delete(@seat_path(member)) }

pub fn Team.try_correct(self, company: Str, prefix: Str) -> Reply {
  @lead.put(@path, details(company, prefix))
}

pub fn Team.correct(self, company: Str, prefix: Str) {
  expect @try_correct(company, prefix).status() == 200
}

// The matter's company and prefix, such as "Acme Ltd, ACME".
pub fn Team.title(self) -> Text {
  shown = @reviewer.get(@path)
  "{shown.text_at("company")}, {shown.text_at("prefix")}"
}

// ## Documents and their marks

pub fn Team.try_upload(self, contents: Str, query: Str) -> Reply {
  @accountant.call_with_bytes("POST", "{@path}/documents?{query}", contents)
}

// Uploads a file that's named after its contents, and returns its id.
pub fn Team.upload(
  self,
  contents: Str,
  pages: Int = 1,
  parent: Str = "",
  source: Str = "jo",
) -> Text {
  link = if parent.is_empty() { "" } else { "&parent={parent}" }
  name = "{contents.percent_encode()}.txt"
  @try_upload(contents, "name={name}&source={source}&pages={pages}{link}").text_at("id")
}

// Uploads a letter that states its number of attachments.
pub fn Team.upload_stating(self, attachments: Int, contents: Str, pages: Int = 1) -> Text {
  @try_upload(contents, "name={contents}.txt&source=jo&pages={pages}&attachments={attachments}")
    .text_at("id")
}

pub fn Team.document(self, id: Str) -> Reply { @reviewer.get("{@path}/documents/{id}") }

pub fn Team.delete(self, id: Str) -> Reply { @accountant.delete("{@path}/documents/{id}") }

pub fn Team.mark(self, id: Str, body: Str) -> Reply {
  @reviewer.put("{@path}/documents/{id}/mark", body)
}

pub fn Team.try_withhold(self, id: Str, reason: Str, all_copies: Bool? = none) -> Reply {
  var body = json.object().put("withheld", true).put("reason", reason)
  if all_copies is some(stated) { body = body.put("all_copies", stated) }
  @mark(id, body.finish())
}

pub fn Team.withhold(self, id: Str, reason: Str = "Legal advice", all_copies: Bool? = none) {
  expect @try_withhold(id, reason, all_copies).status() == 200
}

pub fn Team.release(self, id: Str) { expect @mark(id, `{"withheld":false}`).status() == 200 }

// ## Sets

pub fn Team.close_set(self) -> Reply { @reviewer.post("{@path}/sets", "") }

// A document's first and last references, without their prefix, such as "1-2".
pub fn Team.pages_of(self, id: Str) -> Text {
  saved = @document(id)
  "{page_number(saved.text_at("first_reference"))}-{page_number(saved.text_at("last_reference"))}"
}

// ## Redacted copies

pub const full_advice = "We advise you to stop trading"
pub const first_redaction = "We advise you to XXXX"
pub const second_redaction = "We XXXX"

// Closes a set with a letter on pages 1 and 2, and its withheld attachment on pages 3 to 5. Returns
// their ids.
pub fn Team.number_advice(self) -> (Text, Text) {
  letter = @upload("letter", 2)
  query = "name=Advice+on+trading.docx&source=Counsel&pages=3&parent={letter}"
  advice = @try_upload(full_advice, query).text_at("id")
  @withhold(advice)
  expect @close_set().status() == 201
  (letter, advice)
}

pub fn Team.redacted_path(self, id: Str) -> Text { "{@path}/documents/{id}/redacted" }

pub fn Team.try_redact(
  self,
  id: Str,
  contents: Str,
  query: Str = "name=minutes.PDF&pages=3",
) -> Reply {
  @reviewer.call_with_bytes("PUT", "{@redacted_path(id)}?{query}", contents)
}

pub fn Team.redact(self, id: Str, contents: Str) {
  expect @try_redact(id, contents).status() == 200
}

pub fn Team.withdraw(self, id: Str) -> Reply { @reviewer.delete(@redacted_path(id)) }

// Downloads the document's redacted copy, and checks that the document shows the same one.
pub fn Team.redacted_copy(self, id: Str) -> Text? {
  (reply, shown) = (@accountant.get(@redacted_path(id)), @document(id))
  if shown.json_at("redacted") == "null" {
    expect reply.status() == 404
    return none
  }

  expect shown.text_at("redacted.sha256") == hash_of(reply.body)
  expect shown.int_at("redacted.size") == reply.body.size
  reply.body
}

// ## Recipients and their handovers

// `path` is the address that the team knows a recipient by, and `link` is their own.
pub data Outsider { path: Text, link: Text }

pub fn Team.add_recipient(self, name: Str = "Bank") -> Outsider {
  reply = @accountant.post("{@path}/recipients", json.object().put("name", name).finish())
  Outsider { path: "{@path}/recipients/{reply.text_at("id")}", link: reply.text_at("link") }
}

pub fn Team.hand_over(self, to: Outsider) -> Reply { @accountant.post("{to.path}/handovers", "") }

// How many files, redacted copies and placeholders a handover has.
pub fn counts_in(handover: Reply) -> (Int, Int, Int) {
  (handover.int_at("files"), handover.int_at("redacted"), handover.int_at("placeholders"))
}

pub fn Team.issue(self, to: Outsider) -> (Int, Int, Int) { counts_in(@hand_over(to)) }

pub fn Outsider.get(self, path: Str) -> Reply { anonymous().get("{@link}/{path}") }

// A handover's index in each of its forms.
pub fn Outsider.indexes(self, number: Int) -> List<Text> {
  ["", "/index.html", "/index.csv"].map(form => {
    reply = @get("{number}{form}")
    expect reply.status() == 200
    reply.body
  })
}

// The status and the reason of one of a handover's entries, such as "recalled: Legal advice".
pub fn Outsider.standing(self, number: Int, entry: Int) -> Text {
  listed = @get("{number}")
  "{listed.text_at("entries.{entry}.status")}: {listed.text_at("entries.{entry}.reason")}"
}

// What a handover gives as the redacted copy from page 3.
pub fn Outsider.redacted_copy(self, number: Int) -> Text? {
  reply = @get("{number}/ACME-000003-redacted.pdf")
  expect reply.status() is 200 | 404
  if reply.status() == 200 { reply.body } else { none }
}

// ## Samples

// A matter for "Acem Ltd", in which a letter of 2 pages and its withheld attachment of 3 are
// waiting. Returns its team, a recipient and the attachment's id.
pub fn open_mistyped() -> (Team, Outsider, Text) {
  team = open_matter_with("ann", details("Acem Ltd", "ACEM"))
  advice = team.upload("advice", 3, team.upload("letter", 2))
  team.withhold(advice)
  (team, team.add_recipient(), advice)
}

pub type Few = Int where 0 <= it <= 3
