// A write under /matters refuses a query field or a body that it would otherwise ignore. The last
// test in each section finds a new route by itself.
import json
import server/scenarios { anonymous }
import ../main { with_server }
import ./steps { details, first_redaction, open_matter, Team }

with scenarios

// Opens a matter with one of everything. Returns its team, and each route's method and pattern,
// with a path that leads to something.
fn open_for_every_route() -> (Team, List<(Text, Text, Text)>) {
  team = open_matter()
  bank = team.add_recipient()
  _ = (team.upload("letter"), team.close_set(), team.hand_over(bank))
  memo = team.upload("memo", 3)
  team.withhold(memo)
  team.redact(memo, first_redaction)
  var routes = List<(Text, Text, Text)>()
  for (method, pattern) in scenarios.served_routes() {
    path = pattern
      .replace("/matters/:matter/recipients/:id", bank.path)
      .replace("/matters/:matter", team.path)
      .replace("/inbox/:token", bank.link)
      .replace(":id", memo)
      .replace(":member", team.ids.reviewer)
      .replace(":number", "1")
      .replace(":file", "ACME-000001.txt")

    routes.push((method, pattern, path))
  }

  (team, routes)
}

// ## Query fields

// The query fields that README.md gives for a write.
fn documented_fields(route: Str) -> List<Text> {
  match route {
    "POST /matters/:matter/documents" => ["name", "source", "pages", "parent", "attachments"]
    "PUT /matters/:matter/documents/:id/redacted" => ["name", "pages"]
    "POST /matters/:matter/sets" => ["reviewed_through"]
    else => []
  }
}

const fields_to_try: List<Text> = [
  "name", "source", "pages", "parent", "attachments", "reviewed_through", "limit", "all_copies",
  "matter", "id", "Parent", "parent ", "parent[]", "a;parent", "é",
]

test "a misspelt or misplaced field is refused, and changes nothing" {
  with_server(() => {
    team = open_matter()
    letter = team.upload("letter")
    refusal = team.try_upload("invoice", "name=a&source=jo&pages=1&parnet={letter}")
    expect refusal.status() == 400
    expect refusal.text_at("error") == "unknown_name" and refusal.text_at("field") == "parnet"
    expect team.lead.get("{team.path}/documents").int_at("items.size") == 1

    _ = team.upload("unseen")
    misplaced = json.object().put("reviewed_through", letter).finish()
    expect team.reviewer.post("{team.path}/sets?reviewed_thru={letter}", "").status() == 400
    expect team.reviewer.post("{team.path}/sets", misplaced).status() == 400
    expect team.lead.get("{team.path}/sets").int_at("items.size") == 0

    expect team.accountant.delete("{team.path}/documents/{letter}?dry=1").status() == 400
    expect team.document(letter).status() == 200
    expect team.lead.get("{team.path}/documents?utm_source=mail").status() == 200
  })
}

test "a write under /matters refuses just the fields that it doesn't take, and a read refuses none" {
  with_server(() => {
    (team, routes) = open_for_every_route()
    saved = scenarios.stored_rows()
    for (method, pattern, path) in routes {
      if method == "GET" {
        expect team.lead.get("{path}?utm_source=mail").status() == 200
      } else if pattern.starts_with("/matters") {
        expect anonymous().call(method, "{path}?dry=1", "").status() == 401
        expect team.lead.call(method, "{path}?=nameless", "").text_at("error") == "unknown_name"
        for field in fields_to_try {
          // No field may be empty, so a known one is refused too, for another reason.
          reply = team.lead.call(method, "{path}?{field.percent_encode()}=", "")
          if documented_fields("{method} {pattern}").has(field) {
            expect reply.text_at("error") != "unknown_name"
          } else {
            expect reply.status() == 400
            expect reply.text_at("error") == "unknown_name" and reply.text_at("field") == field
          }
        }
      }
    }

    expect scenarios.stored_rows() == saved
  })
}

// ## Bodies

const stray_bodies: List<Text> = [
  `{"a":null}`,
  `{}{}`,
  `{`,
  `[]`,
  `null`,
  `""`,
  " ",
  "reviewed_through=a",
]

type DocumentedBody = no_body | file | fields(example: Text)

// The body that README.md gives for a write.
fn documented_body(route: Str) -> DocumentedBody {
  match route {
    "POST /matters/:matter/documents" | "PUT /matters/:matter/documents/:id/redacted" => :file
    "POST /matters" | "PUT /matters/:matter" => :fields(details("Acme Ltd", "ACME"))
    "PUT /matters/:matter/team/:member" => :fields(`{"role":"accountant"}`)
    "PUT /matters/:matter/documents/:id/mark" => :fields(`{"withheld":false}`)
    "POST /matters/:matter/recipients" => :fields(`{"name":"Court"}`)
    else => :no_body
  }
}

test "closing a set takes no body but an empty one or an empty object" {
  with_server(() => {
    team = open_matter()
    for body_type in [scenarios.BodyType.json, :form, :text, :bytes] {
      for good in ["", `{}`, "\{ }\n"] {
        _ = team.upload("letter")
        for bad in stray_bodies {
          expect team.reviewer.post("{team.path}/sets", bad, body_type).status() == 400
        }

        expect team.reviewer.post("{team.path}/sets", good, body_type).status() == 201
      }
    }
  })
}

test "issuing a handover refuses a body that it would ignore" {
  with_server(() => {
    team = open_matter()
    bank = team.add_recipient()
    for i in 0..4 { _ = (team.upload("memo {i}"), team.close_set()) }

    path = "{bank.path}/handovers"
    refusal = team.lead.post(path, `{"through_set":1}`)
    expect refusal.status() == 400 and refusal.text_at("error") == "unknown_name"
    expect team.lead.post(path, "through_set=1", :form).status() == 400
    expect anonymous().get(bank.link).int_at("handovers.size") == 0

    issued = team.lead.post(path, `{}`)
    expect issued.status() == 201 and issued.int_at("files") == 4
  })
}

test "a body that would be ignored ends no link, document, redacted copy or seat" {
  with_server(() => {
    team = open_matter()
    (bank, (_, advice)) = (team.add_recipient(), team.number_advice())
    team.redact(advice, first_redaction)
    memo = team.upload("memo")
    writes: List<(Text, Text)> = [
      ("POST", "{bank.path}/link"),
      ("DELETE", "{bank.path}/link"),
      ("DELETE", "{team.path}/documents/{memo}"),
      ("DELETE", team.redacted_path(advice)),
      ("DELETE", team.seat_path(team.ids.reviewer)),
    ]

    saved = scenarios.stored_rows()
    for (method, path) in writes {
      expect team.lead.call(method, path, `{"dry":true}`).status() == 400
    }

    expect scenarios.stored_rows() == saved and anonymous().get(bank.link).status() == 200

    for (method, path) in writes {
      expect team.lead.call(method, path, `{}`).status() == if method == "POST" { 201 } else { 204 }
    }
  })
}

test "no write under /matters is carried out with any of its body ignored" {
  body_type = each(scenarios.BodyType.json, :form, :text, :bytes)
  with_server(() => {
    (team, routes) = open_for_every_route()
    saved = scenarios.stored_rows()
    for (method, pattern, path) in routes {
      if method == "GET" or not pattern.starts_with("/matters") { continue }
      match documented_body("{method} {pattern}") {
        :file => {}
        :fields(example) => for bad in [example.replace("}", `,"dry":true}`), "{example}dry"] {
          expect team.lead.call(method, path, bad, body_type).status() == 400
        }
        :no_body => for bad in stray_bodies {
          refusal = team.lead.call(method, path, bad, body_type)
          expect refusal.status() == 400
          expect refusal.body == team.lead.post("{team.path}/sets", bad, body_type).body
        }
      }
    }

    expect scenarios.stored_rows() == saved
  })
}
