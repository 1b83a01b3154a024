// Joining, logging in and logging out.
import server/scenarios { anonymous, as_user, start }
import ../main { with_server, with_stopped_server }
import ./steps { open_matter, send_name, sign_up }

with scenarios

const firm_code = "a-long-code-for-the-firm"

test "with JOIN_CODE, joining needs exactly that code and logging in doesn't" {
  with_server(() => {
    _ = sign_up("ann")
    since = scenarios.checkpoint()
    start(["JOIN_CODE={firm_code}"])
    expect send_name(anonymous(), "/login", "ann").status() == 200

    wrong_codes: List<Text> = [
      "",
      "wrong",
      firm_code.first_bytes(23),
      "{firm_code}s",
      firm_code.upper_ascii(),
    ]
    strangers = [anonymous()] + wrong_codes.map(code => anonymous().with_header("join-code", code))
    for stranger in strangers {
      for name in ["bo", "ann", ""] {
        refusal = send_name(stranger, "/join", name)
        expect refusal.status() == 403 and refusal.text_at("error") == "wrong_join_code"
        expect not refusal.contains(firm_code)
      }
    }

    expect send_name(anonymous(), "/login", "bo").status() == 401
    joined = send_name(anonymous().with_header("Join-Code", firm_code), "/join", "bo")
    expect joined.status() == 200 and not joined.contains(firm_code)
    expect since.places_reached(firm_code) == []
      and scenarios.count_writes_containing(firm_code) == 0
  })
}

test "a JOIN_CODE of fewer than 16 bytes stops the server from starting" {
  with_stopped_server(() => {
    since = scenarios.checkpoint()
    start(["JOIN_CODE={each("short", "fifteen-letters")}"])
    expect since.exit_codes() == [2]
    expect since.was_logged("JOIN_CODE") and not since.was_logged("fifteen-letters")

    code = "é".repeat(8)
    start(["JOIN_CODE={code}"])
    expect send_name(anonymous().with_header("join-code", code), "/join", "bo").status() == 200
  })
}

test "logging out ends just that token, and none of the member's links" {
  with_server(() => {
    team = open_matter()
    bank = team.add_recipient()
    again = as_user("again").with_login(send_name(anonymous(), "/login", "acme-accountant"))
    expect team.accountant.post("/logout", "").status() == 204
    for is_restarted in [false, true] {
      if is_restarted { start([]) }
      expect team.accountant.get(team.path).status() == 401 and again.get(team.path).status() == 200
      expect anonymous().get(bank.link).status() == 200
    }
  })
}
