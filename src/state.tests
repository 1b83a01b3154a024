// These tests break each rule in `State.rules` on purpose. The routes never do, so nothing else
// would notice if a rule were weakened or removed.

// Ann leads the matter "m".
fn sample_state() -> State {
  var sample = State {}
  sample.matters.insert("m", Matter { company: "Acme", prefix: "ACME", lead: "ann" })
  sample
}

// Returns the rule that stops `user_id` from making this edit, or "" if none does.
fn broken_rule(user_id: Str, make_edit: fn(edit State)) -> Text {
  before = sample_state()
  var after = copy before, tx = saved_state.fake_tx(user_id, Moment.epoch())
  make_edit(edit after)
  saved_state.run_rules(before, after, edit tx)
  if tx.broken_rule is some(broken) { "{broken.text()}" } else { "" }
}

test "a matter keeps its prefix and its lead" {
  rule = "a matter keeps its prefix and its lead"
  expect broken_rule("ann", state => _ = state.matters.update("m", it => it.company = "B")) == ""
  expect broken_rule("ann", state => _ = state.matters.update("m", it => it.prefix = "B")) == rule
  expect broken_rule("ann", state => _ = state.matters.update("m", it => it.lead = "bo")) == rule
  expect broken_rule("ann", state => state.matters.remove("m")) == rule
}

test "only the lead can change the team" {
  seat = Seat { name: "bo", role: :reviewer }
  expect broken_rule("ann", state => state.seats.put(("m", "bo"), seat)) == ""
  expect broken_rule("bo", state => state.seats.put(("m", "bo"), seat))
    == "only the lead can change the team"
}
