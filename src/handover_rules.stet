// The rules on recipients and their handovers. That a handover never changes is part of the first
// rule in set_rules.stet.
part of state

inline fn keep_handover_rules(before: State, after: State, edit tx: Tx) {
  // Proved for every route:
  is_by_sender = tx.keeps_rule(
    "only an accountant or the lead can deal with recipients",
    only_senders_hand_over(before, after, tx.user_id),
  )
  proved require is_by_sender

  is_in_turn = tx.keeps_rule(
    "a handover is the recipient's next, and is saved with its lines",
    handovers_are_in_turn(before, after),
  )
  proved require is_in_turn

  // Proved for every route, and never run:
  if not tx.skips_proof {
    proved require if before.items_match_documents() { new_handovers_are_right(before, after) }
  }
}

fn only_senders_hand_over(before: State, after: State, member: Str) -> Bool {
  for_recipients = after.recipients.all_changes(before.recipients, ((matter, _), _, _) => {
    after.is_sender(matter, member)
  })

  for_recipients and after.manifests.all_changes(before.manifests, ((matter, _, _), _, _) => {
    after.is_sender(matter, member)
  })
}

// So one change can't issue two to a recipient, neither of which would know of the other.
fn handovers_are_in_turn(before: State, after: State) -> Bool {
  is_next = after.manifests.all_changes(before.manifests, (key, _, _) => {
    key.2 == before.handovers.count_under((key.0, key.1)) + 1 and after.handovers.has(key)
  })

  is_next and after.handovers.all_changes(before.handovers, (key, _, _) => {
    after.manifests.has(key) and not before.manifests.has(key)
  })
}
