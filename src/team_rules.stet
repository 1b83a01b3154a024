// The rules on a matter and its team.
part of state

inline fn keep_team_rules(before: State, after: State, edit tx: Tx) {
  // Proved for every route:
  is_fixed =
    tx.keeps_rule("a matter keeps its first prefix and its lead", matters_are_fixed(before, after))
  proved require is_fixed

  is_by_team = tx.keeps_rule(
    "only its team can change a matter's documents",
    only_team_changes_documents(before, after, tx.user_id),
  )
  proved require is_by_team

  // Proved too, along with the fact about leads that they depend on:
  lead_corrects = after.matters.all_old_rows(before.matters, matter => matter.lead == tx.user_id)
  lead_picks_team = only_lead_picks_team(before, after, tx.user_id)
  tx.guard_rule("only its lead can correct a matter", lead_corrects)
  tx.guard_rule("only the lead can change the team", lead_picks_team)
  if not tx.skips_proof {
    proved require if before.has_true_leads() { after.has_true_leads() and lead_picks_team }
    proved require if before.has_true_leads() { lead_corrects }
  }

  // Only checked as it runs:
  tx.guard_rule("a member joins the team with no links", links_stay_ended(before, after))
}

fn matters_are_fixed(before: State, after: State) -> Bool {
  after.matters.all_changes(before.matters, (_, old_matter, new_matter) => {
    matter = old_matter else return true
    new_matter?.first_prefix == matter.first_prefix and new_matter?.lead == matter.lead
  })
}

fn only_team_changes_documents(before: State, after: State, member: Str) -> Bool {
  after.documents.all_changes(before.documents, ((matter, _), _, row) => {
    after.seats.has((matter, member)) and (row is none or row?.owner == matter)
  })
}

fn only_lead_picks_team(before: State, after: State, member: Str) -> Bool {
  after.seats.all_changes(before.seats, ((matter, _), _, _) => {
    after.matters.get(matter)?.lead == member
  })
}

fn links_stay_ended(before: State, after: State) -> Bool {
  after.seats.all_changes(before.seats, ((matter, member), old_seat, _) => {
    old_seat is not none or after.recipients_linked_by(matter, member).is_empty()
  })
}
