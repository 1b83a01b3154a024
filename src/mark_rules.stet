// The rules on a document's mark.
part of state

inline fn keep_mark_rules(before: State, after: State, edit tx: Tx) {
  // Proved for every route:
  is_by_reviewer = tx.keeps_rule(
    "only a reviewer or the lead can change a mark",
    only_reviewers_mark(before, after, tx.user_id),
  )
  proved require is_by_reviewer

  keeps_reason =
    tx.keeps_rule("a released document keeps its latest reason", reasons_last(before, after))
  proved require keeps_reason
}

fn only_reviewers_mark(before: State, after: State, member: Str) -> Bool {
  all_document_changes(before, after, (matter, _, was, now) => {
    was?.withholding == now?.withholding or after.is_reviewer(matter, member)
  })
}

fn reasons_last(before: State, after: State) -> Bool {
  all_document_changes(before, after, (_, _, was, now) => {
    document = now else return true
    document.withholding is not none or document.former_reason == was?.latest_reason()
  })
}
