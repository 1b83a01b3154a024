// The rules on redacted copies.
part of state

inline fn keep_redaction_rules(before: State, after: State, edit tx: Tx) {
  // Proved for every route:
  is_by_reviewer = tx.keeps_rule(
    "only a reviewer or the lead can change a redacted copy",
    only_reviewers_redact(before, after, tx.user_id),
  )
  proved require is_by_reviewer

  has_bytes = tx.keeps_rule("no empty redacted copy is saved", redactions_have_bytes(before, after))
  proved require has_bytes

  // Only checked as it runs:
  tx.guard_rule(
    "a redacted copy goes when its original is withheld afresh, or no document has it",
    redactions_lapse(before, after),
  )
}

fn only_reviewers_redact(before: State, after: State, member: Str) -> Bool {
  after.redactions.all_changes(before.redactions, ((matter, sha256), _, row) => {
    goes_with_original = row is none and not after.has_bytes(matter, sha256)
    goes_with_original
      or (after.is_reviewer(matter, member) and (row is none or row?.owner == matter))
  })
}

fn redactions_have_bytes(before: State, after: State) -> Bool {
  after.redactions.all_changes(before.redactions, ((matter, _), _, row) => {
    row?.read(private_rows.read_as(matter))?.file.blob.size != 0
  })
}

fn redactions_lapse(before: State, after: State) -> Bool {
  all_document_changes(before, after, (matter, _, was, now) => {
    document = now else was else return true
    sha256 = document.file.sha256
    if not after.redactions.has((matter, sha256)) { return true }
    after.has_bytes(matter, sha256)
      and (document.withholding is none or before.first_withheld_copy(matter, sha256) is not none)
  })
}
