# Notes

A *copy* of a document is another in its matter with the same bytes. A *redacted copy* is always called that.

## Rules that must always hold

1. Page references run from 1 without gaps or overlaps. One never changes once its set is closed, even
   if the matter's prefix is corrected before any handover.
2. Two families are collapsed only if the letter and all the attachments match byte for byte.
3. An attachment stays with its letter, and a family with a stated number of attachments is only ever
   numbered with exactly that many.
4. A recipient is never given bytes that are marked as withheld. While identical bytes are marked
   both ways, no handover is issued.
5. A recipient can account for every page: each is a file, a redacted copy or a placeholder in one of
   their handovers.
6. A recipient is never sent the same bytes twice for one item, nor a placeholder for an item that
   they've had anything for.
7. A recipient is given a redacted copy only under its original's references, and never while its bytes
   are replaced, withdrawn or withheld. Its entry tells nothing of the original's name, source, size or hash.
8. Once an item's reason has been corrected, its entries and placeholders never show the old one, unless
   it's a recalled original that's been released, and another copy is withheld for that reason. The
   correction leaves the old reason on a copy only if `all_copies` is false, or `copies_left` counts it.
9. Only a matter's team can see or change it, and a recipient sees only their own handovers.
10. Only a matter's lead can correct its company name or its prefix. A correction is saved whole or not
    at all, and touches no other matter.
11. A write that takes access away works on a full server while a small reserve lasts, even with a new
    `Idempotency-Key`, and however many links it ends.
12. No write under `/matters` is carried out with its body ignored.

## Other rules

### Documents and families

- An attachment has no attachments, so link a nested file to the letter itself.
- Only a letter's upload may state a number of `attachments`, and one too many gets 409
  `too_many_attachments`. To change the number, or to add to a family that's in a set, upload the whole
  family again.
- Identical bytes have to be uploaded with the same page count, which is final once it's in a set.
- A letter can't be deleted while it has attachments, nor any document while it's withheld.

### Sets and references

- Nothing is handed over before it's in a set. A set takes whole families, up to 5,000 documents, in the
  order that their letters were uploaded. Each letter is followed by its attachments.
- If every waiting family has attachments due, closing a set gets 409 `families_incomplete`.
  `reviewed_through` is checked before that, and counts even a document that will be passed over.
- How often each attachment appears matters to whether a family is a duplicate. Names, sources, marks and
  a stated number of attachments don't.
- A duplicate takes its original's references, even from an earlier set, and adds its source to the
  index of handovers that are issued afterward.
- An item's prefix is also that of its duplicates, its redacted copy and its placeholder.

### Marks and reasons

- A document that nobody has marked is releasable, and a mark can be changed at any time. Withholding a
  letter doesn't withhold its attachments, and a withheld item keeps all of its pages.
- `all_copies` marks up to 5,000 other copies, and the reply's `copies_left` says if it needs repeating.
  Leaving it out gets 409 `reason_shared` if a copy is withheld for the reason that's being replaced.
- A conflict anywhere in a matter blocks all of its handovers, even if a copy isn't in a set yet.
- An item that was handed over as a placeholder or a redacted copy shows the reason most recently given
  to its own document, even once that's released. If it was released before the service kept former
  reasons, the issued one stands. A recalled original shows its own document's reason while that's
  withheld, and otherwise that of the withheld copy which was uploaded first.

### Redacted copies

- A redacted copy serves all the copies of its original, even later uploads. It plays no part in
  numbering, duplicates, conflicts or the limit on documents, but has an upload's other limits.
- Putting one is refused, in this order, if the document isn't withheld (409 `not_withheld`), `pages`
  isn't its page count (409 `pages_differ`), the body is empty (400 `empty_file`), or a withheld
  document in the matter has its bytes (409 `bytes_withheld`).
- It outlasts its original's release, and goes when that's withheld while none of its copies is.
- Withdrawing it doesn't stop a document that has the same bytes. Withholding that document stops both.
- Its file is named like ACME-000003-redacted.pdf, after the ending of its own name.

### Handovers and recalls

- A handover is a folder behind the recipient's link. It counts as received once it's issued, and stays
  there to be downloaded again.
- "Already received" goes by page reference and not by bytes. An attachment that came with two
  different letters goes out with each.
- A later release, or a new redacted copy, goes in the next handover of each recipient who hasn't had
  those bytes for that item, whatever else they've had. An earlier placeholder stays a placeholder.
- A corrected company name, prefix or reason makes no handover due. A reason may not reach an index
  that's already being sent.
- Of a withheld item, a recipient learns its references, its letter, its set and the reason. A released
  item shows its sources, even if a withheld relative has the same ones.
- While a file or a redacted copy that was handed over can't be offered, its entry is `recalled` and has a
  placeholder. Releasing the file, or putting the same redacted bytes back, restores it. A recall sends
  no notice.

### Access

- A link lasts until it's replaced or revoked, or the member who made it leaves the team.
- A file or an index that's being sent is cut off within about a second of when its link ends or its
  reader leaves the team. So is a recipient's download that's recalled, but not one that's only renamed.
- If `JOIN_CODE` is set, joining without it gets 403 `wrong_join_code`, whether or not the name is
  taken. The code is never logged or sent back, and one that's too short, even an empty one, stops the
  server from starting.
- Accounts, matters and recipients can't be deleted.

### Requests and limits

- A write under `/matters` with a query field that its route doesn't know gets 400 `unknown_name`, with
  the first such name in `field`. One that takes no body accepts an empty one or an empty JSON object.
- When the server is full, a write that adds data gets 507, apart from those in rule 11. Within about 80 MB
  of that, `all_copies` withholds fewer copies at a time. With room for only one mark, it marks the named
  document, which recalls the file, and each repeat marks at least one more copy or gets 507.
- A document may have 0 bytes to 1 GiB, and 1,000,000 pages. A letter may have 1,000 attachments, a name
  255 bytes, a source 1,000 and a reason 500.
- A matter may have 50,000 documents, 1,000 members and 1,000 recipients. A member may lead 1,000
  matters, with 200 GiB in 1,000,000 files between them, counting redacted copies.
