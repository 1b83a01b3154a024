# Notes

## Open questions about the spec

- **Should a corrected prefix reach a set that's closed but hasn't been handed over?** It doesn't now.
  References are issued when their set is closed, and the team may have quoted them, so rule 2 keeps
  them as they are, even with a mistyped prefix.

## Rules that must always hold

1. Page references run from 1 without gaps or overlaps.
2. A page reference never changes once it's issued, even if the matter's prefix does.
3. Two families are collapsed only if the letter and all the attachments match byte for byte, and an
   attachment stays with its letter.
4. A recipient is never given bytes that are marked as withheld. While identical bytes are marked
   both ways, no handover is issued.
5. A recipient can account for every page: each is a file, a redacted copy or a placeholder in one of
   their handovers.
6. A recipient is never sent the same bytes twice for one item, nor a placeholder for an item that
   they've had anything for.
7. Only a matter's team can see or change it, and a recipient sees only their own handovers.
8. A family with a stated number of attachments is only ever numbered with exactly that many.
9. Once an item's reason has been corrected, its entries and placeholders never show the old one,
   unless it's a recalled original that's been released, and another copy is withheld for that reason.
10. A recipient is given a redacted copy only under its original's references, and never while its
    bytes are replaced, withdrawn or withheld.
11. A redacted entry tells nothing of the original's name, source, size or hash.
12. Only a matter's lead can change its company name or its prefix.
13. A correction of those is saved whole or not at all, and touches no other matter.
14. While the reserve lasts, neither a new `Idempotency-Key` nor the number of a member's links stops
    a write that takes access away.
15. No write under `/matters` is carried out with its body ignored.
16. Correcting a reason leaves the old one on another withheld copy only if `all_copies` is false, or
    `copies_left` counts that copy.

## Other rules

- A corrected company name shows at once, even in the indexes of earlier handovers. Correcting a name
  or a prefix makes no handover due.
- A set's pages take the prefix that the matter has when the set is closed, and the numbers run on, so
  ACME-000006 can follow ACEM-000005. An item keeps its prefix in later handovers, and so do its
  duplicates, its redacted copy and its placeholder.
- A document that nobody has marked is releasable. To keep files from going out unseen, only a
  reviewer or the lead can close a set, and nothing is handed over before it's in one.
- An attachment has no attachments, so link a nested file to the letter itself.
- A letter's upload may state its number of `attachments`, from 0 to 1,000, and an attachment's may
  not. One too many gets 409 `too_many_attachments`. To change the number, delete the family and
  upload it again.
- A set passes over each family that has attachments due. If no other is waiting, closing gets 409
  `families_incomplete`. `reviewed_through` is checked before that, and names the newest of all the
  waiting documents, even one that will be passed over.
- The order of a family's attachments doesn't matter to whether it's a duplicate, but how often each
  appears does. Names, sources and a stated number of attachments don't matter.
- Collapsing ignores marks, so a recipient can sometimes tell that two withheld files are the same.
- A set's families are numbered in the order that their letters were uploaded, each letter followed
  by its attachments. A duplicate takes its original's references, even from an earlier set, and adds
  its source to the index of handovers that are issued afterward.
- Once a family is in a set, it can't gain or lose a document. To add a late attachment, upload the
  whole family again.
- Identical bytes have to be uploaded with the same page count, which is final once it's in a set.
- A letter can't be deleted while it has attachments, nor any document while it's withheld.
- A withheld item keeps all of its pages, and a mark can be changed at any time.
- A mark is on one document. Withholding a letter doesn't withhold its attachments.
- A mark that gives a withheld document a different reason, and leaves `all_copies` out, gets 409
  `reason_shared` if another copy in the matter is withheld for the reason that's being replaced.
- A conflict anywhere in a matter blocks all of its handovers, even if a copy isn't in a set yet.
  Sets can still be closed.
- Of a withheld item, a recipient learns its references, its letter, its set and the reason, but not
  its name, source, size or hash. The whole team can read withheld files.
- A released item shows its sources, even if a withheld relative has the same ones.
- A handover is a folder behind the recipient's link, and isn't packed into an archive. It counts as
  received once it's issued, and stays there to be downloaded again.
- "Already received" goes by page reference and not by bytes. An attachment that came with two
  different letters goes out with each.
- An item that was handed over as a placeholder shows the reason most recently given to its own
  document, and not to a duplicate, even once it's released. If it was released before the service
  kept former reasons, the issued one stands. A correction makes no handover due, and may not reach
  an index that's already being sent.
- An item that's released later goes, under the same references, in the next handover of each
  recipient who hasn't had the original.
- If any copy of a file is withheld after it was handed over, earlier handovers show it as `recalled`
  and offer a placeholder, for as long as that mark stands. A recall sends no notice.
  The reason is its own document's while that's withheld, and otherwise that of the withheld copy
  which was uploaded first.
- A redacted copy serves all the matter's documents that have its original's bytes, even later
  uploads. It isn't a document, and plays no part in numbering, duplicates, conflicts or the limit on
  documents. It has an upload's other limits, and counts against the lead's quota.
- Putting a redacted copy is refused, in this order, if the document isn't withheld (409
  `not_withheld`), `pages` isn't its page count (409 `pages_differ`), the body is empty (400
  `empty_file`), or a withheld document in the matter has its bytes (409 `bytes_withheld`).
- A document may be empty. An empty redacted copy that's already stored stays until it's replaced or
  withdrawn.
- Releasing a document or changing its reason keeps its redacted copy. The copy is withdrawn when the
  original is withheld while no document with its bytes is, or the last document with them is deleted.
- Withdrawing a redacted copy doesn't stop a document that has the same bytes. Withholding that
  document stops both.
- A redacted copy is usable while no withheld document in the matter has its bytes. A withheld item
  with a usable copy goes out as that copy, to each recipient who hasn't been handed those bytes for
  that item, whatever else they've had. Earlier placeholders stay placeholders.
- A `redacted` entry has the reason that a placeholder would have, the copy's current name, size and
  hash, and no sources. Its file is named like ACME-000003-redacted.pdf, after the copy's ending.
- A handover offers its redacted bytes only while they're the current copy's, and usable, even once
  the original is released. Otherwise the entry is `recalled`, with the same reason and any recalled
  item's placeholder. Putting the same bytes back restores it.
- A link lasts until it's replaced or revoked, or the member who made it leaves the team. It doesn't
  work again if they come back.
- A file or an index that's being sent is cut off within about a second of when its link ends or its
  reader leaves the team. So is a recipient's download of a file or a redacted copy that's recalled.
  Putting the same bytes under another name doesn't cut it off.
- A write under `/matters` with a query field that its route doesn't know gets 400 `unknown_name`, with
  the first such name in `field`. One that takes no body gets 400 unless its body is empty or an empty
  JSON object. Reads ignore unknown fields.
- When the server is full, a write that adds data gets 507. Withholding a document, withdrawing a
  redacted copy, ending a link, changing a role and dismissing a member draw on a small reserve, and
  work while that lasts.
- If there's only room for one mark, withholding with `all_copies` marks the named document, which
  recalls the file. Each repeat marks at least one more copy, or gets 507.
- If `JOIN_CODE` is set, joining without it gets 403 `wrong_join_code`, whether or not the name is
  taken. Otherwise anyone can join. Logging in needs no code. The code is never logged or sent back,
  and one of fewer than 16 bytes, even an empty one, stops the server from starting.
- Accounts, matters and recipients can't be deleted, and a lead can't be replaced.
- A set takes whole families, up to 5,000 documents, and the rest wait for the next.
- `all_copies` marks up to 5,000 other copies, and the reply's `copies_left` says if it needs repeating.
  It withholds fewer at a time when the memory is within about 80 MB of full.
- A file may have 1 GiB and 1,000,000 pages, and a letter 1,000 attachments. A name may have 255
  bytes, a source 1,000 and a reason 500.
- A matter may have 50,000 documents, 1,000 members and 1,000 recipients. A member may lead 1,000
  matters, with 200 GiB in 1,000,000 files between them.
