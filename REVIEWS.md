# Reviews

## 2027-01-08, of 0d018bf

One minor bug. I found none in numbering, duplicates, withholding, handovers or corrections.

### Bug: a full server can refuse to dismiss a member who made many links

- **Input.** Start with `STET_MEMORY=64M`. The lead withholds a document and adds an accountant, who
  adds 1,000 recipients with names of 255 bytes. Another account uploads until it gets 507, as `fill`
  in test/service.py does. The lead sends `DELETE /matters/:matter/team/:member` for the accountant,
  with no `Idempotency-Key`.
- **Right answer.** 204, and then 404 for the accountant and their links. NOTES.md says that a
  dismissal works on a full server while the reserve lasts, and this one adds no data.
- **What it did.** 507 `memory`, on each of three tries. The accountant still downloaded the withheld
  file, and their links still worked. The reserve wasn't spent: revoking all 1,000 links one at a time
  then worked, and so did the dismissal after that.
- **How far it goes.** It also failed with 950 such links. It worked with 500, with 1,000 names of
  20 bytes, and with 128M or 256M.

### For the owner to decide

I saw each of these happen. They're documented, or could fairly be wanted, but could hurt a user.

1. **A reason that's corrected on a duplicate doesn't reach recipients.** Upload a letter twice, withhold
   the second with `all_copies` as "Advice on suing Mr X", and hand it over. Correct that same document
   to "Legal advice", without `all_copies`. That gets 200, but the first reason stays in the index, and
   goes out in a later handover too. The exception in rule 9 is similar: releasing a recalled original
   brought its old reason back from another copy. Should a corrected reason go to every withheld copy?
2. **A stranger who knows a member's id can put them on a team.** A second "Acme", with the prefix ACME,
   then shows in the member's `GET /matters`, and only its id differs. The stranger could read whatever
   is uploaded there by mistake, and the member gets 403 for trying to leave. When the stranger
   dismisses them, a retry of an earlier upload to their own matter gets 409 `already_done`, without
   the document's id. Should joining a team need consent?
3. **A store that's cut short after a kill issues references again.** Issue 30 one-page handovers, kill
   the server, and cut data/state.1 in half, as an unfinished copy would. It starts with 12 handovers,
   logs only that 8 bytes were removed, and gives ACME-000014 to another file. After a clean stop, the
   same damage keeps it from starting. That's the library's store, but README.md says nothing of
   backups, or of what restoring an old one does to references and recalls.
4. **An empty redacted copy is accepted.** A `PUT …/redacted` whose body was forgotten gets 200, and
   replaces any good copy. It's handed over as a redacted PDF of 0 bytes. Should it be refused?
5. **A mistyped prefix goes out even if it's corrected before any handover,** once its set is closed.
   This is the open question in NOTES.md.
6. **On a full server, a recall with an `Idempotency-Key` can fail with ordinary texts.** At 64M, a
   60-byte name, a 150-byte source and a 200-byte reason got 507, and the file stayed on offer. It
   worked without the key. Logging in got 503 there too (though not at 256M), as did every form of an
   index whose one item had 5,000 sources.
7. **Releasing a document by mistake and withholding it again deletes its redacted copy,** even if the
   reason is the same. The team can't download it afterward.
8. **An accountant who's made a reviewer keeps the links that they made,** until they leave the team.

These are already settled, and behave as NOTES.md says: a recall sends no notice; a released attachment
shows the source that it shares with its withheld letter; a wrong page count is final; and a letter
that states no `attachments` can be numbered before they arrive.

### What I tried without finding a fault

- 9,000 random steps against a separate model: uploads, deletions, marks, redacted copies, sets,
  prefixes, handovers and restarts, comparing references, conflicts, indexes and downloads.
- Eight writers retrying with keys, while the server was killed every 1.5 s. All 18,698 uploads were
  kept just once, and the references had no gaps or overlaps.
- 50,000 documents of a million pages, with the longest texts, handed over as placeholders, redacted
  copies and then files. 50,000 duplicates with different sources. 70 rounds of 25,000 redacted items.
  No timed request took over 2 s. And 100 readers of a full index at once all got it whole.
- Control characters, markup, formulas, paths and Unicode in every text. Repeated, empty and misspelt
  fields, long or malformed ids and cursors, and a key reused for other bytes.
- Uploads that were cut short, or overtaken by a dismissal, a logout, a set, a deletion or a release.
  A recall during a download. A stranger, and ids from another matter.
- Stored files that were cut, altered or missing (503), and a second server on the same data (refused).
- Data from the first build (6405e38), taken through a correction, and README.md's example.

I didn't try a full disk, the 200 GiB quota, the timing of replies, or the index in a browser.
