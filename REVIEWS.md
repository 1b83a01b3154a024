# Reviews

## 2027-01-08, of 0d018bf

One minor bug. I found none in numbering, duplicates, withholding, handovers or corrections.

### Bug: a full server can refuse to dismiss a member who made many links

- **Input.** Start with `STET_MEMORY=64M`. The lead withholds a document and adds an accountant, who
  adds 1,000 recipients with names of 255 bytes. Another account uploads until it gets 507, as `fill`
  in test/service.py does. The lead sends `DELETE /matters/:matter/team/:member` for the accountant,
  with no `Idempotency-Key`.
- **Right answer.** 204, and then 404 for the accountant and their links. NOTES.md says that a
  dismissal works on a full server while the reserve lasts, and this one adds no data.
- **What it did.** 507 `memory`, on each of three tries. The accountant still downloaded the withheld
  file, and their links still worked. The reserve wasn't spent: revoking all 1,000 links one at a time
  then worked, and so did the dismissal after that.
- **How far it goes.** It also failed with 950 such links. It worked with 500, with 1,000 names of
  20 bytes, and with 128M or 256M.

### For the owner to decide

I saw each of these happen. They're documented, or could fairly be wanted, but could hurt a user.

1. **A reason that's corrected on a duplicate doesn't reach recipients.** Upload a letter twice, withhold
   the second with `all_copies` as "Advice on suing Mr X", and hand it over. Correct that same document
   to "Legal advice", without `all_copies`. That gets 200, but the first reason stays in the index, and
   goes out in a later handover too. The exception in rule 9 is similar: releasing a recalled original
   brought its old reason back from another copy. Should a corrected reason go to every withheld copy?
2. **A stranger who knows a member's id can put them on a team.** A second "Acme", with the prefix ACME,
   then shows in the member's `GET /matters`, and only its id differs. The stranger could read whatever
   is uploaded there by mistake, and the member gets 403 for trying to leave. When the stranger
   dismisses them, a retry of an earlier upload to their own matter gets 409 `already_done`, without
   the document's id. Should joining a team need consent?
3. **A store that's cut short after a kill issues references again.** Issue 30 one-page handovers, kill
   the server, and cut data/state.1 in half, as an unfinished copy would. It starts with 12 handovers,
   logs only that 8 bytes were removed, and gives ACME-000014 to another file. After a clean stop, the
   same damage keeps it from starting. That's the library's store, but README.md says nothing of
   backups, or of what restoring an old one does to references and recalls.
4. **An empty redacted copy is accepted.** A `PUT …/redacted` whose body was forgotten gets 200, and
   replaces any good copy. It's handed over as a redacted PDF of 0 bytes. Should it be refused?
5. **A mistyped prefix goes out even if it's corrected before any handover,** once its set is closed.
   This is the open question in NOTES.md.
6. **On a full server, a recall with an `Idempotency-Key` can fail with ordinary texts.** At 64M, a
   60-byte name, a 150-byte source and a 200-byte reason got 507, and the file stayed on offer. It
   worked without the key. Logging in got 503 there too (though not at 256M), as did every form of an
   index whose one item had 5,000 sources.
7. **Releasing a document by mistake and withholding it again deletes its redacted copy,** even if the
   reason is the same. The team can't download it afterward.
8. **An accountant who's made a reviewer keeps the links that they made,** until they leave the team.

These are already settled, and behave as NOTES.md says: a recall sends no notice; a released attachment
shows the source that it shares with its withheld letter; a wrong page count is final; and a letter
that states no `attachments` can be numbered before they arrive.

### What I tried without finding a fault

- 9,000 random steps against a separate model: uploads, deletions, marks, redacted copies, sets,
  prefixes, handovers and restarts, comparing references, conflicts, indexes and downloads.
- Eight writers retrying with keys, while the server was killed every 1.5 s. All 18,698 uploads were
  kept just once, and the references had no gaps or overlaps.
- 50,000 documents of a million pages, with the longest texts, handed over as placeholders, redacted
  copies and then files. 50,000 duplicates with different sources. 70 rounds of 25,000 redacted items.
  No timed request took over 2 s. And 100 readers of a full index at once all got it whole.
- Control characters, markup, formulas, paths and Unicode in every text. Repeated, empty and misspelt
  fields, long or malformed ids and cursors, and a key reused for other bytes.
- Uploads that were cut short, or overtaken by a dismissal, a logout, a set, a deletion or a release.
  A recall during a download. A stranger, and ids from another matter.
- Stored files that were cut, altered or missing (503), and a second server on the same data (refused).
- Data from the first build (6405e38), taken through a correction, and README.md's example.

I didn't try a full disk, the 200 GiB quota, the timing of replies, or the index in a browser.

## 2027-01-08, of 3bb9541

A second look at the same code, where the review above didn't go. One bug, again on a full server.

### Bug: after 1,000 writes with keys, a full server refuses a recall that has one

- **Input.** Start with `STET_MEMORY=256M`. The lead adds a reviewer, uploads 1,000 small files, each
  with its own `Idempotency-Key`, closes a set and issues a handover. Another account uploads until it
  gets 507, as `fill` in test/service.py does. The lead then sends these, each with a new key:
  - `PUT …/documents/:id/mark` with `{"withheld":true,"reason":"Legal advice"}`, for a file named a.txt
  - `POST …/recipients/:id/link`
  - `PUT …/team/:member`, to make the reviewer an accountant
- **Right answer.** 200, 201 and 200. The file and the old link then get 404, and the role is changed.
  NOTES.md says that these work on a full server while the reserve lasts. Its exception is a mark with
  long texts, and these are short. README.md recommends the keys, and 1,000 files in a day is ordinary.
- **What it did.** 507 to all three, and to two more tries of the mark. The recipient still downloaded
  the file, the old link still worked, and the member was still a reviewer. The reserve wasn't spent:
  the same three requests then worked without keys.
- **How far it goes.** After 990 uploads with keys, all three worked. After 1,000 they failed at 64M, 256M
  and 1G, so unlike point 6 above, it doesn't hang on the texts or a small server. It needs no second
  account: once the lead's own uploads with keys got 507, so did these, though an upload without a key
  was still accepted. Withdrawing a redacted copy, revoking a link and dismissing a member worked with keys.

### For the owner to decide

I saw each of these happen, apart from the first, which is read from the routes.

1. **A password can't be changed or reset.** A lead can't be replaced either. So a lead's leaked password
   gives lasting access to all their matters, and after a forgotten one nobody can dismiss a member.
2. **Withholding a redacted document for a new reason leaves its copy on offer.** Hand over a copy that
   was redacted for "Personal data", and then mark the document "Wholly privileged". The recipient still
   downloads the copy, now under the new reason. NOTES.md says so, but the reviewer may expect a recall.
3. **A later duplicate's source never reaches a recipient who has the item.** Hand over Jo's letter, and
   then collect the same letter from the director. The next handover gets `nothing_new`, and those after
   it don't list the letter. Should a recipient be told who else held it?
4. **`reviewed_through` doesn't notice a deletion.** An accountant deleted an attachment after the review,
   and the set closed without it. The letter, which stated no `attachments`, was numbered as a whole family.
5. **Issuing a handover ignores its body.** `{"through_set":1}` got 201, and handed over all four sets,
   which can't be taken back. Closing a set refuses such a body. Should this too?
6. **The placeholder for a replaced redacted copy misleads.** It says "This item was withheld after the
   handover was issued", of an item that was withheld all along.
7. **Handovers stay in memory for good.** 50,000 items for 1,000 recipients took 3.7 GB, and nothing can
   be deleted to free it. README.md gives no advice on memory.
8. **A very long history stops a recipient's handovers.** With 49,950 items that share one redacted copy
   and a 500-byte reason, replace the copy and hand over, again and again. The 82nd handover got 422
   `over_cpu`, and did again after a restart. With a short reason, the first 422 came after about 260.
   I don't count this as a bug, since no real matter would get there.
9. **Two refusals aren't documented.** After 100,000 writes with keys in a day, even a recall gets 429
   unless it drops its key. And a download that starts just as its redacted copy is replaced, even by the
   same bytes, can get 503, and the log then says that a file is missing (155 of 57,000 under constant puts).

### What I tried without finding a fault

- Both of a lead's quotas, 200 GiB and 1,000,000 files, to the last byte and file. They held across matters
  and a kill, a deletion gave the room back, and a recall still worked. To spare the disk, I punched holes
  in the large files once they were stored.
- 50,000 items handed to 1,000 recipients, and one such handover saved by README.md's wget command, with
  every hash checked. Full sets and 30 full handovers at once, while 40 callers read a full index.
- Restarts with the memory full, whether of uploads or of handovers.
- Ranges, resumed and conditional downloads and `HEAD`, before and after a recall. Uploads that were
  multipart, compressed or partial (all refused). No token, file name or source was in the log.
- 1,000 recalls and releases, each read at once on another connection. A 90 s download of a redacted copy
  that was put again meanwhile. Paging through 300 conflicts among 3,000 withheld files.
- In the simulator, the clock set back two days before `reviewed_through`, and four months with power cuts.
- The simulator's full disk, where every write fails. Reads and a restart worked, and writes resumed
  afterward. Recalls and logins got 507 meanwhile, so that doesn't show whether a real disk's reserve works.
- Data from 4829f52, and going back to that build after a correction (refused). The folder of stored files
  missing (503), and behind a link (refused without `MORE_DATA`).

I didn't try a real full disk, the timing of replies, or the index in a browser, since there's none here.
