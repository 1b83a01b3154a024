# Notes

## Open questions about the spec

- **Is a document that nobody has marked releasable?** The spec has the reviewer mark only those to
  withhold, so it is. To keep files from going out unseen, only a reviewer or the lead can close a
  set, and nothing is handed over before it's in one.
- **Does "already received" go by bytes or by page reference?** By reference. An attachment that came
  with two different letters goes out with each, so that neither family is broken up.
- **Is a handover one file?** Here it's a folder behind the recipient's link, with an index that
  links to each file and placeholder. It isn't packed into an archive.
- **Can an attachment have attachments?** No. The spec's family is a letter with its attachments, so
  link a nested file to the letter itself.

## Rules that must always hold

1. Page references run from 1 without gaps or overlaps.
2. A page reference never changes once it's issued.
3. Two families are collapsed only if the letter and all the attachments match byte for byte, and an
   attachment stays with its letter.
4. A recipient is never given bytes that are marked as withheld. While identical bytes are marked
   both ways, no handover is issued.
5. A recipient can account for every page: each is a file or a placeholder in one of their handovers.
6. A recipient isn't sent again what they've already received.
7. Only a matter's team can see or change it, and a recipient sees only their own handovers.
