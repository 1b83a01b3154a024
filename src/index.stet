// A handover's index, which accounts for each of its items, and the placeholders that it refers to.
import error
import json { Json }
import ./access { Disclosure, Inbox }
import ./delivery { Line }
import ./register
import ./state { State }

// An item is `recalled` if the file or the redacted copy that was handed over is no longer offered.
pub type Status = released | redacted | withheld | recalled

// `file` is what to download, from beside the index. Unless the item is released, the entry has a
// `reason`, and nothing about the document's contents. A redacted one describes the redaction.
pub data Entry {
  first_reference: Text,
  last_reference: Text,
  pages: Int,
  parent_reference: Text?,
  set: Int,
  status: Status,
  file: Text,
  reason: Text? = none,
  name: Text? = none,
  sources: List<Text>? = none,
  size: Int? = none,
  sha256: Text? = none,
}

pub Entry is Json { writes_null = true }

pub data Heading { company: Text, recipient: Text, number: Int, issued_at: Moment }
pub Heading is Json

pub fn heading_of(state: State, inbox: Inbox, number: Int) -> Heading {
  issued_at = error.found(state.handovers.get(inbox.key(number))).issued_at
  Heading { company: state.matter(inbox.matter).company, recipient: inbox.name, number, issued_at }
}

// Returns at most `limit` of the handover's entries, leaving out the first `skip`.
pub fn entries_of(state: State, inbox: Inbox, number: Int, skip: Size, limit: Size) -> List<Entry> {
  claim if succeeds {
    every entry in result {
      match entry.status {
        :released => true
        :redacted => entry.sources is none
        :withheld | :recalled => hides_document(entry)
      }
    }
  }

  through_set = error.found(state.handovers.get(inbox.key(number))).through_set
  lines: List<Line> = state.manifests.read(
    inbox.key(number),
    it => copy it.lines[skip..].first_items(limit),
  ) else panic("a handover has a manifest")

  lines.map(line => {
    var entry = entry_for(inbox.disclose(state, line))
    if entry.status == :released {
      entry.sources = inbox.sources(state, line.first_page, through_set)
    }

    entry
  })
}

// This leaves out the sources, which only an index needs.
pub fn entry_for(item: Disclosure) -> Entry {
  claim (result.status == :released) == (item.contents is :file(_))
  claim (result.status == :redacted) == (item.contents is :redacted(_, _))
  claim if item.contents is :withheld(_) | :recalled(_) { hides_document(result) }
  claim if item.contents is :redacted(offered, _) {
    result.name == offered.name
      and result.sources is none
      and result.size == offered.file.blob.size
      and result.sha256 == offered.file.sha256
  }

  prefix = item.prefix
  first_reference = register.reference(prefix, item.first_page)
  entry = Entry {
    first_reference,
    last_reference: register.reference(prefix, item.first_page + item.pages - 1),
    pages: item.pages,
    parent_reference: item.parent_page.map(page => register.reference(prefix, page)),
    set: item.set,
    status: :withheld,
    file: "{first_reference}-withheld.txt",
  }

  match item.contents {
    :withheld(reason) => Entry { ..entry, reason }
    :recalled(reason) => Entry { ..entry, status: :recalled, reason }
    :redacted(redaction, reason) => Entry {
      ..entry,
      status: :redacted,
      file: "{first_reference}-redacted{extension_of(redaction.name)}",
      reason,
      name: redaction.name,
      size: redaction.file.blob.size,
      sha256: redaction.file.sha256,
    }
    :file(document) => Entry {
      ..entry,
      status: :released,
      file: "{first_reference}{extension_of(document.name)}",
      name: document.name,
      size: document.file.blob.size,
      sha256: document.file.sha256,
    }
  }
}

spec fn hides_document(entry: Entry) -> Bool {
  entry.name is none and entry.sources is none and entry.size is none and entry.sha256 is none
}

// Returns a name's ending, such as ".pdf", if it's plain enough for any address or file system.
fn extension_of(name: Str) -> Text {
  (_, ending) = name.cut_last('.')
  letters = ending else return ""
  is_plain =
    1 <= letters.size <= 10 and letters.bytes.all(byte => byte.is_letter() or byte.is_digit())
  if is_plain { ".{letters.lower_ascii()}" } else { "" }
}

// Returns the page that an entry's `file` is named after, such as 12 for ACME-000012.pdf.
pub fn page_in(file: Str) -> Int? {
  (_, rest) = file.cut('-')
  (try (try rest).split_in(ascii_set("-.")).first()).to_int()
}

// The text of the file that stands in for an item that's withheld or recalled.
pub fn placeholder(entry: Entry) -> Text {
  reason = entry.reason else panic("only a released item has no reason")
  var text = "WITHHELD\n\nReferences: {entry.first_reference} to {entry.last_reference}\nPages: {entry.pages}\n"
  if entry.parent_reference is some(parent) { text.add("Attached to: {parent}\n") }
  text.add("Reason: {reason}\n")
  if entry.status == :recalled {
    text.add("\nThis item was withheld after the handover was issued.\n")
  }

  text
}
