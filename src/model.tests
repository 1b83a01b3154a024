// A slow and plain model of one matter, written from the spec. It calls nothing of the server's.

// With only three files, random families often match.
pub table Contents | pages: Int {
  advice           | 1
  bill             | 2
  cheque           | 3
}

pub type Source = jo | kim | lee
pub type Reason = privileged | personal

// What a matter may be corrected to. It's opened with the first.
pub table Title | company: Str | prefix: Str {
  as_opened     | "acme Ltd"   | "ACME"
  renamed       | "Sold Ltd"   | "ACME"
  retyped       | "acme Ltd"   | "AC"
  sold          | "Sold Ltd"   | "SOLD"
}

// The bytes of a redacted copy. The last two are also those of files.
pub type Redacted = blacked_out | blank | advice | bill

pub data RedactedCopy { original: Contents, bytes: Redacted, name: Text }

// `arrival` goes up with each upload. `set` and `first_page` are 0 until the file is in a set.
// `reasons_given` is every reason that it has ever been withheld for, in order.
pub data File {
  id: Text,
  contents: Contents,
  source: Source,
  arrival: Int,
  reason: Reason? = none,
  reasons_given: List<Reason> = [],
  set: Int = 0,
  first_page: Int = 0,
}

// The letter comes first. `stated` is the number of attachments that its upload gave.
pub data Family { files: List<File>, stated: Int? = none, is_duplicate: Bool = false }

pub fn Family.due(self) -> Int? { @stated.map(stated => stated - @files[1..].size) }

// One item as it was handed over. `letter_page` is 0 for a letter, and a placeholder or a redacted
// copy has a `reason`.
pub data Sent {
  first_page: Int,
  contents: Contents,
  letter_page: Int,
  set: Int,
  reason: Reason?,
  redacted: Redacted?,
  sources: List<Source>,
}

// `set_ends` has the number of pages that had been issued after each set, and `references` has
// what each page was issued as.
pub data Model {
  title: Title = :as_opened,
  references: List<Text> = [],
  families: List<Family> = [],
  redactions: List<RedactedCopy> = [],
  uploads: Int = 0,
  pages: Int = 0,
  set_ends: List<Int> = [],
}

// In the order of their uploads.
pub fn Model.files(self) -> List<File> {
  @families.flat_map(family => family.files).sorted_by(file => file.arrival)
}

// The reason on the earliest copy that's withheld.
fn Model.reason_for(self, contents: Contents) -> Reason? {
  @files().first_where(file => file.contents == contents and file.reason is not none)?.reason
}

pub fn Model.redaction_of(self, original: Contents) -> RedactedCopy? {
  @redactions.first_where(it => it.original == original)
}

fn Model.is_withheld(self, bytes: Redacted) -> Bool {
  @files().any(file => file.contents.name == bytes.name and file.reason is not none)
}

pub fn Model.usable_redaction(self, original: Contents) -> RedactedCopy? {
  @redactions.first_where(it => it.original == original and not @is_withheld(it.bytes))
}

// Returns the error's code if the copy is refused.
pub fn Model.redact(edit self, file: File, bytes: Redacted, name: Str) -> Text? {
  if file.reason is none { return "not_withheld" }
  if @is_withheld(bytes) { return "bytes_withheld" }
  @withdraw(file.contents)
  @redactions.push(RedactedCopy { original: file.contents, bytes, name })
  none
}

pub fn Model.withdraw(edit self, original: Contents) {
  @redactions.retain(it => it.original != original)
}

// The reason that an item's entry shows now, or none if the recipient is offered its file.
pub fn Model.reason_shown(self, item: Sent) -> Reason? {
  originals = @families.filter(family => family.is_original()).flat_map(family => family.files)
  own = originals.first_where(file => file.first_page == item.first_page) else panic("it was sent")
  if item.reason is none { return own.reason else @reason_for(item.contents) }
  own.reasons_given.last()
}

pub fn Model.is_blocked(self) -> Bool {
  @files().any(file => file.reason is none and @reason_for(file.contents) is not none)
}

// Adds a file to the family at that position, or else as the letter of a new one.
pub fn Model.upload(edit self, id: Str, contents: Contents, source: Source, family: Int?) {
  @uploads += 1
  file = File { id, contents, source, arrival: @uploads }
  if family is some(at) {
    @families[at].files.push(file)
  } else {
    @families.push(Family { files: [file] })
  }
}

// Returns the error's code if the file can't be deleted.
pub fn Model.delete(edit self, file: File) -> Text? {
  if file.set > 0 { return "is_numbered" }
  if file.reason is not none { return "is_withheld" }
  if @families.any(it => it.files[0] == file and it.files.size > 1) { return "has_attachments" }
  for edit family in @families { family.files.retain(it => it != file) }
  @families.retain(family => not family.files.is_empty())
  if not @files().any(it => it.contents == file.contents) { @withdraw(file.contents) }
  none
}

pub fn Model.replaces_shared_reason(self, file: File, reason: Reason?) -> Bool {
  if file.reason is none or reason is none or reason == file.reason { return false }
  @files().count(it => it.contents == file.contents and it.reason == file.reason) > 1
}

pub fn Model.mark(edit self, reason: Reason?, applies: fn(File) -> Bool) {
  for file in @files() {
    is_afresh = reason is not none and @reason_for(file.contents) is none
    if applies(file) and is_afresh { @withdraw(file.contents) }
  }

  for edit family in @families {
    for edit file in family.files {
      if not applies(file) { continue }
      file.reason = reason
      if reason is some(given) { file.reasons_given.push(given) }
    }
  }
}

fn Family.pages_with(self, contents: Contents) -> List<Int> {
  @files[1..].filter(file => file.contents == contents).map(file => file.first_page)
}

fn Family.matches(self, other: Family) -> Bool {
  @files[0].contents == other.files[0].contents
    and Contents.all.all(it => @pages_with(it).size == other.pages_with(it).size)
}

fn Family.is_waiting(self) -> Bool { @files[0].set == 0 }
fn Family.is_ready(self) -> Bool { @is_waiting() and (@due() else 0) == 0 }
fn Family.is_original(self) -> Bool { not @is_waiting() and not @is_duplicate }

// Returns the error's code if no set can be closed.
pub fn Model.close_set(edit self) -> Text? {
  if not @families.any(family => family.is_waiting()) { return "nothing_waiting" }
  if not @families.any(family => family.is_ready()) { return "families_incomplete" }
  for at in 0..@families.size {
    if not @families[at].is_ready() { continue }
    var family = copy @families[at]
    for edit file in family.files { file.set = @set_ends.size + 1 }
    if @families.first_where(other => other.is_original() and other.matches(family))
        is some(original) {
      family.is_duplicate = true
      family.files[0].first_page = original.files[0].first_page
      for place in 1..family.files.size {
        contents = family.files[place].contents
        repeats = family.files[1..place].count(file => file.contents == contents)
        family.files[place].first_page = original.pages_with(contents)[repeats]
      }
    } else {
      for edit file in family.files {
        file.first_page = @pages + 1
        @pages += file.contents.pages
      }
    }

    @families[at] = family
  }

  for page in @references.size + 1..=@pages {
    @references.push("{@title.prefix}-{page.zero_pad(6)}")
  }

  @set_ends.push(@pages)
  none
}

fn Model.sources_at(self, first_page: Int) -> List<Source> {
  var sources = List<Source>()
  for file in @files() {
    if file.first_page == first_page { sources.push_unique(file.source) }
  }

  sources
}

pub fn Model.next_handover(self, received: [Sent]) -> List<Sent> {
  var due = List<Sent>()
  for family in @families {
    if not family.is_original() { continue }
    for at, file in family.files {
      earlier = received.filter(it => it.first_page == file.first_page)
      redacted = if file.reason is none { none } else { @usable_redaction(file.contents)?.bytes }
      is_due = match (file.reason, redacted) {
        (none, _) => earlier.all(it => it.reason is not none)
        (_, some(bytes)) => earlier.all(it => it.redacted != bytes)
        else => earlier.is_empty()
      }

      if not is_due { continue }
      due.push(Sent {
        first_page: file.first_page,
        contents: file.contents,
        letter_page: if at == 0 { 0 } else { family.files[0].first_page },
        set: file.set,
        reason: file.reason,
        redacted,
        sources: @sources_at(file.first_page),
      })
    }
  }

  due.sorted_by(item => item.first_page)
}
