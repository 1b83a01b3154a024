// A slow and plain model of one matter, written from the spec. It calls nothing of the server's.

// With only three files, random families often match.
pub table Contents | pages: Int {
  advice           | 1
  bill             | 2
  cheque           | 3
}

// `first_page` is 0 until the file is in a set.
pub data File { id: Text, contents: Contents, is_withheld: Bool = false, first_page: Int = 0 }

// The letter comes first.
pub data Family { files: List<File>, is_duplicate: Bool = false }

// `letter_page` is 0 for a letter.
pub data Sent { first_page: Int, contents: Contents, letter_page: Int, is_placeholder: Bool }

pub data Model { families: List<Family> = [], pages: Int = 0 }

pub fn Model.files(self) -> List<File> { @families.flat_map(family => family.files) }

pub fn Model.is_withheld(self, contents: Contents) -> Bool {
  @files().any(file => file.contents == contents and file.is_withheld)
}

pub fn Model.is_blocked(self) -> Bool {
  @files().any(file => not file.is_withheld and @is_withheld(file.contents))
}

pub fn Model.mark(edit self, is_withheld: Bool, applies: fn(File) -> Bool) {
  for edit family in @families {
    for edit file in family.files {
      if applies(file) { file.is_withheld = is_withheld }
    }
  }
}

fn Family.pages_with(self, contents: Contents) -> List<Int> {
  @files[1..].filter(file => file.contents == contents).map(file => file.first_page)
}

fn Family.matches(self, other: Family) -> Bool {
  @files[0].contents == other.files[0].contents
    and Contents.all.all(it => @pages_with(it).size == other.pages_with(it).size)
}

// Returns false if nothing was waiting.
pub fn Model.close_set(edit self) -> Bool {
  start = @families.find_where(family => family.files[0].first_page == 0) else return false
  for at in start..@families.size {
    var family = copy @families[at]
    if @families[..at].first_where(earlier => earlier.matches(family)) is some(original) {
      family.is_duplicate = true
      family.files[0].first_page = original.files[0].first_page
      for place in 1..family.files.size {
        contents = family.files[place].contents
        repeats = family.files[1..place].count(file => file.contents == contents)
        family.files[place].first_page = original.pages_with(contents)[repeats]
      }
    } else {
      for edit file in family.files {
        file.first_page = @pages + 1
        @pages += file.contents.pages
      }
    }

    @families[at] = family
  }

  true
}

pub fn Model.next_handover(self, received: [Sent]) -> List<Sent> {
  var due = List<Sent>()
  for family in @families {
    if family.is_duplicate or family.files[0].first_page == 0 { continue }
    for at, file in family.files {
      letter_page = if at == 0 { 0 } else { family.files[0].first_page }
      item = Sent {
        first_page: file.first_page,
        contents: file.contents,
        letter_page,
        is_placeholder: file.is_withheld,
      }

      if not received.has(item) and not received.has(Sent { ..item, is_placeholder: false }) {
        due.push(item)
      }
    }
  }

  due
}
