// What goes in a recipient's next handover.

// What an item goes out as. A redacted copy is known by its hash. `T` is `Str` in a form that's
// read from a Line, since a recipient may have too many of those to copy their texts.
pub type Form<T: Any = Text> = file | redacted(reason: T, sha256: T) | placeholder(reason: T)

// One of a matter's documents, with the form that its mark gives it now. It has a `first_page` if
// it has pages of its own, which a duplicate or a waiting document doesn't.
pub data Marked { sha256: Text, form: Form, first_page: Int? }

fn Marked.is_withheld(self) -> Bool { @form is not :file }

// One item of a handover, as it's stored. Only `new` and `form` know which fields make which form.
// Claims go by the fields, so that a mistake in those two can't hide from them.
pub data Line { first_page: Int, reason: Text?, redacted: Text? = none }

pub fn Line.new(first_page: Int, take form: Form) -> Line {
  match take form {
    :file => Line { first_page, reason: none }
    :redacted(reason, sha256) => Line { first_page, reason, redacted: sha256 }
    :placeholder(reason) => Line { first_page, reason }
  }
}

pub fn Line.form(self) -> Form<Str> {
  reason = @reason else return :file
  if @redacted is some(sha256) { :redacted(reason, sha256) } else { :placeholder(reason) }
}

// Identical bytes are marked both withheld and releasable.
pub data Blocked {}

// `documents` is all of the matter's, and `received` is the lines of the recipient's earlier
// handovers. The result is in the order of its pages.
pub fn plan(documents: [Marked], received: [Line]) -> List<Line> {
  claim fails == any a in documents {
    any b in documents {
      a.sha256 == b.sha256 and a.reason() is not none and b.reason() is none
    }
  }

  // Each line is a numbered document's, as it's marked. If it's a file, no copy is withheld.
  claim if succeeds {
    every line in result {
      any document in documents {
        document.first_page == some(line.first_page)
          and document.reason() == line.reason
          and document.redacted() == line.redacted
          and (line.reason is not none or not is_withheld_anywhere(documents, document.sha256))
      }
    }
  }

  // Nothing is sent again.
  claim if succeeds {
    every line in result {
      every earlier in received {
        if earlier.first_page == line.first_page { has_new_bytes(line, earlier) }
      }
    }
  }

  // Nothing is left out.
  claim if succeeds {
    every document in documents {
      if document.first_page is some(page) {
        accounts_for(received, page, document) or accounts_for(result, page, document)
      }
    }
  }

  claim if succeeds {
    every at in 1..result.size { result[at - 1].first_page <= result[at].first_page }
  }

  // No page is listed twice.
  claim if succeeds and have_own_pages(documents) {
    every at in 1..result.size { result[at - 1].first_page < result[at].first_page }
  }

  withheld = Set.of(documents.filter(it => it.is_withheld()).map(it => it.sha256))
  if documents.any(it => not it.is_withheld() and withheld.has(it.sha256)) { fail Blocked {} }

  listed = Set.of(received.map(line => line.first_page))
  files = Set.of(received.filter(line => line.form() is :file).map(line => line.first_page))
  redactions = Set.of(received.filter_map(line => (line.first_page, try line.redacted)))
  lines = documents.filter_map(document => {
    first_page = try document.first_page
    has_it = match document.form {
      :file => files.has(first_page)
      :redacted(_, sha256) => redactions.has((first_page, sha256))
      :placeholder(_) => listed.has(first_page)
    }

    if has_it { none } else { Line(first_page, document.form) }
  })

  prove if have_own_pages(documents) { lines.all_distinct(line => line.first_page) }
  spec unsorted = lines
  sorted = lines.sorted_by(line => line.first_page)
  proof permutation_distinct(sorted, unsorted, line => line.first_page)
  sorted
}

// ## Terms for the claims

// The fields that a document's line has to have.
pub spec fn Marked.reason(self) -> Text? {
  if @form is :redacted(reason, _) | :placeholder(reason) { some(reason) } else { none }
}

pub spec fn Marked.redacted(self) -> Text? {
  if @form is :redacted(_, sha256) { some(sha256) } else { none }
}

// No two documents have the same first page.
pub spec fn have_own_pages(documents: [Marked]) -> Bool {
  every i in 0..documents.size {
    every j in 0..i {
      documents[i].first_page is none or documents[i].first_page != documents[j].first_page
    }
  }
}

spec fn is_withheld_anywhere(documents: [Marked], sha256: Text) -> Bool {
  any document in documents { document.sha256 == sha256 and document.reason() is not none }
}

// Whether a line is the file or a redacted copy, and an earlier one for its item wasn't the same.
pub spec fn has_new_bytes(line: Line, earlier: Line) -> Bool {
  if line.reason is none { return earlier.reason is not none }
  line.redacted is not none and line.redacted != earlier.redacted
}

// A releasable document needs its file, and a withheld one needs its redacted copy. If it has none
// that's usable, any line will do.
spec fn accounts_for(lines: [Line], page: Int, document: Marked) -> Bool {
  any line in lines {
    line.first_page == page
      and (line.reason is none or document.reason() is not none)
      and (document.reason() is none
        or document.redacted() is none
        or line.redacted == document.redacted())
  }
}
