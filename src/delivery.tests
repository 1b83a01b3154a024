fn releasable(sha256: Str, first_page: Int?) -> Marked {
  Marked { sha256, form: :file, first_page }
}

fn withheld(sha256: Str, first_page: Int?) -> Marked {
  Marked { sha256, form: :placeholder("why"), first_page }
}

fn with_redaction(redacted: Str, first_page: Int) -> Marked {
  Marked { sha256: "original", form: :redacted("why", redacted), first_page }
}

fn file(first_page: Int) -> Line { Line { first_page, reason: none } }
fn placeholder(first_page: Int) -> Line { Line { first_page, reason: "why" } }

fn redacted_line(redacted: Str, first_page: Int) -> Line {
  Line { first_page, reason: "why", redacted }
}

expect plan([], []) == []

test "a first handover has each numbered document, in the order of its pages" {
  documents = [releasable("a", 7), withheld("b", 3), releasable("c", 1), releasable("a", none)]
  expect plan(documents, []) == [file(1), placeholder(3), file(7)]
}

test "a later handover has only what's new, or has been released since" {
  documents = [
    releasable("a", 1),
    releasable("b", 2),
    withheld("c", 3),
    withheld("d", 4),
    releasable("e", 5),
  ]
  expect plan(documents, [file(1), placeholder(2), placeholder(3), file(4)]) == [file(2), file(5)]
}

test "a redacted copy is due unless those bytes were sent for that item" {
  others = [file(1), placeholder(1), redacted_line("old", 1), redacted_line("new", 2)]
  expect plan([with_redaction("new", 1)], others) == [redacted_line("new", 1)]
  expect plan([with_redaction("new", 1)], [redacted_line("new", 1), redacted_line("old", 1)]) == []
}

test "after a redacted copy, the file can be due but a placeholder can't" {
  received = [redacted_line("c", 1), redacted_line("d", 2)]
  expect plan([releasable("a", 1), withheld("b", 2)], received) == [file(1)]
}

test "a conflict blocks a handover, even if one copy has no pages or was sent long ago" {
  expect plan([releasable("a", 1), withheld("a", each(none, some(2)))], []) fails Blocked {}
  expect plan([withheld("a", 1), releasable("a", none)], []) fails Blocked {}
  expect plan([releasable("a", 1), withheld("a", none)], [file(1)]) fails Blocked {}
}

test "a line is stored with the fields that earlier builds wrote" {
  expect Line(1, :file) == file(1) and file(1).form() is :file
  expect Line(1, :placeholder("why")) == placeholder(1)
  expect placeholder(1).form() is :placeholder("why")
  expect Line(1, :redacted("why", "c")) == redacted_line("c", 1)
  expect redacted_line("c", 1).form() is :redacted("why", "c")
}
