import ./samples
import ./state { Document, Place, Recipient }

test "a file keeps its name's ending only if that's plain" {
  expect extension_of("Minutes.2019.PDF") == ".pdf"
  expect extension_of(each("README", "a.", "a.p/df", "a.pdf ", "a.é", "a.elevenchars")) == ""
}

test "a file's name gives its page" {
  expect page_in(each("ACME-000012", "ACME-000012.pdf", "ACME-000012-withheld.txt")) == 12
  expect page_in(each("", "index.txt", "ACME-", "ACME--1", "ACME-99999999999999999999")) is none
}

test "a document that was released before former reasons were stored shows the issued one" {
  var stored = State {}
  stored.recipients.insert(("m", "bank"), Recipient { name: "Bank", link: none })
  viewer = samples.add_matter(edit stored)
  first_page =
    stored.register.issue("m", register.Item { document: "a", pages: 1, parent_page: none })
  viewer.add(edit stored, "a", Document {
    ..samples.letter("advice"),
    place: Place { set: 1, first_page, is_duplicate: false },
  })

  item = viewer.inbox(stored, "bank").disclose(stored, Line { first_page, reason: "As issued" })
  expect entry_for(item).reason == "As issued"
}
