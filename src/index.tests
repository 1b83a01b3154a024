test "a file keeps its name's ending only if that's plain" {
  expect extension_of("Minutes.2019.PDF") == ".pdf"
  expect extension_of(each("README", "a.", "a.p/df", "a.pdf ", "a.é", "a.elevenchars")) == ""
}

test "a file's name gives its page" {
  expect page_in(each("ACME-000012", "ACME-000012.pdf", "ACME-000012-withheld.txt")) == 12
  expect page_in(each("", "index.txt", "ACME-", "ACME--1", "ACME-99999999999999999999")) is none
}
