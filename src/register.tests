fn item_of(pages: PageCount) -> Item { Item { document: "d", pages, parent_page: none } }

test "each matter's pages run on from its last item" {
  var register = Register()
  expect register.issue("a", item_of(3)) == 1
  expect register.issue("b", item_of(2)) == 1
  expect register.issue("a", item_of(1)) == 4
  expect register.issue("a", item_of(1_000_000)) == 5
  expect register.pages_issued("a") == 1_000_004 and register.pages_issued("b") == 2
}

expect reference("ACME", 12) == "ACME-000012"
expect reference("ACME", 1_000_004) == "ACME-1000004"
