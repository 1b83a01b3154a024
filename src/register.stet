// The register of page references. Each matter's pages are numbered from 1, and `issue` is the only
// way to change that numbering.
import server/store

pub type PageCount = Int where 1 <= it <= 1_000_000

// What a page reference begins with, as ACME does in ACME-000001.
pub type Prefix = Text
  where 1 <= it.size <= 12 and it.bytes.all(byte => byte is 'A'..='Z' | '0'..='9'),
    "must be 1 to 12 capital letters or digits"

// A document that has pages of its own, which a duplicate doesn't. For an attachment, `parent_page`
// is the first page of its letter. `corrected_prefix` is the one that its matter had when the pages
// were issued, and without one they have the matter's first prefix.
pub data Item {
  document: Text,
  pages: PageCount,
  parent_page: Int?,
  corrected_prefix: Prefix? = none,
}

pub type Items = store.Table<(Text, Int), Item>

pub type Register {
  pub readonly items: store.Table<(Text, Int), Item> = store.Table(),  // by matter and first page
  pub readonly totals: store.Table<Text, Size> = store.Table(),        // pages issued, by matter
}

pub Register is store.Tables

pub fn Register.new() -> Register { Register {} }

pub fn Register.pages_issued(self, matter: Str) -> Size { @totals.get(matter) else 0 }

// Gives the item the matter's next pages, and returns the first of them.
pub fn Register.issue(edit self, matter: Str, take item: Item) -> Int {
  claim if (old self).is_sound() { @is_sound() }
  claim result == (old self).pages_issued(matter) + 1
  claim @pages_issued(matter) == result + old item.pages - 1
  claim @items.row((matter, result)) == some(old item)

  // No reference that was already issued is changed.
  claim every key: (Text, Int) {
    if (old @items).row(key) is some(earlier) { @items.row(key) == some(earlier) }
  }

  first_page = @pages_issued(matter) + 1
  @totals.put(matter, last_page(first_page, item))
  @items.insert((matter, first_page), item)
  first_page
}

pub fn last_page(first_page: Int, item: Item) -> Int { first_page + item.pages - 1 }

// The reference that people see for a page, such as ACME-000012.
pub fn reference(prefix: Str, page: Int) -> Text { "{prefix}-{page.zero_pad(6)}" }

// ## No gaps or overlaps

spec fn Register.covers(self, matter: Text, first_page: Int, page: Int) -> Bool {
  @items.row((matter, first_page)) is some(item) and first_page <= page < first_page + item.pages
}

// Each page that has been issued belongs to exactly one item, and no other page belongs to any.
pub spec fn Register.is_sound(self) -> Bool {
  every matter: Text {
    every page: Int {
      (1 <= page <= (@totals.row(matter) else 0))
          == (any first: Int { @covers(matter, first, page) })
        and every a: Int {
          every b: Int {
            if @covers(matter, a, page) and @covers(matter, b, page) { a == b }
          }
        }
    }
  }
}

pub proof fn a_new_register_is_sound() { claim Register().is_sound() }
