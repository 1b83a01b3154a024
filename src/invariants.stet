// Terms for claims about the stored data. None of this runs.
part of state

// `State.rules` has every route prove that these stay true.
pub proof fn a_new_store_is_valid() {
  claim State {}.register.is_sound() and State {}.items_match_documents()
}

pub spec fn document_in(documents: Documents, matter: Text, id: Text) -> Document? {
  opaque
  if documents.row((matter, id)) is some(row) {
    row.read(private_rows.read_as(matter))
  } else {
    none
  }
}

// The first page of a document that has pages of its own, which a duplicate doesn't.
pub spec fn own_page(document: Document) -> Int? {
  if document.place is some(place) and not place.is_duplicate {
    some(place.first_page)
  } else {
    none
  }
}

// Each item in the register is one document's own, and no two documents own the same pages.
pub spec fn State.items_match_documents(self) -> Bool {
  each_item_has_owner(@register.items, @documents)
    and each_owner_has_item(@register.items, @documents)
}

spec fn each_item_has_owner(items: register.Items, documents: Documents) -> Bool {
  every matter: Text {
    every page: Int {
      if items.row((matter, page)) is some(item) {
        document_in(documents, matter, item.document) is some(owner)
          and own_page(owner) == some(page)
      }
    }
  }
}

spec fn each_owner_has_item(items: register.Items, documents: Documents) -> Bool {
  every matter: Text {
    every id: Text {
      if document_in(documents, matter, id) is some(document) and own_page(document) is some(page) {
        items.row((matter, page)) is some(item) and item.document == id
      }
    }
  }
}

pub spec fn differ_only_in_marks(before: Documents, after: Documents) -> Bool {
  every matter: Text {
    every id: Text {
      if document_in(before, matter, id) is some(was) {
        document_in(after, matter, id) is some(now)
          and identical(Document { ..now, withholding: was.withholding }, was)
      } else {
        document_in(after, matter, id) is none
      }
    }
  }
}
