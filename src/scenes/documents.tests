// Uploading and deleting documents.
import server/scenarios { power_loss, start }
import ../main { with_server }
import ./steps { open_matter }

with scenarios

test "an upload keeps its bytes, page count, source and parent through a power cut" {
  with_server(() => {
    team = open_matter()
    letter = team.upload("letter", 2)
    invoice = team.upload("invoice", 3, letter, source: "kim")
    power_loss()
    start([])

    saved = team.document(invoice)
    expect saved.text_at("name") == "invoice.txt" and saved.text_at("source") == "kim"
    expect saved.int_at("pages") == 3 and saved.text_at("parent") == letter
    expect team.reviewer.get("{team.path}/documents/{invoice}/file").body == "invoice"

    first = team.reviewer.get("{team.path}/documents?limit=1")
    second = team.reviewer.get("{team.path}/documents?limit=1&from={first.text_at("next")}")
    expect first.text_at("items.0.id") == letter and second.text_at("items.0.id") == invoice
  })
}

test "an upload with a bad page count, source or parent is refused" {
  with_server(() => {
    team = open_matter()
    invoice = team.upload("invoice", 3, team.upload("letter"))
    elsewhere = open_matter("other").upload("letter")
    for bad in ["source=jo", "source=jo&pages=0", "source=jo&pages=1000001", "source=&pages=1"] {
      expect team.try_upload("memo", "name=a&{bad}").status() == 400
    }

    good = "name=a&source=jo&pages=1"
    expect team.try_upload("memo", "{good}&parent=").status() == 400
    expect team.try_upload("memo", "{good}&parent={elsewhere}").text_at("error") == "no_such_parent"
    expect team.try_upload("memo", "{good}&parent={invoice}").text_at("error")
      == "parent_is_attachment"
    expect team.try_upload("invoice", good).text_at("error") == "pages_differ"
    expect team.reviewer.call_with_bytes("POST", "{team.path}/documents?{good}", "memo").status()
      == 403
    expect team.lead.get("{team.path}/documents").int_at("items.size") == 2
  })
}

test "a letter can be deleted only after its attachments" {
  with_server(() => {
    team = open_matter()
    letter = team.upload("letter")
    invoice = team.upload("invoice", 1, letter)
    expect team.delete(letter).text_at("error") == "has_attachments"
    expect team.delete(invoice).status() == 204 and team.delete(letter).status() == 204
    expect team.document(letter).status() == 404
  })
}
