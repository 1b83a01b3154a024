// Sends a handover's index as JSON, a web page or a spreadsheet. An index can be larger than a
// request's memory, so it goes out a batch of entries at a time.
import csv
import error
import json
import markup
import server/http { Request }
import server/marks
import server/page
import server/sheets
import ./access { Inbox }
import ./index { Entry, Heading }
import ./state { database, State }
import ./transfers

const batch_size = 200

// For the routes that send an index. One entry may list a source for each of a matter's documents.
pub const options: http.Options = http.Options { memory: 1 << 30, cpu: 3s }

// Finds the inbox, or fails if the caller may not see it. It's asked again as the index is sent.
pub type Admit = pure fn(State) -> Inbox fails error.Error allowing marks.Rows

// Runs `send` if the caller may see the handover, and for as long as they may.
fn with_heading(
  edit out: http.Stream,
  request: Request,
  number: Int,
  admit: Admit,
  send: fn(edit http.Stream, Heading) fails error.Error,
) {
  heading = database.read(request, state => index.heading_of(state, admit(state), number))
  transfers.while_allowed(
    edit out,
    state => { _ = admit(state) },
    stream => send(edit stream, heading),
  )
}

fn each_entry(request: Request, number: Int, admit: Admit, add: fn(Entry) fails error.Error) {
  var sent: Size = 0
  loop {
    batch = database.read(
      request,
      state => index.entries_of(state, admit(state), number, sent, batch_size),
    )
    for entry in batch { add(entry) }
    if batch.size < batch_size { return }
    sent += batch.size
  }
}

// A cached copy would outlive a revoked link.
pub fn uncached(take response: http.Response) -> http.Response {
  response.header("cache-control", "no-store")
}

pub fn send_json(edit out: http.Stream, request: Request, number: Int, admit: Admit) {
  with_heading(edit out, request, number, admit, (stream, heading) => {
    stream.send_with(uncached(http.bytes(200, "application/json", [])), to => {
      to.add("\{\"handover\":{json.encode(heading)},\"entries\":[")
      var separator: Str = ""
      each_entry(request, number, admit, entry => {
        to.add("{separator}{json.encode(entry)}")
        separator = ","
      })

      to.add("]}")
    })
  })
}

// Its links are relative, so a saved copy works beside the downloaded files.
pub fn send_page(edit out: http.Stream, request: Request, number: Int, admit: Admit) {
  with_heading(edit out, request, number, admit, (stream, heading) => {
    page.send_with(edit stream, 200, [("cache-control", "no-store")], fill: to => {
      to.add(top_of_page(heading))
      each_entry(request, number, admit, entry => to.add(row_for(entry)))
      to.add("</table></html>")
    })
  })
}

fn top_of_page(heading: Heading) -> Html {
  title = "{heading.company}: handover {heading.number} to {heading.recipient}"
  issued_at = "{heading.issued_at}"

  """
    <!doctype html>
    <html lang="en">
    <meta charset="utf-8">
    <title>{title}</title>
    <style>
      body \{ font: 15px sans-serif; margin: 2em }
      table \{ border-collapse: collapse }
      th, td \{ border-bottom: 1px solid #ccc; padding: .4em .8em; text-align: left }
      .redacted, .withheld, .recalled \{ background: #f3f0e8 }
    </style>
    <h1>{title}</h1>
    <p>Issued {issued_at}. <a href="index.csv">This index as a spreadsheet</a></p>
    <table>
    <tr><th>First page<th>Last page<th>Pages<th>Attached to<th>Set<th>Status<th>Name or reason<th>Sources</tr>
    """
}

fn row_for(entry: Entry) -> Html {
  description = match (entry.name, entry.reason) {
    (some(name), some(reason)) => "{name} ({reason})"
    (name, reason) => name else reason else ""
  }

  """
    <tr class="{entry.status.name}"><td><a href="./{entry.file}">{entry.first_reference}</a>
    <td>{entry.last_reference}<td>{entry.pages}<td>{entry.parent_reference else ""}<td>{entry.set}
    <td>{entry.status.name}<td>{description}<td>{sources_of(entry)}</tr>
    """
}

const columns: List<Text> = [
  "first_reference", "last_reference", "pages", "parent_reference", "set", "status", "file",
  "reason", "name", "sources", "sha256",
]

fn cells_for(entry: Entry) -> List<Text> {
  [
    entry.first_reference,
    entry.last_reference,
    "{entry.pages}",
    entry.parent_reference else "",
    "{entry.set}",
    entry.status.name,
    entry.file,
    entry.reason else "",
    entry.name else "",
    sources_of(entry),
    entry.sha256 else "",
  ]
}

pub fn send_sheet(edit out: http.Stream, request: Request, number: Int, admit: Admit) {
  with_heading(edit out, request, number, admit, (stream, _) => {
    stream.send_with(
      uncached(http.user_file_download(sheets.content_type, "index.csv", [])),
      to => {
        var sheet = csv.Writer.for_people(',')
        sheet.write_row(columns)
        to.add("\u{feff}{sheet.take_text()}")  // Without this mark, Excel garbles accented letters.
        each_entry(request, number, admit, entry => {
          sheet.write_row(cells_for(entry))
          to.add(sheet.take_text())
        })
      },
    )
  })
}

fn sources_of(entry: Entry) -> Text { entry.sources?.join("; ") else "" }
