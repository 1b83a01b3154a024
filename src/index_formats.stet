// A handover's index as a page and as a spreadsheet.
import csv
import markup
import ./index { Entry, Index }

// Its links are relative, so a saved copy works beside the downloaded files.
pub fn as_page(listed: Index) -> Html {
  title = "{listed.company}: handover {listed.number} to {listed.recipient}"
  issued_at = "{listed.issued_at}"
  var rows = List<Html>()
  for entry in listed.entries { rows.push(row_for(entry)) }

  """
    <!doctype html>
    <html lang="en">
    <meta charset="utf-8">
    <title>{title}</title>
    <style>
      body \{ font: 15px sans-serif; margin: 2em }
      table \{ border-collapse: collapse }
      th, td \{ border-bottom: 1px solid #ccc; padding: .4em .8em; text-align: left }
      .withheld, .recalled \{ background: #f3f0e8 }
    </style>
    <h1>{title}</h1>
    <p>Issued {issued_at}. <a href="index.csv">This index as a spreadsheet</a></p>
    <table>
    <tr><th>First page<th>Last page<th>Pages<th>Attached to<th>Set<th>Status<th>Name or reason<th>Sources</tr>
    {rows}
    </table>
    </html>
    """
}

fn row_for(entry: Entry) -> Html {
  """
    <tr class="{entry.status.name}"><td><a href="./{entry.file}">{entry.first_reference}</a>
    <td>{entry.last_reference}<td>{entry.pages}<td>{entry.parent_reference else ""}<td>{entry.set}
    <td>{entry.status.name}<td>{entry.name else entry.reason else ""}<td>{sources_of(entry)}</tr>
    """
}

pub fn as_sheet(listed: Index) -> csv.Writer {
  var sheet = csv.Writer.for_people(',')
  sheet.write_row([
    "first_reference", "last_reference", "pages", "parent_reference", "set", "status", "file",
    "reason", "name", "sources", "sha256",
  ])
  for entry in listed.entries {
    sheet.write_row([
      entry.first_reference,
      entry.last_reference,
      "{entry.pages}",
      entry.parent_reference else "",
      "{entry.set}",
      entry.status.name,
      entry.file,
      entry.reason else "",
      entry.name else "",
      sources_of(entry),
      entry.sha256 else "",
    ])
  }

  sheet
}

fn sources_of(entry: Entry) -> Text { entry.sources?.join("; ") else "" }
