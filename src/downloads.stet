// The routes that a recipient reaches by their link.
part secrecy

import error
import json { Json }
import server/attachments
import server/http { Anyone, Request, Response }
import server/verbs { Verbs }
import ./access { Disclosure }
import ./handovers { HandoverView }
import ./index { Entry }
import ./index_formats { uncached }
import ./state { database, document_in, Handover, Manifest, State, usable_redaction }
import ./transfers

pub fn add_routes(edit router: http.Router<Text>) {
  router.read("GET /inbox/:token", show_inbox)
  router.with(index_formats.options, group => {
    group.stream("GET /inbox/:token/:number", index_as_json)
    group.stream("GET /inbox/:token/:number/index.html", index_as_page)
    group.stream("GET /inbox/:token/:number/index.csv", index_as_sheet)
  })

  router.stream("GET /inbox/:token/:number/:file", download)
}

data InboxView is Json { company: Text, recipient: Text, handovers: List<HandoverView> }

fn show_inbox(_: Anyone, request: Request, token: Str) -> Response {
  view = database.read(request, state => {
    inbox = access.inbox_for(state, token)
    InboxView {
      company: state.matter(inbox.matter).company,
      recipient: inbox.name,
      handovers: handovers.all_in(state, inbox),
    }
  })

  uncached(http.json_of(200, view))
}

fn index_as_json(_: Anyone, edit out: http.Stream, request: Request, token: Str, number: Int) {
  index_formats.send_json(edit out, request, number, state => access.inbox_for(state, token))
}

fn index_as_page(_: Anyone, edit out: http.Stream, request: Request, token: Str, number: Int) {
  index_formats.send_page(edit out, request, number, state => access.inbox_for(state, token))
}

fn index_as_sheet(_: Anyone, edit out: http.Stream, request: Request, token: Str, number: Int) {
  index_formats.send_sheet(edit out, request, number, state => access.inbox_for(state, token))
}

// Sends an item's file, redacted copy or placeholder, by the name that the index gives it now.
fn download(
  _: Anyone,
  edit out: http.Stream,
  request: Request,
  token: Str,
  number: Int,
  file: Str,
) {
  claim before attachments.send(_, _, sent, _, _, _) {
    any find_item(_, used_token, used_number, _) returned found {
      used_token == token and used_number == number and match found.0.contents {
        :file(released) => identical(released.file, sent)
        :redacted(redaction, _) => identical(redaction.file, sent)
        :withheld(_) | :recalled(_) => false
      }
    }
  }

  (item, entry) = database.read(request, state => find_item(state, token, number, file))
  offered = item.contents.offered_file() else {
    text = index.placeholder(entry).into_bytes()
    return out.send(uncached(http.user_file_download("text/plain; charset=utf-8", file, text)))
  }

  // A slow download is cut off if the link is revoked, or the item is recalled, in the meantime.
  // The name isn't compared again, since a redacted copy can be renamed without being recalled.
  transfers.while_allowed(
    edit out,
    state => {
      (current, _) = item_named_in(state, token, number, file)
      _ = error.found(current.contents.offered_file())
    },
    stream => {
      attachments.send(
        request,
        database.upload_folder(),
        offered,
        "application/octet-stream",
        file,
        edit stream,
      )
    },
  )
}

fn find_item(state: State, token: Str, number: Int, file: Str) -> (Disclosure, Entry) {
  // The item is from that handover of the recipient whose link this is.
  claim if succeeds {
    any key: (Text, Text) {
      access.has_link(state, key.0, key.1, token)
        and state.manifests.row((key.0, key.1, number)) is some(manifest)
        and any line in manifest.lines { access.is_disclosure_of(state, key.0, line, result.0) }
    }
  }

  (item, entry) = item_named_in(state, token, number, file)
  if entry.file != file { fail error.not_found() }
  (item, entry)
}

// Finds the item by the page in `file`, whatever the rest of that name is.
fn item_named_in(state: State, token: Str, number: Int, file: Str) -> (Disclosure, Entry) {
  inbox = access.inbox_for(state, token)
  first_page = error.found(index.page_in(file))
  line =
    error.found(error.found(state.manifests.read(inbox.key(number), it => it.line_at(first_page))))
  item = inbox.disclose(state, line)
  entry = index.entry_for(item)
  (item, entry)
}
