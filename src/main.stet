// A service that turns a failed company's files into numbered disclosure sets, and hands them over
// to outside recipients. NOTES.md lists the rules that must always hold, and README.md says what
// checks each of them.

import cores
import settings
import system
import server/attachments
import server/auth
import server/config
import server/http
import server/members
import server/page
import server/private_rows
import server/saved_state
import ./access
import ./accounts
import ./documents
import ./downloads
import ./handovers
import ./join_code
import ./matters
import ./query_fields
import ./recipients
import ./redactions
import ./review
import ./sets
import ./state { database }

// A document or a redacted copy can only be read through access.stet, or by the rules on the data.
claim never uses private_rows.read_as except [
  access.viewer_for,
  access.writer_for,
  access.inbox_for,
  state.State.rules,
]

// A file or an index goes out only as fast as its caller reads, so they may lose access meanwhile.
// It's never sent without a check that can cut it off.
claim before attachments.send(_, _, _, _, _, _) inside http.Stream.abort_unless { true }
claim before http.Stream.send_with(_, _, _) inside http.Stream.abort_unless { true }
claim before page.send_with(_, _, _, _, _) inside http.Stream.abort_unless { true }

// The files in all the matters that one member leads.
const quota = attachments.Options { max_bytes_per_owner: 200 << 30, max_files_per_owner: 1_000_000 }

fn add_routes(edit router: http.Router<Text>) {
  accounts.add_routes(edit router)
  matters.add_routes(edit router)
  documents.add_routes(edit router)
  review.add_routes(edit router)
  redactions.add_routes(edit router)
  sets.add_routes(edit router)
  recipients.add_routes(edit router)
  handovers.add_routes(edit router)
  downloads.add_routes(edit router)
  router.health("/healthz", () => true)
}

fn sign_in(request: http.SignInRequest) -> auth.SignIn<Text> {
  members.identify_caller(request, database.members())
}

// HOSTS lists the names that the server answers to, and DATA is the folder for its data.
fn main() {
  system.private_file_modes()  // so that this machine's other users can't read what it saves
  host = settings.host("HOST") else "127.0.0.1"
  port = settings.port("PORT") else 8080
  joining = join_code.read_setting()
  http_config = http.Config { max_body: 65_536 }

  // Check the settings first, since opening the data may upgrade it, and that can't be undone.
  http_config.validate(host)
  with settings.Given = settings.give(joining),
      saved_state.Store = database.open(saved_state.Options { files: quota }) {
    cores.each(config.core_count(port), _ => {
      http.serve(
        host,
        port,
        http_config,
        sign_in,
        http.coded_errors,
        add_routes,
        store: database.upkeep(),
        order: query_fields.RefuseUnknown {},
      )
    })
  }
}
