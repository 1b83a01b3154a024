// Proves what a recipient's download doesn't depend on, whether it's found or refused. Each
// function makes the same request of two stores, `a` and `b`. Nothing calls this code.
part of downloads

type Outcome = found(Disclosure, Entry) | refused(error.Error)

fn outcome_of(state: State, token: Str, number: Int, file: Str) -> Outcome {
  (item, entry) = find_item(state, token, number, file) catch refusal { return :refused(refusal) }
  :found(item, entry)
}

// Unless it was handed over as a file, asking for an item reveals no document's name, source, size
// or bytes. If it was handed over redacted, that reveals only which redaction is usable now.
pub fn placeholders_hide_documents(
  a: State,
  b: State,
  token: Str,
  number: Int,
  file: Str,
) -> ProofOnly<Bool> fails nothing {
  claim result

  first = outcome_of(a, token, number, file)
  second = outcome_of(b, token, number, file)
  spec only_documents_differ =
    identical(b, State { ..a, documents: b.documents, redactions: b.redactions })
  spec places_agree = every matter: Text {
    every id: Text {
      document_in(a.documents, matter, id)?.place == document_in(b.documents, matter, id)?.place
    }
  }

  spec reasons_agree = every matter: Text {
    every id: Text {
      document_in(a.documents, matter, id)?.latest_reason()
        == document_in(b.documents, matter, id)?.latest_reason()
    }
  }

  spec redactions_agree = every matter: Text {
    every id: Text {
      if document_in(a.documents, matter, id) is some(in_a)
          and document_in(b.documents, matter, id) is some(in_b) {
        identical(
          usable_redaction(a.documents, a.redactions, matter, in_a),
          usable_redaction(b.documents, b.redactions, matter, in_b),
        )
      }
    }
  }

  spec was_not_a_file = every key: (Text, Text) {
    if access.has_link(a, key.0, key.1, token)
        and a.manifests.row((key.0, key.1, number)) is some(manifest) {
      every line in manifest.lines {
        line.first_page != index.page_in(file)
          or (line.reason is not none and (line.redacted is none or redactions_agree))
      }
    }
  }

  proof_only(
    if only_documents_differ and places_agree and reasons_agree and was_not_a_file {
      identical(first, second)
    }
  )
}

// Asking for an item reveals nothing of any other handover, whoever it was to.
pub fn other_handovers_are_hidden(
  edit state: State,
  token: Str,
  number: Int,
  file: Str,
  key: (Text, Text, Int),
  handover: Handover,
  manifest: Manifest,
) -> ProofOnly<Bool> fails nothing {
  claim result

  spec is_theirs = access.has_link(state, key.0, key.1, token)
  first = outcome_of(state, token, number, file)
  state.handovers.put(key, handover)
  state.manifests.put(key, manifest)
  second = outcome_of(state, token, number, file)
  proof_only(is_theirs or identical(first, second))
}
