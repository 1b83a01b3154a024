// Each attempt that's made while the store refuses them all with this status.
fn attempts(refusal: error.Error, is_batch: Bool) -> List<Text> {
  var made = List<Text>(), attempt = Attempt {}
  loop {
    made.push(if attempt.is_one_row { "one row" } else { "{attempt.remembers.name}" })
    attempt = attempt.after(refusal, is_batch) else return made
  }
}

test "a write gives up its reply and then its key, and on a full server its batch before each" {
  (full, too_many_keys) = (error.new(507), error.new(429))
  expect attempts(full, false) == ["key_and_reply", "key", "nothing"]
  expect attempts(too_many_keys, each(false, true)) == ["key_and_reply", "key", "nothing"]
  expect attempts(full, true)
    == ["key_and_reply", "one row", "key", "one row", "nothing", "one row"]
}

test "no other refusal is tried again" {
  expect attempts(error.new(each(400, 403, 404, 409, 503)), each(false, true)) == ["key_and_reply"]
}
