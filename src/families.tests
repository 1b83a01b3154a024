fn key_of(letter: Str, attachments: [Text]) -> [u8; 32] { fingerprint(letter, attachments).key() }

test "the order of attachments doesn't matter" {
  expect key_of("letter", ["a", "b"]) == key_of("letter", ["b", "a"])
}

test "a family differs if any file is missing, added, repeated or in another place" {
  family = key_of("letter", ["a", "b"])
  expect family != key_of("letter", [])
  expect family != key_of("letter", ["a"])
  expect family != key_of("letter", ["a", "b", "b"])
  expect family != key_of("letter", ["a", "c"])
  expect family != key_of("letter", ["ab"])
  expect family != key_of("other", ["a", "b"])
  expect family != key_of("a", ["letter", "b"])
}
