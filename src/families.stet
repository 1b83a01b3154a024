// When two families are duplicates. A family is a letter together with its attachments, and a
// file's bytes are known by their SHA-256 hash.
import json { Json }
import sha256

// What a family is compared by. Names, sources and the order of the uploads play no part.
pub data Fingerprint { letter: Text, attachments: List<Text> }
Fingerprint is Json

pub fn fingerprint(letter: Str, attachments: [Text]) -> Fingerprint {
  Fingerprint { letter, attachments: attachments.sorted() }
}

// The families match exactly when the letters do, and each has every attachment as often as the
// other.
pub proof fn only_whole_families_match(a: Text, with_a: [Text], b: Text, with_b: [Text]) {
  claim (fingerprint(a, with_a) == fingerprint(b, with_b))
    == (a == b and is_permutation(with_a, with_b))
}

// A table's key has to be short, and a family may have many attachments.
pub fn Fingerprint.key(self) -> [u8; 32] { sha256.sha256(json.encode(self)) }
