// Who may change the links while the relay runs.
import sha256

const min_key_size = 16
const max_key_size = 64

// The text is private, so no other module can show it or log it.
pub type Key { text: List<u8> }

pub type BadKeyFile {}

// This says nothing of what the file holds, which may be most of a key.
pub BadKeyFile is Shown {
  fn text(self) -> LogLine {
    "the operator's key has to be 16 to 64 letters, digits, _ or -"
  }
}

pub spec fn Key.is_exactly(self, text: [u8]) -> Bool { @text == text }

pub fn parse_key(contents: [u8]) -> Key fails BadKeyFile {
  claim if succeeds { result.is_exactly(contents.trim()) }

  text = contents.trim()
  is_key = min_key_size <= text.size <= max_key_size
    and text.all(byte => byte is 'a'..='z' | 'A'..='Z' | '0'..='9' | '_' | '-')
  if not is_key { fail BadKeyFile {} }
  Key { text }
}

// Shows that a connection gave the key. A check can't be kept in the shared state, so it can't
// reach any other connection.
pub check Operator {}

// `key` is none if the relay was started without one.
pub fn admit(key: Key?, given: Str) -> Operator? {
  claim (result is not none) == (key is some(known) and known.is_exactly(given))

  if key is some(known) and sha256.constant_time_eq(known.text, given) { Operator {} } else { none }
}
