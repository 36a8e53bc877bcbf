// The names of callers and cities. They appear as words in lines that other clients read, so they
// have no spaces or control characters.

const max_size = 32

pub type Name = Text
  where 1 <= it.size <= max_size,
    it.bytes.all(byte => byte is 'a'..='z' | 'A'..='Z' | '0'..='9' | '_' | '-')

expect Name.of("New_York-2") is not none
expect Name.of(each("", "a b", "a\r", "Zürich", "x".repeat(33))) is none
