test "a key has 16 to 64 letters, digits, _ or -, and may have white space around it" {
  key = each("aZ09_-".pad_end(16, 'x'), "k".repeat(64))
  space = each("", "\n", " \t\r\n".repeat(100))
  expect admit(parse_key("{space}{key}{space}"), key) is not none
}

expect parse_key(each("", "\n", "k".repeat(15), "k".repeat(65))) fails BadKeyFile {}
expect parse_key("night{each(" ", "\n", ".", "ü")}shift-0123456789") fails BadKeyFile {}

test "only the whole key admits an operator" {
  key = "night-shift-0123456789"
  given = each("", key[..21], key[1..], "{key}0", key.upper_ascii())
  expect admit(parse_key(key), given) is none
  expect admit(none, each("", key)) is none
}
