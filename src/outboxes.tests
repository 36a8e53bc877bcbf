test "ringing can't grow the outbox of a caller that isn't reading" {
  var state = exchange_on("A B 1")
  var tx = Tx.for_test()
  state.attach("pest", "A")
  state.attach("bob", "B")
  while state.callers.at("bob").outbox.text.size < 16 << 10 {
    state.call(edit tx, "pest", "bob")
    state.hang_up(edit tx, "pest")
  }

  expect state.call(edit tx, "pest", "bob") fails :busy
  _ = state.take_output(edit tx, "bob")
  state.call(edit tx, "pest", "bob")
  expect state.take_output(edit tx, "bob") == "ring pest\n"
}

test "errors that have no room come after the text, and before any reply or close" {
  var state = exchange_on("A B 1"), tx = Tx.for_test()
  state.attach("bob", "B")
  expect not state.owe_error("bob")

  replies = "x\n".repeat(16 << 10)
  state.reply(edit tx, "bob", replies)
  for _ in 0..2000 { expect state.owe_error("bob") }
  expect state.take_output(edit tx, "bob") == replies
  expect state.must_wait("bob", :answer) and state.must_wait("bob", :close)
  expect not state.must_wait("bob", :read_line)

  errors = state.take_output(edit tx, "bob")
  expect not state.must_wait("bob", :answer) and not state.must_wait("bob", :close)
  expect errors + state.take_output(edit tx, "bob") == "error not_connected\n".repeat(2000)
}
