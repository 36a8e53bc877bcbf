test "ringing can't grow the outbox of a caller that isn't reading" {
  var state = Exchange { backbone: backbone.new(topology.parse("A B 1"), Clock.monotonic()) }
  var tx = Tx.for_test()
  state.attach("pest", "A")
  state.attach("bob", "B")
  while state.callers.at("bob").outbox.size < 16 << 10 {
    state.call(edit tx, "pest", "bob")
    state.hang_up(edit tx, "pest")
  }

  expect state.call(edit tx, "pest", "bob") fails :busy
  _ = state.take_output(edit tx, "bob")
  state.call(edit tx, "pest", "bob")
  expect state.take_output(edit tx, "bob") == "ring pest\n"
}
