fn at(time: Duration) -> MonotonicTime { Clock.monotonic() + time }

// Three pairs ask for A to C in ten seconds, and two are carried. One circuit then comes free, and
// is reserved. A to B is full, so its next pair would have to go through C.
fn crowded_triangle() -> Backbone {
  var network = backbone.new(topology.parse("A B 1\nA C 2\nC B 3"), at(0s))
  _ = network.connect("A", "C", at(0s))
  _ = network.connect("A", "C", at(2s))
  _ = network.connect("A", "B", at(4s))
  expect network.connect("A", "C", at(5s)) == :blocked
  network.update_reserves(at(10s))
  network.release(1, at(10s))
  network
}

test "the summary gives the measurements behind each reserve" {
  expect summary(crowded_triangle()) == """
    link A/B circuits=1 busy=1 reserve=0 arrivals_per_s=0.100 mean_length_s=6.000 load=0.60
    link A/C circuits=2 busy=1 reserve=1 arrivals_per_s=0.300 mean_length_s=9.000 load=2.70
    link C/B circuits=3 busy=0 reserve=0 arrivals_per_s=0.000 mean_length_s=8.000 load=0.00
    total direct=3 detoured=0 local=0 blocked=1 refused=0 protected=0
    end

    """
}
