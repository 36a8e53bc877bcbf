fn at(time: Duration) -> MonotonicTime { Clock.monotonic() + time }

// Three pairs ask for A to C in ten seconds, and two are carried. One circuit then comes free, and
// is reserved. A to B is full, so its next pair would have to go through C.
fn crowded_triangle() -> Backbone {
  var network = backbone.new(topology.parse("A B 1\nA C 2\nC B 3"), at(0s))
  _ = network.connect("A", "C", at(0s))
  _ = network.connect("A", "C", at(2s))
  _ = network.connect("A", "B", at(4s))
  expect network.connect("A", "C", at(5s)) == :blocked
  network.update_reserves(at(10s), 5m)
  network.release(1, at(10s))
  network
}

test "the summary gives the measurements behind each reserve" {
  expect summary(crowded_triangle(), at(10s)) == """
    link A/B circuits=1 busy=1 reserve=0 arrivals_per_s=0.100 mean_length_s=6.000 load=0.60 recent_load=0.60 target=1
    link A/C circuits=2 busy=1 reserve=1 arrivals_per_s=0.300 mean_length_s=9.000 load=2.70 recent_load=2.70 target=2
    link C/B circuits=3 busy=0 reserve=0 arrivals_per_s=0.000 mean_length_s=8.000 load=0.00 recent_load=0.00 target=3
    total direct=3 detoured=0 local=0 blocked=1 refused=0 protected=0
    end

    """
}

test "a refusal shows why it was made, and then whom it protected" {
  var network = crowded_triangle()
  expect network.connect("B", "A", at(11s)) == :refused(1)
  reasons = "path=B/C/A redial=false free=3,1 reserve=0,1 price=0.00,0.68"
  expect page(network, 1, at(11s)) == "refusal 1 age_s=0 {reasons} protected=pending,pending\nend\n"

  // Sessions between A and B have lasted six seconds, so this one would still be going.
  expect network.connect("C", "A", at(16s)) == :carried(4, :direct(1))
  expect page(network, 1, at(16s)) == "refusal 1 age_s=5 {reasons} protected=pending,4\nend\n"
  expect summary(network, at(17s))
    .ends_with("refused=1 protected=1\nrefusal 1 age_s=6 {reasons} protected=none,4\nend\n")
}

test "pages list every refusal once, and the summary has the last twenty" {
  count = each(0, 1, 20, 21, 100, 101, 250)
  var network = crowded_triangle()
  for _ in 0..count { _ = network.connect("A", "B", at(11s)) }

  var listed = List<Int>(), from: Int? = 0
  while from is some(first) {
    text = page(network, first, at(12s))
    listed.append(refusal_numbers(text))
    from = text.lines().last()?.strip_prefix("more ")?.to_int()
  }

  expect listed == List.filled_by(count, i => i + 1)
  expect refusal_numbers(summary(network, at(12s))) == listed.last_items(20)
  expect page(network, Int.max_value(), at(12s)) == "end\n"
}

fn refusal_numbers(text: Str) -> List<Int> {
  text.lines().filter_map(line => line.strip_prefix("refusal ")?.words().first()?.to_int())
}

test "a redial is listed, but a run of tries is credited only once" {
  var network = crowded_triangle()
  expect network.connect("A", "B", at(11s)) == :refused(1)

  // The first try's marks have expired by now, so there would be room for another's.
  expect network.connect("A", "B", at(18s), :redial(1)) == :refused(2)
  expect page(network, 2, at(18s)).contains(" redial=true ")
  expect page(network, 2, at(18s)).ends_with(" protected=none,none\nend\n")
}

test "once the oldest refusals are dropped, the pages list the latest 100,000" {
  set_time_limit(120s)
  var network = crowded_triangle()
  for _ in 0..100_050 { _ = network.connect("A", "B", at(11s)) }

  first_page = page(network, 1, at(12s))
  expect refusal_numbers(first_page) == List.filled_by(100, i => i + 51)
  expect first_page.ends_with("\nmore 151\n")
  expect refusal_numbers(page(network, 100_049, at(12s))) == [100_049, 100_050]
  expect summary(network, at(12s)).contains(" refused=100050 ")
}
