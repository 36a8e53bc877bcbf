// Changing a link's target, and adding a link.
import tasks
import server/scenarios { close, send_sigterm, start }
import ./helpers {
  attach, become_operator, dial_at, dial_cities, expect_last_words, expect_shown,
  expect_text_passes, full_report, hang_up, line_of_three, receive, resize, ring, send, triangle,
  wait_until, with_relay,
}

test "a resize that can't be done gives its first error, and changes nothing" with scenarios {
  with_relay(triangle, () => {
    before = full_report()
    become_operator("ann")
    attach("bob", "A")
    for connection in ["stranger", "bob"] {
      expect send(connection, "resize A Q 2\nresize A B 2\n") == "error not_operator\n".repeat(2)
    }

    expect send("ann", "resize A Q 2\nresize Q A 2\nresize Q Q 2\nresize A A 2\n")
      == "error no_such_city\n".repeat(3) + "error same_city\n"

    arguments = each("A B 10001", "A B -1", "A B 1.5", "A B", "A B 1 1", "A, B 1")
    for connection in ["ann", "stranger"] {
      expect_last_words(connection, "resize {arguments}\n", "error bad_command\n")
    }

    expect full_report() == before
    expect_shown("link A/B", "circuits=4 target=4")
  })
}

test "a link shrinks to its target as its sessions end" with scenarios {
  with_relay(triangle, () => {
    expect dial_at(1s, "A", "B", [1, 2, 3]).all(told => told.ends_with(" direct\n"))
    expect resize("B A 1") == "resized A/B circuits=3 target=1\n"
    expect dial_cities("A", "B", 4) == "connected B4 4 via C\n"

    hang_up("A1", "B1")
    expect_shown("link A/B", "circuits=2 busy=2")
    expect dial_cities("A", "B", 5) == "blocked B5\n"

    close("A2")
    expect receive("B2") == "ended A2\n"
    expect_shown("link A/B", "circuits=1 busy=1")
    expect_text_passes("A3", "B3")

    hang_up("A3", "B3")
    expect_shown("link A/B", "circuits=1 busy=0")
    expect dial_cities("A", "B", 6) == "connected B6 5 direct\n"
  })
}

test "a link that carries detours can be drained and brought back" with scenarios {
  with_relay(line_of_three, () => {
    expect dial_at(1s, "A", "C", [1, 2]).all(told => told.ends_with(" via B\n"))
    expect resize("A B 0") == "resized A/B circuits=2 target=0\n"
    hang_up("A1", "C1")
    expect_shown("link A/B", "circuits=1 busy=1")
    expect_shown("link B/C", "circuits=2 busy=1")
    expect dial_cities("A", "C", 3) == "blocked C3\n"

    expect resize("A B 3") == "resized A/B circuits=3 target=3\n"
    expect dial_cities("A", "C", 4) == "connected C4 3 via B\n"
  })
}

test "a link's reserve follows its target, at once and at each update" with scenarios {
  with_relay(triangle, () => {
    expect dial_at(1s, "A", "B", [1, 2, 3]).all(told => told.ends_with(" direct\n"))
    wait_until(21s)
    expect_shown("link A/B", "reserve=1 load=2.85")

    wait_until(22s)
    for (target, fields) in [
      (8, "circuits=8 reserve=0"),
      (0, "circuits=3 reserve=0"),
      (2, "circuits=3 reserve=2 load=2.85"),
    ] {
      _ = resize("A B {target}")
      expect_shown("link A/B", fields)
    }

    wait_until(31s)
    expect_shown("link A/B", "circuits=3 busy=3 reserve=2 load=2.90 target=2")
  })
}

test "a link that shrinks gives up its oldest pending refusals" with scenarios {
  with_relay(triangle, () => {
    expect dial_at(1s, "A", "B", [1, 2, 3]).all(told => told.ends_with(" direct\n"))
    expect dial_cities("B", "C", 4) == "connected C4 4 direct\n"
    wait_until(21s)
    _ = tasks.map([1, 2, 3], pair => hang_up("A{pair}", "B{pair}"))

    wait_until(22s)
    _ = resize("A B 2")
    expect dial_at(22.7s, "B", "C", [5, 6]).all(told => told.starts_with("refused "))
    wait_until(23s)
    reasons = "path=B/A/C redial=false free=2,4 reserve=2,0 price=0.51,0.00"
    for id in [1, 2] {
      expect_shown("refusal {id}", "{reasons} protected=pending,pending")
    }

    _ = resize("A B 1")
    expect_shown("refusal 1", "{reasons} protected=none,pending")
    expect_shown("refusal 2", "{reasons} protected=pending,pending")

    wait_until(24s)
    expect dial_cities("A", "B", 7) == "connected B7 5 direct\n"
    expect_shown("refusal 2", "protected=5,pending")
    expect_shown("total", "protected=1")
  })
}

test "an added link is listed last, and measured from when it was added" with scenarios {
  with_relay(line_of_three, () => {
    expect dial_at(1s, "A", "C", [1]) == ["connected C1 1 via B\n"]
    wait_until(105s)
    expect resize("C A 0") == "resized C/A circuits=0 target=0\n"
    expect full_report().lines()[2].starts_with("link C/A ")
    expect_shown("link C/A", "load=0.00")
    expect dial_at(106s, "A", "C", [2]) == ["connected C2 2 via B\n"]
    expect dial_at(107s, "A", "C", [3]) == ["blocked C3\n"]

    wait_until(121s)
    expect_shown(
      "link C/A",
      "reserve=0 arrivals_per_s=0.133 mean_length_s=14.000 load=1.87 recent_load=1.87",
    )
    expect resize("A C 1") == "resized C/A circuits=1 target=1\n"
    expect_shown("link C/A", "reserve=1")
    expect dial_cities("A", "C", 4) == "connected C4 3 direct\n"
    expect_shown("link A/B", "busy=2")
  })
}

test "an added link carries detours at once, and a restart goes back to the file" with scenarios {
  with_relay("A B 1\nC D 1\n", () => {
    before = full_report()
    expect dial_cities("A", "C", 1) == "blocked C1\n"
    expect resize("B C 1") == "resized B/C circuits=1 target=1\n"
    expect dial_cities("A", "C", 2) == "connected C2 1 via B\n"
    expect resize("C D 7") == "resized C/D circuits=7 target=7\n"

    send_sigterm()
    start([])
    expect full_report() == before
    expect scenarios.read_file("backbone.txt") == "A B 1\nC D 1\n"
  })
}

test "a 5,000th link can be added, and after that links can only be resized" with scenarios {
  with_relay(List.filled_by(4999, i => "hub c{i} 1\n").join(""), () => {
    expect resize("c0 c1 1") == "resized c0/c1 circuits=1 target=1\n"
    expect resize("c0 c2 1") == "error too_many_links\n"
    expect resize("c0 c0 1") == "error same_city\n"
    expect resize("c0 hub 2") == "resized hub/c0 circuits=2 target=2\n"
  })
}

test "operators and pairs that act at once add a link once, and never overfill it" with scenarios {
  with_relay("A B 1\nC D 1\n", () => {
    for i in 0..4 {
      attach("A{i}", "A")
      attach("D{i}", "D")
      ring("A{i}", "D{i}")
    }

    for i in 4..6 { become_operator("operator{i}") }
    heard = simulate(only: [], () => tasks.map_index(6, i => match i {
      4 => send("operator4", "resize A D 1\n")
      5 => send("operator5", "resize D A 2\n")
      else => send("D{i}", "call A{i}\n")
    }))

    name = heard[4].words().list()[1]
    expect heard[5] == "resized {name} circuits=2 target=2\n"
    direct = heard.count(text => text.ends_with(" direct\n"))
    expect direct <= 2 and heard.count(text => text.starts_with("blocked ")) == 4 - direct
    expect full_report().count("link ") == 3
    expect_shown("link {name}", "busy={direct}")
  })
}
