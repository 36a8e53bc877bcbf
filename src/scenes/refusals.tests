// Redials, and what the report says that each refusal protected.
import server/scenarios { close, wait }
import ./helpers {
  attach, crowd_a_to_c, dial, dial_at, dial_cities, expect_shown, full_report, hang_up,
  line_of_three, reroute, resize, send, wait_until, with_relay,
}

const sample_backbone: Str = embed "../../backbone.txt"

test "README.md's first run refuses a detour, whenever it begins, and its link can be drained"
    with scenarios {
  pause = each(0s, 1s, 4s, 7s, 10m)
  with_relay(sample_backbone, () => {
    wait(pause)
    told = dial_at(pause + 1s, "Boston", "Chicago", [1, 2])
    expect told.all(line => line.ends_with(" direct\n"))
    detoured = dial_at(pause + 3s, "Boston", "Chicago", [3, 4, 5, 6])
    expect detoured.all(line => line.ends_with(" via Atlanta\n"))

    wait(20s)
    hang_up("Boston1", "Chicago1")
    expect dial_cities("Boston", "Denver", 7) == "refused Denver7 1\n"
    expect dial("Boston1", "Chicago1") == "connected Chicago1 7 direct\n"
    expect_shown("total", "direct=3 detoured=4 local=0 blocked=0 refused=1 protected=1")
    expect_shown("refusal 1", "path=Boston/Chicago/Denver free=1,24 protected=7,pending")

    expect resize("Boston Chicago 0") == "resized Boston/Chicago circuits=2 target=0\n"
    expect reroute("Boston Chicago") == "rerouted Boston/Chicago moved=0 circuits=2 target=0\n"
    for pair in [3, 4] { hang_up("Boston{pair}", "Chicago{pair}") }
    expect reroute("Boston Chicago") == "rerouted Boston/Chicago moved=2 circuits=0 target=0\n"
  })
}

test "the report shows each link's load and reserve, and what became of each pair" with scenarios {
  with_relay(() => {
    crowd_a_to_c()
    expect dial_cities("A", "B", 5) == "refused B5 1\n"
    expect dial("A4", "A5") == "connected A5 4 local\n"
    expect dial_cities("B", "D", 6) == "connected D6 5 via C\n"
    report = full_report()
    lines = report.lines()
    expect lines.size == 8
    expect lines[1].starts_with("link A/C circuits=2 busy=1 reserve=2 arrivals_per_s=0.150 ")
    expect lines[5] == "total direct=3 detoured=1 local=1 blocked=1 refused=1 protected=0"
    expect lines[6].starts_with("refusal 1 ") and lines[6].ends_with(" protected=pending,pending")
    expect lines[7] == "end"

    expect dial("A1", "C1") == "connected C1 6 direct\n"
    expect send("engineer", "refusals\n").ends_with(" protected=6,pending\nend\n")
    expect send("engineer", "refusals 2\n") == "end\n"
  })
}

test "a pair that was blocked and is then refused is credited with whom that protected"
    with scenarios {
  with_relay(() => {
    crowd_a_to_c()
    expect dial("A1", "C1") == "connected C1 4 direct\n"
    expect dial_cities("A", "B", 5) == "blocked B5\n"
    hang_up("A1", "C1")
    expect dial("A5", "B5") == "refused B5 1\n"
    expect dial("A1", "C1") == "connected C1 5 direct\n"
    expect send("engineer", "refusals\n").ends_with(" protected=5,pending\nend\n")
  })
}

test "a refusal protects nobody once its pair is carried over that detour after all"
    with scenarios {
  with_relay(() => {
    expect dial_cities("A", "C", 1) == "connected C1 1 direct\n"
    expect dial_cities("A", "C", 2) == "connected C2 2 direct\n"
    expect dial_cities("A", "B", 3) == "connected B3 3 direct\n"
    wait(20s)  // A to C now keeps one of its two circuits.
    hang_up("A1", "C1")
    expect dial_cities("A", "B", 4) == "refused B4 1\n"
    hang_up("A2", "C2")
    expect dial("A4", "B4") == "connected B4 4 via C\n"

    // This one would have fitted just as well if the first try had been granted.
    expect dial("A1", "C1") == "connected C1 5 direct\n"
    expect send("engineer", "refusals\n").ends_with(" protected=none,none\nend\n")
  })
}

test "until an added link's first update, a refusal lasts the backbone's mean length"
    with scenarios {
  with_relay(line_of_three, () => {
    expect dial_at(1s, "A", "B", [1, 2]).all(told => told.ends_with(" direct\n"))
    wait_until(21s)
    hang_up("A1", "B1")

    wait_until(22s)
    expect resize("A C 0") == "resized A/C circuits=0 target=0\n"
    expect dial_at(22.9s, "A", "C", [3]) == ["refused C3 1\n"]
    expect_shown("refusal 1", "protected=pending,pending")
    expect_shown("link A/C", "mean_length_s=0.000")

    wait_until(41s)
    expect_shown("refusal 1", "protected=pending,pending")
    wait_until(42s)
    expect_shown("refusal 1", "protected=none,none")
  })
}

test "a pair that redials counts as one arrival, until it pauses or is carried" with scenarios {
  with_relay(() => {
    expect dial_cities("D", "E", 1) == "connected E1 1 direct\n"
    expect dial_cities("D", "E", 2) == "blocked E2\n"
    for _ in 0..5 {
      expect dial("D2", "E2") == "blocked E2\n" and dial("E2", "D2") == "blocked D2\n"
    }

    wait(10s)
    expect dial("D2", "E2") == "blocked E2\n"  // This is the third arrival.

    hang_up("D1", "E1")
    expect dial("D2", "E2") == "connected E2 2 direct\n"
    hang_up("D2", "E2")
    expect dial("D2", "E2") == "connected E2 3 direct\n"  // This is the fourth, within 20 seconds.
    wait(5s)
    expect_shown("link D/E", "circuits=1 busy=1 reserve=1 arrivals_per_s=0.200")
  })
}

test "a redial is to the same peer, within ten seconds" with scenarios {
  with_relay(() => {
    crowd_a_to_c()
    expect dial_cities("A", "B", 5) == "refused B5 1\n"
    wait(9s)
    expect dial("A5", "B5") == "refused B5 2\n"
    attach("B6", "B")
    expect dial("A5", "B6") == "refused B6 3\n"
    wait(10s)
    expect dial("A5", "B6") == "refused B6 4\n"
    lines = send("engineer", "refusals\n").lines()
    expect lines[..4].map(line => line.contains(" redial=true ")) == [false, true, false, false]
  })
}

test "a pair is still redialing after it tries others, or reconnects" with scenarios {
  between_tries = each("tries another", "reconnects")
  with_relay(() => {
    expect dial_cities("D", "E", 1) == "connected E1 1 direct\n"
    expect dial_cities("D", "E", 2) == "blocked E2\n"
    attach("A3", "A")
    for _ in 0..5 {
      if between_tries == "tries another" {
        expect dial("E2", "A3") == "blocked A3\n"
      } else {
        close("E2")
        wait(100ms)
        attach("E2", "E")
      }

      expect dial("E2", "D2") == "blocked D2\n"
    }

    wait(10s)
    expect_shown("link D/E", "circuits=1 busy=1 reserve=1 arrivals_per_s=0.200")
  })
}

test "a name that has moved to another city makes a new pair" with scenarios {
  with_relay(() => {
    expect dial_cities("A", "E", 1) == "blocked E1\n"
    close("E1")
    wait(100ms)
    attach("E1", "B")
    expect dial("A1", "E1") == "connected E1 1 direct\n"
    wait(10s)
    expect_shown("link A/B", "circuits=1 busy=1 reserve=0 arrivals_per_s=0.100")
  })
}
