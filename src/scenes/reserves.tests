// How traffic is measured, and the reserves that follow from it.
import tasks
import server/scenarios { wait }
import ./helpers {
  attach, crowd_a_to_c, dial, dial_at, dial_cities, expect_shown, expect_text_passes, full_report,
  hang_up, line_of_three, resize, send, triangle, wait_until, with_relay,
}
import ./phones { Phone }

test "a busy link refuses detours, and allows them again once it's quiet" with scenarios {
  with_relay(() => {
    crowd_a_to_c()
    expect dial_cities("A", "B", 5) == "refused B5 1\n"
    expect dial_cities("A", "D", 6) == "refused D6 2\n"
    expect dial("A1", "C1") == "connected C1 4 direct\n"

    hang_up("A1", "C1")
    wait(6m)
    expect dial("A5", "B5") == "connected B5 5 via C\n"
  })
}

test "a detour goes on while the reserves of its links rise and fall" with scenarios {
  with_relay(() => {
    expect dial_cities("A", "D", 1) == "connected D1 1 via C\n"
    expect dial_cities("A", "C", 2) == "connected C2 2 direct\n"
    for pair in 3..7 { expect dial_cities("C", "D", pair) == "blocked D{pair}\n" }
    for pause in [20s, 10m] {
      wait(pause)
      expect_text_passes("A1", "D1")
    }
  })
}

test "--window says how soon arrivals are measured, and how soon they're forgotten" with scenarios {
  with_relay(options: ["--window", "30s"], () => {
    expect dial_cities("D", "E", 1) == "connected E1 1 direct\n"
    forgotten = "D/E circuits=1 busy=1 reserve=0 arrivals_per_s=0.000 "
    for pause in [1s, 25s] {
      wait(pause)
      expect not full_report().contains(forgotten)
    }

    wait(5s)
    expect full_report().contains(forgotten)
  })
}

test "a burst after a quiet window raises a reserve, until it's three periods old" with scenarios {
  with_relay(triangle, () => {
    expect dial_at(301s, "A", "B", [1, 2, 3]).all(told => told.ends_with(" direct\n"))
    wait_until(331s)
    expect_shown("link A/B", "busy=3 reserve=1 load=0.29 recent_load=2.90")

    expect dial_at(332s, "B", "C", [4]) == ["connected C4 4 direct\n"]
    expect dial_cities("B", "C", 5) == "refused C5 1\n"
    expect send("engineer", "refusals\n")
      .contains(" path=B/A/C redial=false free=1,4 reserve=1,0 price=0.58,0.00 ")

    wait_until(341s)
    expect_shown("link A/B", "busy=3 reserve=0 load=0.39 recent_load=0.00")
    expect dial_cities("B", "C", 6) == "connected C6 5 via A\n"
  })
}

test "the recent load covers the periods that have closed, up to three" with scenarios {
  with_relay(triangle, () => {
    expect dial_at(1s, "A", "B", [1, 2, 3]).all(told => told.ends_with(" direct\n"))
    wait_until(5s)
    expect_shown("link A/B", "busy=3 reserve=0 load=0.00 recent_load=0.00")
    wait_until(21s)
    expect_shown("link A/B", "busy=3 reserve=1 load=2.85 recent_load=2.85")
    wait_until(101s)
    expect_shown("link A/B", "busy=3 reserve=1 load=2.97 recent_load=0.00")
  })
}

// A to B has one session of a second, and is much later filled by two detours.
fn with_link_full_of_detours(scene: fn()) {
  with_relay(line_of_three, () => {
    expect dial_at(101s, "A", "B", [1]) == ["connected B1 1 direct\n"]
    wait_until(102s)
    hang_up("A1", "B1")
    expect dial_at(301s, "A", "C", [2, 3]).all(told => told.ends_with(" via B\n"))
    scene()
  })
}

test "a link with no recent session borrows the backbone's recent mean length" with scenarios {
  with_link_full_of_detours(() => {
    expect dial_at(305s, "A", "B", [4, 5, 6]).all(told => told.starts_with("blocked "))
    wait_until(331s)
    expect_shown("link A/B", "busy=2 reserve=2 load=0.01 recent_load=2.90")
    for pair in [2, 3] { expect_text_passes("A{pair}", "C{pair}") }
  })
}

test "redials add nothing to the recent load" with scenarios {
  with_link_full_of_detours(() => {
    expect dial_at(305s, "A", "B", [4]) == ["blocked B4\n"]
    for time in [306s, 307s] {
      wait_until(time)
      expect dial("A4", "B4") == "blocked B4\n"
    }

    wait_until(331s)
    expect_shown("link A/B", "busy=2 reserve=0 load=0.01 recent_load=0.97")
  })
}

// X to Y is filled by 100 sessions that never end. At `time`, one pair is blocked on A to B, which
// is otherwise empty, and which is then given this many circuits.
fn with_one_blocked_pair(time: Duration, circuits: Int, scene: fn()) {
  with_relay("X Y 100\nA B 10\nB C 10\n", options: ["--window", "30s"], () => {
    // `dial_at` takes over half a second to ring.
    _callers = tasks.map_index(100, pair => {
      attach("Y{pair}", "Y")
      caller = Phone("X{pair}", "X")
      caller.send("call Y{pair}\n")
      wait_until(0.5s)
      expect send("Y{pair}", "call X{pair}\n").ends_with(" direct\n")
      caller
    })

    wait_until(time - 1s)
    _ = resize("A B 0")
    expect dial_at(time, "A", "B", [100]) == ["blocked B100\n"]
    _ = resize("A B {circuits}")
    scene()
  })
}

test "one blocked pair doesn't close an empty link to detours" with scenarios {
  with_one_blocked_pair(32.5s, circuits: 10, () => {
    wait_until(33.5s)
    expect_shown("link A/B", "busy=0 reserve=3 mean_length_s=30.000 load=1.00 recent_load=10.00")
    expect_shown("link X/Y", "mean_length_s=3000.000")
    expect dial_cities("A", "C", 101) == "connected C101 101 via B\n"

    wait_until(37.5s)
    expect_shown("link A/B", "reserve=0 load=1.00 recent_load=0.00")
  })
}

test "a borrowed mean length is limited by the window's length, even before one has passed"
    with scenarios {
  with_one_blocked_pair(10.5s, circuits: 10, () => {
    wait_until(11.5s)
    expect_shown("link A/B", "reserve=3 mean_length_s=10.500 load=0.95 recent_load=10.00")
  })
}

test "the window doesn't limit how long a refusal on a link that was just added lasts"
    with scenarios {
  with_one_blocked_pair(32.5s, circuits: 1, () => {
    wait_until(33.2s)
    _ = resize("A C 0")
    var ann = Phone("ann", "A"), cy = Phone("cy", "C")
    wait_until(33.5s)
    ann.send("call cy\n")
    expect cy.hear() == "ring ann"
    cy.send("call ann\n")
    expect cy.hear() == "refused ann 1"
    expect_shown(
      "refusal 1",
      "path=A/B/C free=1,10 reserve=1,0 price=0.91,0.00 protected=pending,pending",
    )

    wait_until(100s)
    expect_shown("refusal 1", "protected=pending,pending")
  })
}
