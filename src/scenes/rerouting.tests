// Moving sessions off a link.
import tasks
import server/scenarios { close, wait, write_bytes, write_bytes_until }
import ./helpers {
  attach, become_operator, busy_counts, crowd_a_to_c, dial, dial_at, dial_cities, diamond,
  expect_last_words, expect_shown, full_report, hang_up, numbered, one_link, receive, reroute,
  resize, ring, send, triangle, wait_until, with_relay,
}

fn with_full_diamond(scene: fn()) {
  with_relay(diamond, () => {
    for pair in 1..=4 {
      expect dial_cities("A", "B", pair) == "connected B{pair} {pair} direct\n"
    }

    scene()
    wait_until(9.9s)  // There has been no update.
  })
}

test "a reroute moves the sessions that it can, and their callers notice nothing" with scenarios {
  with_full_diamond(() => {
    expect reroute("A B") == "rerouted A/B moved=0 circuits=4 target=4\n"
    _ = resize("A B 0")
    expect reroute("B A") == "rerouted A/B moved=3 circuits=1 target=0\n"
    expect busy_counts() == "1 2 2 1 1"
    expect_shown("total", "direct=4 detoured=0 blocked=0 refused=0")

    _ = tasks.map([1, 2, 3, 4], pair => {
      expect send("A{pair}", "say ping {pair}\n") == ""
      expect send("B{pair}", "say pong {pair}\n") == "said ping {pair}\n"
      expect receive("A{pair}") == "said pong {pair}\n"
    })

    hang_up("A3", "B3")
    expect busy_counts() == "1 2 2 0 0"
    expect reroute("A B") == "rerouted A/B moved=1 circuits=0 target=0\n"
  })
}

test "a reroute stops at the target, and takes no session number" with scenarios {
  with_full_diamond(() => {
    _ = resize("A B 3")
    expect reroute("A B") == "rerouted A/B moved=1 circuits=3 target=3\n"
    expect busy_counts() == "3 1 1 0 0"
    hang_up("A1", "B1")
    expect busy_counts() == "3 0 0 0 0"
    expect dial_cities("A", "B", 5) == "connected B5 5 via C\n"
  })
}

test "a detour moves to another, then to an added link, and frees that when it ends"
    with scenarios {
  with_relay("A B 1\nB C 1\nA D 1\nC D 1\n", () => {
    expect dial_cities("A", "C", 1) == "connected C1 1 via B\n"
    _ = resize("B C 0")
    expect reroute("B C") == "rerouted B/C moved=1 circuits=0 target=0\n"
    expect busy_counts() == "0 0 1 1"

    _ = resize("A C 1")
    _ = resize("A D 0")
    expect reroute("A D") == "rerouted A/D moved=1 circuits=0 target=0\n"
    expect busy_counts() == "0 0 0 0 1"

    close("A1")
    expect receive("C1") == "ended A1\n"
    expect busy_counts() == "0 0 0 0 0"
  })
}

test "a session that can't be moved stays, and the next is tried" with scenarios {
  with_relay("A B 2\nB C 1\nA D 1\nC D 1\n", () => {
    expect dial_cities("A", "B", 1) == "connected B1 1 direct\n"
    expect dial_cities("A", "C", 2) == "connected C2 2 via B\n"
    _ = resize("A B 0")
    expect reroute("A B") == "rerouted A/B moved=1 circuits=1 target=0\n"
    expect busy_counts() == "1 0 1 1"
  })
}

test "a local session needs no link, and a reroute leaves it alone" with scenarios {
  with_relay(one_link, () => {
    _ = resize("A B 0")
    for name in ["ann", "bob"] { attach(name, "A") }
    expect dial("ann", "bob") == "connected bob 1 local\n"
    expect reroute("A B") == "rerouted A/B moved=0 circuits=0 target=0\n"
    expect send("ann", "say hi\n") == "" and receive("bob") == "said hi\n"
    hang_up("ann", "bob")
    expect_shown("total", "direct=0 detoured=0 local=1 blocked=0 refused=0 protected=0")
  })
}

test "a reroute that can't be done gives its first error, and changes nothing" with scenarios {
  with_relay(diamond, () => {
    expect dial_cities("A", "B", 1) == "connected B1 1 direct\n"
    _ = resize("A B 0")
    before = full_report()
    become_operator("ann")
    for connection in ["stranger", "A1"] {
      expect send(connection, "reroute A Q\nreroute A B\n") == "error not_operator\n".repeat(2)
    }

    expect send("ann", "reroute A Q\nreroute Q A\nreroute Q Q\nreroute A A\nreroute C D\n")
      == "error no_such_city\n".repeat(3) + "error same_city\nerror no_such_link\n"

    arguments = each("A B 1", "A", "A, B")
    for connection in ["ann", "stranger"] {
      expect_last_words(connection, "reroute {arguments}\n", "error bad_command\n")
    }

    expect full_report() == before and before.count("link ") == 5
  })
}

test "a move credits no refusal, and changes no total or measurement" with scenarios {
  with_relay(triangle, () => {
    told = dial_at(1s, "A", "B", [1, 2, 3, 4, 5])
    expect told.count(line => line.ends_with(" direct\n")) == 4
    expect told.any(line => line.ends_with(" 5 via C\n"))
    first = 1 + (told.find_where(line => line.ends_with(" 1 direct\n")) else panic("it's direct"))
    wait_until(21s)
    hang_up("A{first}", "B{first}")
    expect dial_at(22.3s, "B", "C", [6]) == ["refused C6 1\n"]
    expect_shown("refusal 1", "path=B/A/C protected=pending,pending")

    wait_until(23s)
    _ = resize("B C 0")
    expect reroute("B C") == "rerouted B/C moved=1 circuits=0 target=0\n"
    expect busy_counts() == "4 0 0"
    expect_shown("refusal 1", "protected=none,pending")
    expect_shown("total", "direct=4 detoured=1 refused=1 protected=0")

    wait_until(31s)
    expect_shown("link A/B", "arrivals_per_s=0.167 load=4.53")
  })
}

test "a session stays on a drained link while its only detour is reserved" with scenarios {
  with_relay(() => {
    crowd_a_to_c()
    _ = resize("A B 0")
    expect_shown("link A/C", "circuits=2 busy=1 reserve=2")
    expect reroute("A B") == "rerouted A/B moved=0 circuits=1 target=0\n"
    expect_shown("total", "refused=0")

    _ = resize("A C 8")
    expect reroute("A B") == "rerouted A/B moved=1 circuits=0 target=0\n"
  })
}

test "a session that is moved while its reader is behind loses nothing" with scenarios {
  with_relay(() => {
    expect dial_cities("A", "B", 1) == "connected B1 1 direct\n"
    expected = numbered(200, 1000, "said") + "ended A1\n"
    (ending, heard) = tasks.all(
      () => write_bytes("A1", numbered(200, 1000) + "hangup\n", 30s).bytes().utf8_lossy(),
      () => {
        wait(5s)
        _ = resize("A B 0")
        expect reroute("A B") == "rerouted A/B moved=1 circuits=0 target=0\n"
        write_bytes_until("B1", "", 500ms, reply => reply.bytes().size >= expected.size).bytes()
      },
    )

    expect heard.utf8_lossy() == expected and ending == "ended B1\n"
    expect busy_counts() == "0 0 0 0 0"
  })
}

test "reroutes, calls, text and hangups at once lose no circuit and overfill no link"
    with scenarios {
  with_relay("A B 3\nA C 3\nB C 3\n", () => {
    for pair in 1..=3 { expect dial_cities("A", "B", pair).ends_with(" direct\n") }
    attach("A4", "A")
    attach("C4", "C")
    ring("A4", "C4")
    _ = resize("A B 0")
    for name in ["ann", "bob"] { become_operator(name) }

    lines: List<(Text, Text)> = [
      ("ann", "reroute A B\n"),
      ("bob", "reroute B A\n"),
      ("A1", "hangup\n"),
      ("A2", "say one\nsay two\n"),
      ("C4", "call A4\n"),
    ]
    heard = simulate(only: [], () => tasks.map(lines, ((name, line)) => send(name, line)))

    // The new pair is blocked only if all three sessions were moved before the first one ended.
    moved = heard[..2].sum(reply => {
      reply.words().list()[2].trim_prefix("moved=").to_int() else panic("no count in {reply}")
    })

    is_new_carried = heard[4] == "connected A4 4 direct\n"
    expect is_new_carried or (heard[4] == "blocked A4\n" and moved == 3)
    expect receive("B1") == "ended A1\n" and receive("B2") == "said one\nsaid two\n"
    expect receive("A3") == "" and receive("B3") == ""

    // Session 3 is left behind only if the new pair and the other two had filled A to C.
    last = reroute("A B")
    expect last == "rerouted A/B moved=0 circuits=0 target=0\n"
      or (last == "rerouted A/B moved=1 circuits=0 target=0\n" and is_new_carried and moved == 2)
    expect 2 <= moved <= 3
    expect busy_counts() == "0 {2 + Int(is_new_carried)} 2"
  })
}
