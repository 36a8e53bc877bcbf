// Ringing, the route that a pair gets, and the end of a session.
import tasks
import server/scenarios { close }
import ./helpers { attach, dial, dial_cities, receive, send, with_relay }

test "a ring can be withdrawn or declined, and keeps others from ringing" with scenarios {
  with_relay(() => {
    expect send("ann", "call bob\nhangup\n") == "error not_attached\nerror not_attached\n"
    for name in ["ann", "bob", "cy"] { attach(name, "A") }
    expect send("ann", "call zed\ncall ann\nhangup\n")
      == "error no_such_caller\nerror busy\nerror no_call\n"

    expect send("ann", "call bob\ncall cy\n") == "calling bob\nerror already_in_call\n"
    expect send("cy", "call ann\ncall bob\n") == "error busy\nerror busy\n"
    expect send("ann", "hangup\ncall bob\n") == "ended bob\ncalling bob\n"
    expect receive("bob") == "ring ann\nended ann\nring ann\n"

    expect send("bob", "call zed\n") == "error no_such_caller\n"
    expect receive("ann") == ""
    expect send("bob", "call cy\n") == "ended ann\ncalling cy\n"
    expect receive("ann") == "ended bob\n"
    expect send("cy", "hangup\n") == "ring bob\nended bob\n"
    expect receive("bob") == "ended cy\n"
  })
}

test "pairs go direct, then through another city, and are then blocked" with scenarios {
  with_relay(() => {
    expect dial_cities("A", "B", 1) == "connected B1 1 direct\n"
    expect dial_cities("A", "B", 2) == "connected B2 2 via C\n"
    expect dial_cities("B", "A", 3) == "connected A3 3 via C\n"
    expect dial_cities("A", "B", 4) == "blocked B4\n"
    expect dial_cities("A", "C", 5) == "blocked C5\n"
    expect dial("A4", "A5") == "connected A5 4 local\n"
  })
}

test "cities without a link are reached through one other city, but not two" with scenarios {
  with_relay(() => {
    expect dial_cities("A", "E", 1) == "blocked E1\n"
    expect dial_cities("A", "D", 2) == "connected D2 1 via C\n"
  })
}

test "pairs that ask at once get no more circuits than there are" with scenarios {
  with_relay(() => {
    for pair in 0..5 {
      attach("A{pair}", "A")
      attach("B{pair}", "B")
    }

    // Both callers of each pair ask at once too, so either may be the one that rings.
    heard = simulate(only: [], () => tasks.map_index(10, i => {
      (own, other) = if i < 5 { ("A", "B") } else { ("B", "A") }
      send("{own}{i % 5}", "call {other}{i % 5}\n") + receive("{own}{i % 5}")
    }))

    expect heard.count(text => text.ends_with(" direct\n")) == 2
    expect heard.count(text => text.ends_with(" via C\n")) == 4
    expect heard.count(text => text.contains("blocked")) == 4
  })
}

test "a session frees its circuits however it ends" with scenarios {
  (leaver, stayer) = each(("A1", "D1"), ("D1", "A1"))
  last_words = each("hangup\n", "quit\n", "nonsense\n", "x".repeat(5000), "")
  with_relay(() => {
    expect dial_cities("A", "D", 1) == "connected D1 1 via C\n"
    expect dial_cities("B", "D", 2) == "blocked D2\n"
    if last_words == "" { close(leaver) } else { _ = send(leaver, last_words) }
    expect receive(stayer) == "ended {leaver}\n"
    expect dial("B2", "D2") == "connected D2 2 via C\n"
  })
}
