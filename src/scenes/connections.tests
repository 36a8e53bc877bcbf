// Attaching, the lines that a connection may send, and how long it may be silent.
import tasks
import server/scenarios { close, wait, write_bytes }
import ./helpers {
  attach, become_operator, dial, dial_cities, expect_last_words, expect_text_passes, one_link,
  receive, send, the_key, with_relay,
}

test "a caller attaches once, to a city of the backbone, under a free name" with scenarios {
  with_relay(() => {
    expect send("ann", "cities\n") == "cities A B C D E\n"
    expect send("ann", "attach ann Z\n") == "error no_such_city\n"
    attach("ann", "A")
    expect send("ann", "attach amy A\n") == "error already_attached\n"
    expect send("other", "attach ann B\n") == "error name_taken\n"

    close("ann")
    wait(1s)
    expect send("other", "attach ann B\n") == "attached ann B\n"
  })
}

test "of callers who want one name at once, one gets it" with scenarios {
  with_relay(() => {
    replies = simulate(only: [], () => tasks.map_index(3, i => send("c{i}", "attach ann A\n")))
    expect replies.sorted() == ["attached ann A\n", "error name_taken\n", "error name_taken\n"]
  })
}

test "cities, names and commands are case-sensitive" with scenarios {
  with_relay(one_link, () => {
    attach("ann", "A")
    expect send("other", "attach Ann b\nattach Ann B\ncall ANN\ncall ann\n")
      == "error no_such_city\nattached Ann B\nerror no_such_caller\ncalling ann\n"
    expect receive("ann") == "ring Ann\n"
    expect_last_words("other", "CITIES\n", "error bad_command\n")
    expect receive("ann") == "ended Ann\n"
  })
}

test "a line may end in CR LF, and only that one CR is dropped" with scenarios {
  with_relay(one_link, () => {
    attach("bob", "B")
    expect send("ann", "attach ann A\r\ncall bob\r\n") == "attached ann A\ncalling bob\n"
    expect send("bob", "call ann\n") == "ring ann\nconnected ann 1 direct\n"
    expect receive("ann") == "connected bob 1 direct\n"
    expect send("ann", "say hi\r\n") == "" and receive("bob") == "said hi\n"
    expect send("ann", "say hi\r\r\n") == "error bad_text\n"
    expect send("ann", "hangup\r\n") == "ended bob\n" and receive("bob") == "ended ann\n"
  })
}

test "a number may have leading zeros but no sign, and a vertical tab isn't blank" with scenarios {
  with_relay(one_link, () => {
    become_operator("ann")
    expect send("ann", "resize A B 007\n") == "resized A/B circuits=7 target=7\n"
    expect send("ann", "refusals 0\n") == "end\n"
    expect_last_words("ann", "resize A B +1\n", "error bad_command\n")
    expect_last_words("bob", "refusals -1\n", "error bad_command\n")
    expect_last_words("cy", "\u{b}\n", "error bad_command\n")
  })
}

test "quit, a bad line and a long line each close the connection" with scenarios {
  (line, answer) = each(
    ("quit", "bye\n"),
    ("dial bob", "error bad_command\n"),
    ("attach a,b A", "error bad_command\n"),
    ("x".repeat(4097), "error line_too_long\n"),
  )

  with_relay(() => {
    attach("ann", "A")
    expect_last_words("ann", "{line}\ncities\n", answer)
    attach("ann", "B")
  })
}

test "a stray Enter is ignored, and any other unknown line isn't" with scenarios {
  with_relay(() => {
    attach("ann", "A")
    attach("bob", "B")
    expect dial("ann", "bob") == "connected bob 1 direct\n"
    expect send("ann", "\n \t\n\r\nsay hi\n") == "" and receive("bob") == "said hi\n"
    expect send("ann", "say\n") == "" and receive("bob") == "said \n"

    expect send("stranger", "\ncities\n") == "cities A B C D E\n"
    expect_last_words("stranger", "hello\n", "error bad_command\n")
  })
}

type Space = Int where 0 <= it < 4

test "a line of any white space changes nothing, on any connection" (spaces: List<Space>)
    with scenarios {
  blank =
    concat(spaces.first_items(4096).map(at => " \t\r\u{c}".bytes[at..at + 1])).utf8_lossy() + "\n"
  with_relay(() => {
    for (connection, line, reply) in [
      ("ann", "cities", "cities A B C D E\n"),
      ("ann", "operator {the_key}", "operator ok\n"),
      ("ann", "attach ann A", "attached ann A\n"),
      ("bob", "attach bob B", "attached bob B\n"),
      ("ann", "call bob", "calling bob\n"),
      ("bob", "call ann", "ring ann\nconnected ann 1 direct\n"),
      ("bob", "say hi", ""),
      ("ann", "hangup", "connected bob 1 direct\nsaid hi\nended bob\n"),
    ] {
      expect send(connection, "{blank}{line}\n{blank}") == reply
    }
  })
}

test "a silent connection is dropped after a minute, unless it has attached" with scenarios {
  with_relay(() => {
    expect dial_cities("A", "B", 1) == "connected B1 1 direct\n"
    expect send("stranger", "cities\n") == "cities A B C D E\n"
    expect not write_bytes("stranger", "", 55s).is_closed()
    expect write_bytes("stranger", "", 10s).is_closed()

    wait(24h)
    expect_text_passes("A1", "B1")
  })
}

test "a blank line ends a silence" with scenarios {
  with_relay(() => {
    for _ in 0..3 {
      reply = write_bytes("stranger", "\n", 50s)
      expect reply.bytes().is_empty() and not reply.is_closed()
    }

    expect write_bytes("stranger", "", 15s).is_closed()
  })
}
