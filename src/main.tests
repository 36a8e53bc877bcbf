// These tests run the real main on a simulated network and clock, so a wait takes no time and a
// race can be repeated.
import tasks
import server/scenarios { checkpoint, close, send_sigterm, wait, write_bytes }

// A to B is the narrow link, and its only detour is through C. D is two links from A and from B,
// and E is three.
const backbone = "A B 1\nA C 2\nC B 2\nC D 1\nD E 1\n"

fn with_relay(scenario: fn()) {
  scenarios.run(
    main,
    settings: ["--listen", "127.0.0.1:8090", "--backbone", "backbone.txt"],
    files: [("backbone.txt", backbone)],
    scenario,
  )
}

// Sends text on the named connection, which stays open, and returns what arrives soon after.
fn send(connection: Str, text: Str) -> Text {
  write_bytes(connection, text, 200ms).bytes().utf8_lossy()
}

// Attaches a caller on a connection of the same name.
fn attach(name: Str, city: Str) {
  expect send(name, "attach {name} {city}\n") == "attached {name} {city}\n"
}

test "a caller attaches once, to a city of the backbone, under a free name" with scenarios {
  with_relay(() => {
    expect send("ann", "cities\n") == "cities A B C D E\n"
    expect send("ann", "attach ann Z\n") == "error no_such_city\n"
    attach("ann", "A")
    expect send("ann", "attach amy A\n") == "error already_attached\n"
    expect send("other", "attach ann B\n") == "error name_taken\n"

    close("ann")
    wait(1s)
    expect send("other", "attach ann B\n") == "attached ann B\n"
  })
}

test "of callers who want one name at once, one gets it" with scenarios {
  with_relay(() => {
    replies = simulate(only: [], () => tasks.map_index(3, i => send("c{i}", "attach ann A\n")))
    expect replies.sorted() == ["attached ann A\n", "error name_taken\n", "error name_taken\n"]
  })
}

test "quit, a bad line and a long line each close the connection" with scenarios {
  (line, answer) = each(
    ("quit", "bye\n"),
    ("dial bob", "error bad_command\n"),
    ("attach a,b A", "error bad_command\n"),
    ("x".repeat(4097), "error line_too_long\n"),
  )

  with_relay(() => {
    attach("ann", "A")
    reply = write_bytes("ann", "{line}\ncities\n", 1s)
    expect reply.bytes().utf8_lossy() == answer
    expect reply.is_closed()
    attach("ann", "B")
  })
}

test "a shutdown doesn't wait for an idle caller" with scenarios {
  with_relay(() => {
    attach("ann", "A")
    since = checkpoint()
    send_sigterm()
    expect since.exit_codes() == [0]
    expect checkpoint().at - since.at < 1000
  })
}
