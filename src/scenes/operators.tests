// Becoming an operator.
import server/scenarios { checkpoint, close, send_sigterm, wait, write_bytes }
import ./helpers {
  attach, become_operator, dial, dial_cities, diamond, expect_last_words, expect_shown,
  expect_text_passes, one_link, receive, send, the_key, wait_until, with_relay,
}

test "the key makes a connection an operator, before or after it attaches" with scenarios {
  with_relay(() => {
    become_operator("ann")
    attach("ann", "A")
    attach("bob", "B")
    become_operator("bob")
    expect dial("ann", "bob") == "connected bob 1 direct\n"
  })
}

test "a connection that takes over an operator's name isn't an operator" with scenarios {
  with_relay(() => {
    attach("ann", "A")
    become_operator("ann")
    expect send("ann", "resize A B 10000\n") == "resized A/B circuits=10000 target=10000\n"
    close("ann")
    wait(1s)
    attach("ann", "A")
    expect send("ann", "resize A B 0\n") == "error not_operator\n"
  })
}

test "an operator may be silent for ever, and doesn't hold up a shutdown" with scenarios {
  is_attached = each(false, true)
  with_relay(() => {
    become_operator("ann")
    if is_attached { attach("ann", "A") }
    wait(24h)
    expect send("ann", "resize A B 2\n") == "resized A/B circuits=2 target=2\n"

    since = checkpoint()
    send_sigterm()
    expect since.exit_codes() == [0]
    expect checkpoint().at - since.at < 1000
  })
}

test "an operator can reroute long after a silent stranger has been dropped" with scenarios {
  with_relay(diamond, () => {
    wait_until(1s)
    expect receive("stranger") == ""
    become_operator("ann")
    wait_until(300s)
    expect write_bytes("stranger", "", 200ms).is_closed()
    expect send("ann", "reroute A B\n") == "rerouted A/B moved=0 circuits=4 target=4\n"
  })
}

test "a wrong key closes the connection, and no key is shown or logged" with scenarios {
  (line, answer) = each(
    ("operator night-shift-012345678", "error wrong_key\n"),
    ("operator {the_key}0", "error wrong_key\n"),
    ("operator ?", "error wrong_key\n"),
    ("operator", "error bad_command\n"),
    ("operator {the_key} {the_key}", "error bad_command\n"),
  )

  with_relay(() => {
    expect_last_words("guesser", "{line}\noperator {the_key}\n", answer)

    become_operator("operator")
    expect not send("operator", "report\n").contains("night-shift")
    send_sigterm()
    expect scenarios.Checkpoint {}.places_reached("night-shift").is_empty()
    expect not scenarios.Checkpoint {}.output().contains("night-shift")
  })
}

test "a wrong key ends an operator's connection too, and its session" with scenarios {
  with_relay(one_link, () => {
    attach("ann", "A")
    attach("bob", "B")
    expect dial("ann", "bob") == "connected bob 1 direct\n"
    become_operator("ann")
    expect_last_words("ann", "operator wrong\n", "error wrong_key\n")
    expect receive("bob") == "ended ann\n"
    expect_shown("link A/B", "busy=0")
  })
}

test "without the option, every key is wrong" with scenarios {
  with_relay(has_key: false, () => {
    expect_last_words("operator", "operator {the_key}\n", "error wrong_key\n")

    // Callers need no key.
    expect dial_cities("A", "B", 1) == "connected B1 1 direct\n"
    expect_text_passes("A1", "B1")
    expect_shown("link A/B", "busy=1")
  })
}
