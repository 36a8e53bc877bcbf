// What callers say to each other, while both keep up.
import tasks
import server/scenarios { close, wait, write_bytes }
import ./helpers {
  attach, busy_counts, dial_cities, expect_shown, numbered, one_link, receive, send, with_relay,
}
import ./phones { ann_and_bob }

test "text reaches the partner alone, and only during the session" with scenarios {
  with_relay(() => {
    expect dial_cities("A", "B", 1) == "connected B1 1 direct\n"
    expect dial_cities("A", "B", 2) == "connected B2 2 via C\n"
    expect send("A1", "say  grüß\tdich \nsay\n") == ""
    expect send("B2", "say hello\n") == ""
    expect receive("B1") == "said  grüß\tdich \nsaid \n"
    expect receive("A2") == "said hello\n"

    expect send("A1", "say a\rended A1\n") == "error bad_text\n"
    expect write_bytes("A1", concat(["say ", [0xff], "\n"]), 1s).bytes() == "error bad_text\n"
    expect send("A1", "say bye\nhangup\nsay late\ncall B1\nsay early\n")
      == "ended B1\nerror not_connected\ncalling B1\nerror not_connected\n"
    expect receive("B1") == "said bye\nended A1\nring A1\n"
    expect receive("A2") == "" and receive("B2") == ""
  })
}

test "a line of 4096 bytes arrives whole, and none of a longer one does" with scenarios {
  with_relay(() => {
    expect dial_cities("A", "B", 1) == "connected B1 1 direct\n"
    text = "x".repeat(4092)
    expect send("A1", "say {text[..2000]}") == "" and receive("B1") == ""
    expect send("A1", "{text[2000..]}\n") == ""
    expect receive("B1") == "said {text}\n"
    expect send("A1", "say {text}x\n") == "error line_too_long\n"
    expect receive("B1") == "ended A1\n"
  })
}

test "a caller that takes over a name hears nothing that was meant for the last" with scenarios {
  with_relay(() => {
    expect dial_cities("A", "B", 1) == "connected B1 1 direct\n"
    expect send("A1", "say secret\n") == ""
    close("B1")
    expect receive("A1") == "ended B1\n"
    attach("B1", "B")
    expect send("A1", "say secret\n") == "error not_connected\n"
    expect send("B1", "call A1\n") == "calling A1\n"
    expect send("A1", "say secret\n") == "ring B1\nerror not_connected\n"
    expect receive("B1") == ""
  })
}

test "pairs that all talk and leave at once hear only each other, and free every circuit"
    with scenarios {
  with_relay(() => {
    for pair in 0..3 { expect dial_cities("A", "B", pair).starts_with("connected ") }
    names = List.filled_by(6, i => (if i < 3 { "A{i}" } else { "B{i - 3}" }))
    heard = simulate(only: [], () => tasks.map_index(6, i => {
      name = names[i]
      text = send(name, "say {name} 1\nsay {name} 2\n") + send(name, "say {name} 3\n")
      wait(5s)
      rest = receive(name)
      if i % 2 == 0 { close(name) } else { _ = send(name, "hangup\n") }
      text + rest
    }))

    for i, text in heard {
      peer = names[(i + 3) % 6]
      expect text.trim_suffix("ended {peer}\n") == "said {peer} 1\nsaid {peer} 2\nsaid {peer} 3\n"
    }

    expect busy_counts() == "0 0 0 0 0"
  })
}

test "a line that a close cuts short isn't passed on" with scenarios {
  with_relay(one_link, () => {
    var (ann, bob) = ann_and_bob()
    ann.send("say last\nsay half")
    Net.close(ann.socket)
    expect bob.hear() == "said last" and bob.hear() == "ended ann"
    expect_shown("link A/B", "busy=0")
  })
}

test "a caller that closes while its partner answers loses none of its text" with scenarios {
  last_words = each("hangup\nquit\n", "")
  with_relay(() => {
    var (ann, bob) = ann_and_bob()
    ann.send(numbered(200, 60) + last_words)
    Net.close(ann.socket)
    for i in 0..200 {
      expect bob.hear() == "said {i.zero_pad(60)}"
      bob.send("say ok\n")
    }

    expect bob.hear() == "ended ann"
    expect_shown("link A/B", "busy=0")
  })
}
