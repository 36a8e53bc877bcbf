// Who waits when a caller is behind with its output, and when that caller is dropped.
import net
import tasks
import server/scenarios { checkpoint, wait, write_bytes, write_bytes_until }
import ./helpers { dial_cities, expect_shown, numbered, with_relay }
import ./phones { Phone, ann_and_bob }

type Percent = Int where 0 <= it <= 100
type Answers = Int where 0 <= it <= 4

type Leaving = hangs_up | quits | talks_nonsense | stops_sending

fn Phone.leave(self, leaving: Leaving) {
  match leaving {
    :hangs_up => @send("hangup\n")
    :quits => @send("quit\n")
    :talks_nonsense => @send("nonsense\n")
    :stops_sending => Net.shutdown(@socket)
  }
}

test "a slow reader holds its partner back, and loses nothing" with scenarios {
  with_relay(() => {
    expect dial_cities("A", "B", 1) == "connected B1 1 direct\n"
    expected = numbered(200, 1000, "said") + "ended A1\n"
    (ending, heard) = tasks.all(
      () => write_bytes("A1", numbered(200, 1000) + "hangup\n", 30s).bytes().utf8_lossy(),
      () => {
        wait(10s)
        expect dial_cities("A", "B", 2) == "connected B2 2 via C\n"  // The link is still held.
        write_bytes_until("B1", "", 500ms, reply => reply.bytes().size >= expected.size).bytes()
      },
    )

    expect heard.utf8_lossy() == expected
    expect ending == "ended B1\n"
  })
}

// Ann reads while she talks. Bob reads a line only once he has written his answers to the last.
fn converse(lines: Size, digits: Size, answers: Size, answer_digits: Size) {
  (ann, bob) = ann_and_bob()
  socket = ann.socket.id()
  var phones = [take ann, take bob]
  _ = tasks.all(
    () => tasks.each(edit phones, (position, phone) => {
      if position == 0 { return phone.hear_numbered(lines * answers, answer_digits) }
      for i in 0..lines {
        expect phone.hear() == "said {i.zero_pad(digits)}"
        for j in 0..answers {
          phone.send("say {(i * answers + j).zero_pad(answer_digits)}\n")
        }
      }
    }),
    () => { expect Net.write(socket, numbered(lines, digits)) is :sent },
  )

  expect_shown("link A/B", "busy=1")
}

test "a caller that says more than it hears isn't cut off" with scenarios {
  with_relay(() => converse(lines: 500, digits: 1000, answers: 2, answer_digits: 1000))
}

// Each way, the text runs up to several times what the network and an outbox hold.
test "while both callers keep reading, all of their text passes, however much each says" (
  lines: Percent,
  length: Percent,
  answers: Answers,
  answer_length: Percent,
) with scenarios {
  with_relay(() => converse(lines, 4092 - 40 * length, answers, 4092 - 40 * answer_length))
}

test "a caller that asks without reading is held back, and then gets every reply" with scenarios {
  (line, reply) = each(("cities\n", "cities A B C D E"), ("say \r.\n", "error bad_text"))
  with_relay(() => {
    var (ann, bob) = ann_and_bob()
    socket = ann.socket.id()
    _ = tasks.all(
      () => {
        wait(10s)
        expect Net.peek(bob.socket) is :quiet
        for _ in 0..12_000 { expect ann.hear() == reply }
        expect bob.hear() == "said done"
      },
      () => {
        expect Net.write(socket, line.repeat(12_000) + "say done\n") is :sent
      },
    )
  })
}

// Reads this many bytes after each pause, until it's canceled or cut off.
fn read_slowly(socket: net.Conn, bytes: Size, pause: Duration) {
  var input = List<u8>()
  while tasks.sleep(pause) is :woke and Net.read(socket, edit input, bytes) is :ok(_) {
    input.clear()
  }
}

test "a slow reader's text and hangup don't wait for the text that floods it" with scenarios {
  with_relay(() => {
    var (ann, bob) = ann_and_bob()
    (anns, bobs) = (ann.socket.id(), bob.socket.id())
    _ = tasks.race(
      () => {
        wait(1s)
        since = checkpoint()
        _ = tasks.all(
          () => {
            for _ in 0..5000 { expect ann.hear() == "said hi" }
            expect ann.hear() == "ended bob"
          },
          () => {
            expect Net.write(bobs, "say hi\n".repeat(5000) + "hangup\n") is :sent
          },
        )

        expect checkpoint().at - since.at < 1000
        expect_shown("link A/B", "busy=0")
      },
      () => while Net.write(anns, numbered(10, 1000)) is :sent {},
      () => read_slowly(bobs, 10_000, 100ms),
    )
  })
}

type Aside = none_at_all | cities | report | bad_text | call

// Ann says up to 400 KB, and bob reads none of it for now. An aside earns him a reply too.
test "what a caller says, and its leaving, never wait for what it has yet to read" (
  unread: Percent,
  lines: Percent,
  aside: Aside,
  leaving: Leaving,
) with scenarios {
  first_words = match aside {
    :none_at_all => ""
    :cities => "cities\n"
    :report => "report\n"
    :bad_text => "say \r.\n"
    :call => "call ann\n"
  }

  with_relay(() => {
    var (ann, bob) = ann_and_bob()
    socket = ann.socket.id()
    tasks.cancel_when(
      () => {
        wait(1s)
        since = checkpoint()
        bob.send(first_words.repeat(3) + numbered(lines, 60))
        bob.leave(leaving)
        ann.hear_numbered(lines, 60)
        expect ann.hear() == "ended bob"
        expect checkpoint().at - since.at < 1000
      },
      () => {
        _ = Net.write(socket, numbered(unread, 4000))
        _ = tasks.sleep(forever)
      },
    )
  })
}

test "a caller that leaves while it's behind gets whole lines, its replies and the last word"
    with scenarios {
  (last_words, farewell) = each(
    ("quit\n", "bye\n"),
    ("nonsense\n", "error bad_command\n"),
    ("x".repeat(5000), "error line_too_long\n"),
    ("", ""),
  )

  with_relay(() => {
    var (ann, bob) = ann_and_bob()
    ann.send(numbered(100, 1000))
    wait(1s)
    bob.send("cities\n{last_words}")
    if last_words == "" { Net.shutdown(bob.socket) }
    expect ann.hear() == "ended bob"

    wait(30s)
    var heard = List<u8>()
    while bob.socket.next() is some(bytes) { heard.extend(bytes) }
    lines = heard.utf8_lossy().count("said ")
    expect lines > 80  // That's what the network and an outbox hold.
    expect heard == numbered(lines, 1000, "said") + "cities A B C D E\n{farewell}"
  })
}

// Ann leaves while bob still has her text to read, so his later answers
// are rejected. He reads a line only once he has written his answers to the last.
fn answer_after_the_end(lines: Size, answers: Size, leaving: Leaving, bobs_leaving: Leaving) {
  var (ann, bob) = ann_and_bob()
  ann.send(numbered(lines, 60))
  ann.leave(leaving)
  wait(1s)
  for i in 0..lines {
    expect bob.hear() == "said {i.zero_pad(60)}"
    bob.send(numbered(answers, 60))
  }

  bob.leave(bobs_leaving)
  expect bob.hear() == "ended ann"
  for _ in 0..lines * answers { expect bob.hear() == "error not_connected" }
  match bobs_leaving {
    :hangs_up => expect bob.hear() == "error no_call"
    :quits => expect bob.hear() == "bye"
    :talks_nonsense => expect bob.hear() == "error bad_command"
    :stops_sending => expect bob.hear() fails :closed
  }
}

test "a caller that is still answering when its partner hangs up hears the rest" with scenarios {
  with_relay(() => answer_after_the_end(lines: 500, answers: 50, :hangs_up, :quits))
}

// The errors run up to more than the network and an outbox hold.
test "however a session ends, answers that come too late cost no text, and each gets its error" (
  lines: Percent,
  answers: Percent,
  leaving: Leaving,
  bobs_leaving: Leaving,
) with scenarios {
  with_relay(() => answer_after_the_end(2 * lines, answers, leaving, bobs_leaving))
}

test "a caller that stops reading is dropped, and its partner goes on" with scenarios {
  with_relay(() => {
    expect dial_cities("A", "B", 1) == "connected B1 1 direct\n"
    expect write_bytes("A1", numbered(120, 1000), 3m).bytes().starts_with("ended B1\n")
    expect dial_cities("A", "B", 2) == "connected B2 2 direct\n"
  })
}

test "a caller is dropped once it has accepted none of its output for a minute" with scenarios {
  is_talking = each(false, true)
  with_relay(() => {
    var (ann, bob) = ann_and_bob()
    (anns, bobs) = (ann.socket.id(), bob.socket.id())
    since = checkpoint()
    _ = tasks.race(
      () => {
        var line = ann.hear()
        while is_talking and line == "said hi" { line = ann.hear() }
        expect line == "ended bob" and 60_000 <= checkpoint().at - since.at < 62_000
        expect since.was_logged("a caller was dropped")
        expect_shown("link A/B", "busy=0")
      },
      () => {
        _ = tasks.idle_write_timeout(10m, () => Net.write(anns, numbered(10_000, 1000)))
        _ = tasks.sleep(forever)
      },
      () => while tasks.sleep(7s) is :woke {
        if is_talking { _ = Net.write(bobs, "say hi\n") }
      },
    )
  })
}

test "a caller that accepts some of its output in each minute isn't dropped" with scenarios {
  (lines_at_once, pause) = each((1, 1s), (10, 59s))
  with_relay(() => {
    var (ann, bob) = ann_and_bob()
    socket = ann.socket.id()
    _ = tasks.all(
      () => for i in 0..560 {
        if i % lines_at_once == 0 { wait(pause) }
        expect bob.hear() == "said {i.zero_pad(1000)}"
      },
      () => {
        expect tasks.idle_write_timeout(1h, () => Net.write(socket, numbered(560, 1000))) is :sent
      },
    )

    expect_shown("link A/B", "busy=1")
  })
}
