// Checks the built relay, for what a simulation can't show: real sockets, the largest sizes and
// how it starts and stops.
import exec
import io
import net
import settings
import tasks
import server/listener

fn port() -> net.Port { settings.port("PORT") else panic("PORT isn't set") }

const key = "night-shift-0123456789"

// `files` lowers the relay's limit on open files.
fn launch(backbone: Str, window: Str, files: Int? = none, key_file: Str = key) -> exec.Child {
  io.save("backbone.txt", backbone)
  io.save("key.txt", key_file)
  program = Env.get("PROGRAM") else panic("PROGRAM isn't set")
  limit = if files is some(count) { "ulimit -n {count}" } else { "true" }
  arguments = [
    "-c",
    "{limit} && exec \"$0\" \"$@\"",
    "{program}",
    "--listen",
    "127.0.0.1:{port()}",
    "--backbone",
    "backbone.txt",
    "--window",
    "{window}",
    "--operator-key",
    "key.txt",
  ]
  start = exec.Start { output: :pipe, error: :inherit }
  :started(relay) =
    exec.start(exec.any_program("/bin/sh", arguments), start) else panic("the relay didn't start")
  relay
}

fn with_relay<E>(backbone: Str, window: Str, files: Int? = none, check: fn() fails E) {
  with_process(backbone, window, files, _ => check())
}

fn with_process<E>(backbone: Str, window: Str, files: Int? = none, check: fn(exec.Child) fails E) {
  relay = launch(backbone, window, files)
  if Exec.stream(relay, :output)?.next() is none { panic("the relay didn't listen") }
  check(relay)
  if exec.stop(relay, :term, 10s) is not :exited(0) { panic("the relay didn't stop cleanly") }
}

type Client { socket: net.Conn, connection: listener.Connection }

fn Client.new() -> Client {
  socket = net.connect("127.0.0.1", port())
  connection = listener.wrap_outgoing(socket.id(), 30s)
  Client { socket, connection }
}

fn Client.send(edit self, line: Str) {
  @connection.send("{line}\n")
  @connection.flush()
}

fn Client.receive(edit self) -> Text { @connection.read_line(1 << 20).utf8_lossy() }

fn Client.hear(edit self, start: Str) {
  line = @receive()
  if not line.starts_with(start) { panic("expected {start}, but got {line}") }
}

fn attach(name: Str, city: Str) -> Client {
  var client = Client()
  client.send("attach {name} {city}")
  client.hear("attached {name} {city}")
  client
}

fn operator() -> Client {
  var client = Client()
  client.send("operator {key}")
  client.hear("operator ok")
  client
}

type Pair { caller: Client, callee: Client, outcome: Text }

fn dial(from: Str, to: Str, number: Int) -> Pair {
  var caller = attach("a{number}", from), callee = attach("b{number}", to)
  caller.send("call b{number}")
  caller.hear("calling ")
  callee.hear("ring ")
  callee.send("call a{number}")
  outcome = caller.receive()
  if callee.receive() != outcome.replace(" b", " a") { panic("the two were told different things") }
  Pair { caller, callee, outcome }
}

fn check_bad_starts() {
  if exec.wait_for_end(launch("A A 1\n", "5m")) is not :exited(1) { panic("a bad backbone passed") }
  if exec.wait_for_end(launch("A B 1\n", "0s")) is not :exited(2) { panic("a bad window passed") }
  if exec.wait_for_end(launch("A B 1\n", "5m", key_file: "short")) is not :exited(1) {
    panic("a bad key passed")
  }

  with_relay("A B 1\n", "5m", () => {
    if exec.wait_for_end(launch("A B 1\n", "5m")) is not :exited(1) { panic("a taken port passed") }
  })
}

// Every name is as long as it may be, and one city has all 5000 links.
fn check_largest_backbone() {
  hub = "h".repeat(32)
  backbone = List.filled_by(5000, i => "{hub} {i.zero_pad(32)} 10000\n").join("")
  with_relay(backbone, "1s", () => {
    pair = dial(1.zero_pad(32), 4999.zero_pad(32), 0)
    if pair.outcome != "connected b0 1 via {hub}" { panic("no detour: {pair.outcome}") }

    // A caller's listings go through its outbox, and a stranger's don't.
    var engineers = [Client(), attach("engineer", hub)]
    for edit engineer in engineers {
      engineer.send("cities\nreport\nreport")
      if engineer.receive().words().count() != 5002 { panic("cities are missing") }
      for _ in 0..2 {
        for i in 0..5000 { engineer.hear("link {hub}/{i.zero_pad(32)} circuits=10000 ") }
        engineer.hear("total direct=0 detoured=1 ")
        engineer.hear("end")
      }
    }
  })
}

// No two of the file's links share a city, so it has as many cities as it can. One connection adds
// the rest of the 5000 links.
fn check_added_links() {
  in_file = 4800
  cities = List.filled_by(2 * in_file, i => i.zero_pad(32))
  backbone = List.filled_by(in_file, i => "{cities[2 * i]} {cities[2 * i + 1]} 1\n").join("")
  with_relay(backbone, "1s", () => {
    var engineer = operator()
    for i in 0..5000 - in_file {
      (one, other) = (cities[i], cities[i + 2])
      engineer.send("resize {one} {other} 10000")
      engineer.hear("resized {one}/{other} circuits=10000 target=10000")
    }

    engineer.send("resize {cities[0]} {cities[2 * in_file - 1]} 1\nreport")
    engineer.hear("error too_many_links")
    for _ in 0..5000 { engineer.hear("link ") }
    engineer.hear("total ")
  })
}

// The 5,000 links give A and B as many detours as two cities can have.
fn check_reroute() {
  detours = List.filled_by(2499, i => "A {i.zero_pad(32)} 1\n{i.zero_pad(32)} B 1\n").join("")
  with_relay("A B 10000\nA C 1\n{detours}", "1h", () => {
    var pairs = tasks.map_index(200, i => dial("A", "B", i)), engineer = operator()
    engineer.send("resize A B 0\nreroute A B")
    engineer.hear("resized A/B circuits=200 target=0")
    engineer.hear("rerouted A/B moved=200 circuits=0 target=0")
    for edit pair in pairs {
      pair.caller.send("say still here")
      pair.callee.hear("said still here")
    }
  })
}

fn check_crowd() {
  with_relay("A B 100\nA C 50\nC B 60\n", "1h", () => {
    pairs = tasks.map_index(200, i => dial("A", "B", i))
    direct = pairs.count(pair => pair.outcome.ends_with(" direct"))
    detoured = pairs.count(pair => pair.outcome.ends_with(" via C"))
    if (direct, detoured) != (100, 50) { panic("{direct} went direct and {detoured} detoured") }
  })
}

// 40 MB of the longest lines go to a reader that starts late.
fn check_flood() {
  with_relay("A B 1\n", "5m", () => {
    pair = dial("A", "B", 0)
    var clients = [take pair.caller, take pair.callee]
    tasks.each(edit clients, (position, client) => {
      if position == 1 { _ = tasks.sleep(1s) }
      for i in 0..10_000 {
        text = "{i}".pad_end(4092, 'x')
        if position == 0 { client.send("say {text}") } else { client.hear("said {text}") }
      }
    })
  })
}

// Each line's text is its number, in this many digits.
fn numbered(lines: Size, digits: Size) -> Text {
  List.filled_by(lines, i => "say {i.zero_pad(digits)}\n").join("")
}

fn wait_until_received(socket: net.Conn) {
  while Net.unacked_bytes(socket) > 0 and tasks.sleep(1ms) is :woke {}
}

// The relay is paused while the caller talks and closes, so that all of its text has reached the
// relay's machine, and none has been read. With output unread, its close is a reset.
fn check_close(last_words: Str, has_unread: Bool) {
  with_process("A B 1\n", "5m", relay => {
    var pair = dial("A", "B", 0)
    if has_unread {
      pair.callee.send("say unread")
      while Net.peek(pair.caller.socket) is :quiet and tasks.sleep(1ms) is :woke {}
    }

    if Exec.signal(relay, :stop, false) is not :done { panic("the relay wasn't paused") }
    pair.caller.socket.add(numbered(200, 60) + last_words)
    wait_until_received(pair.caller.socket)
    Net.close(pair.caller.socket)
    if Exec.signal(relay, :cont, false) is not :done { panic("the relay wasn't resumed") }

    for i in 0..200 {
      pair.callee.hear("said {i.zero_pad(60)}")
      pair.callee.send("say ok")
    }

    pair.callee.hear("ended a0")
    var engineer = Client()
    engineer.send("report")
    engineer.hear("link A/B circuits=1 busy=0 ")
  })
}

type Leaving = closes | hangs_up | quits | talks_nonsense | stops_sending

// However a caller leaves, what it said arrives before it's said to have ended. This can't be a
// scene, since a reset there discards input that has reached the relay, which Linux keeps.
fn check_leaving(take pair: Pair, lines: Size, answers: Size, leaving: Leaving, has_unread: Bool) {
  last_words = match leaving {
    :hangs_up => "hangup\n"
    :quits => "quit\n"
    :talks_nonsense => "nonsense\n"
    :closes | :stops_sending => ""
  }

  var callee = take pair.callee
  socket = pair.caller.socket.id()
  if has_unread { socket.add("cities\n") }
  _ = tasks.all(
    () => {
      _ = tasks.sleep(50ms)
      for i in 0..lines {
        callee.hear("said {i.zero_pad(1000)}")
        for _ in 0..answers { callee.send("say ok") }
      }

      callee.hear("ended ")
    },
    () => {
      socket.add(numbered(lines, 1000) + last_words)
      wait_until_received(socket)
      if leaving is :stops_sending { Net.shutdown(socket) } else { Net.close(socket) }
    },
  )
}

// The longest text is more than the sockets hold, so its caller is held back before it leaves.
fn check_every_leaving() {
  with_relay("A B 1\n", "5m", () => {
    var number = 0
    for (lines, answers) in [(0, 0), (3, 0), (3, 3), (100, 1), (5000, 0), (5000, 2)] {
      for leaving in Leaving.all {
        for has_unread in [false, true] {
          number += 1
          pair = dial("A", "B", number)
          if not pair.outcome.ends_with(" direct") { panic("the circuit wasn't freed") }
          check_leaving(pair, lines, answers, leaving, has_unread)
        }
      }
    }
  })
}

// The caller reads while it talks. The callee reads a line only once it has answered the last.
fn check_answers(lines: Size, digits: Size, answers: Size) {
  with_relay("A B 1\n", "5m", () => {
    pair = dial("A", "B", 0)
    socket = pair.caller.socket.id()
    var clients = [take pair.caller, take pair.callee]
    _ = tasks.all(
      () => tasks.each(edit clients, (position, client) => {
        for i in 0..lines {
          text = i.zero_pad(digits)
          if position == 0 {
            for _ in 0..answers { client.hear("said {text}") }
          } else {
            client.hear("said {text}")
            client.socket.add("say {text}\n".repeat(answers))
          }
        }
      }),
      () => socket.add(numbered(lines, digits)),
    )

    clients[0].send("say still here")
    clients[1].hear("said still here")
  })
}

// One circuit carries 10,000 sessions in turn, so each has to have freed it.
fn check_turnover() {
  with_relay("A B 1\n", "5m", () => {
    var pair = dial("A", "B", 0)
    for session in 2..=10_000 {
      pair.caller.send("hangup\ncall b0")
      for line in ["ended b0", "calling b0"] { pair.caller.hear(line) }
      for line in ["ended a0", "ring a0"] { pair.callee.hear(line) }
      pair.callee.send("call a0")
      pair.caller.hear("connected b0 {session} direct")
      pair.callee.hear("connected a0 {session} direct")
    }
  })
}

// A relay that has run out of connections turns newcomers away, and cuts off no session.
fn check_full() {
  with_relay("A B 1\n", "5m", files: 128, () => {
    var pair = dial("A", "B", 0), others = List<Client>()
    loop {
      var client = Client()
      client.send("attach c{others.size} A")
      reply = client.receive()
      if reply == "error relay_full" { break }
      if reply != "attached c{others.size} A" or others.size > 128 { panic("not full: {reply}") }
      others.push(client)
    }

    pair.caller.send("say still here")
    pair.callee.hear("said still here")
  })
}

fn main() {
  check_bad_starts()
  check_largest_backbone()
  check_added_links()
  check_reroute()
  check_crowd()
  check_flood()
  for has_unread in [false, true] {
    check_close("hangup\nquit\n", has_unread)
    check_close("", has_unread)
  }

  check_every_leaving()
  check_answers(lines: 10_000, digits: 1000, answers: 2)
  check_answers(lines: 200_000, digits: 60, answers: 3)
  check_turnover()
  check_full()
}
