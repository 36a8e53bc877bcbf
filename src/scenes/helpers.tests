// What the scenes share. A scene runs the real main on a simulated network and clock, so a wait
// takes no time and a race can be repeated. These helpers know each connection by a name.
import tasks
import server/scenarios { checkpoint, close, wait, write_bytes }
import ../main

// A to B is the narrow link, and its only detour is through C. D is two links from A and from B,
// and E is three.
pub const five_cities = "A B 1\nA C 2\nC B 2\nC D 1\nD E 1\n"
pub const one_link = "A B 1\n"
pub const triangle = "A B 4\nA C 4\nB C 1\n"
pub const line_of_three = "A B 2\nB C 2\n"
pub const diamond = "A B 4\nA C 2\nB C 2\nA D 1\nB D 1\n"

pub const the_key = "night-shift-0123456789"

pub const usual_options: [Str] = ["--listen", "127.0.0.1:8090", "--backbone", "backbone.txt"]
pub const key_option: [Str] = ["--operator-key", "key.txt"]

// Starts the relay on a backbone of these links, and plays the scene.
pub fn with_relay(
  links: Str = five_cities,
  options: [Str] = [],
  has_key: Bool = true,
  program: concurrent fn() -> u8 = main.main,
  scene: fn(),
) {
  var settings = usual_options + options
  if has_key { settings.extend(key_option) }
  files: List<(Str, [u8])> = [("backbone.txt", links), ("key.txt", "{the_key}\n")]
  scenarios.run(program, settings: settings, files: files, scene)
}

// Sends text on the named connection, which stays open, and returns what arrives soon after.
pub fn send(connection: Str, text: Str) -> Text {
  write_bytes(connection, text, 200ms).bytes().utf8_lossy()
}

pub fn receive(connection: Str) -> Text { send(connection, "") }

// Sends text that has to get just this answer, after which the relay closes the connection.
pub fn expect_last_words(connection: Str, text: Str, answer: Str) {
  reply = write_bytes(connection, text, 1s)
  expect reply.bytes().utf8_lossy() == answer and reply.is_closed()
}

// How far into a scene the relay starts. Its updates are timed from then.
const startup = 3ms

// `time` is counted from the relay's start.
pub fn wait_until(time: Duration) {
  left = startup + time - Duration.from_ms(checkpoint().since)
  expect left >= 0s
  wait(left)
}

// Attaches a caller on a connection of the same name.
pub fn attach(name: Str, city: Str) {
  expect send(name, "attach {name} {city}\n") == "attached {name} {city}\n"
}

pub fn ring(caller: Str, callee: Str) {
  expect send(caller, "call {callee}\n") == "calling {callee}\n"
  expect receive(callee) == "ring {caller}\n"
}

// Has two callers ask for each other, and returns what the first is told of the outcome.
pub fn dial(caller: Str, callee: Str) -> Text {
  ring(caller, callee)
  answer = send(callee, "call {caller}\n")
  outcome = receive(caller)
  expect answer == outcome.replace(" {callee}", " {caller}")
  outcome
}

// Attaches a pair that is named for its cities, such as A1 and B1, and dials.
pub fn dial_cities(from: Str, to: Str, pair: Int) -> Text {
  attach("{from}{pair}", from)
  attach("{to}{pair}", to)
  dial("{from}{pair}", "{to}{pair}")
}

// Each of these pairs, which are named as in dial_cities, asks for the other at just this time.
// Returns what each pair's first caller is told.
pub fn dial_at(time: Duration, from: Str, to: Str, pairs: [Int]) -> List<Text> {
  tasks.map(pairs, pair => {
    (caller, callee) = ("{from}{pair}", "{to}{pair}")
    attach(caller, from)
    attach(callee, to)
    ring(caller, callee)
    wait_until(time)
    _ = send(callee, "call {caller}\n")
    receive(caller)
  })
}

pub fn hang_up(caller: Str, partner: Str) {
  expect send(caller, "hangup\n") == "ended {partner}\n" and receive(partner) == "ended {caller}\n"
}

pub fn expect_text_passes(speaker: Str, partner: Str) {
  expect send(speaker, "say still here\n") == "" and receive(partner) == "said still here\n"
}

// Each line's text is its number, in this many digits. 200 KB is more than the network and an
// outbox hold.
pub fn numbered(lines: Size, digits: Size, verb: Str = "say") -> Text {
  List.filled_by(lines, i => "{verb} {i.zero_pad(digits)}\n").join("")
}

pub fn become_operator(connection: Str) {
  expect send(connection, "operator {the_key}\n") == "operator ok\n"
}

// Sends one command as an operator, on a connection of its own.
fn operate(command: Str) -> Text {
  reply = send("operator", "operator {the_key}\n{command}\n")
  close("operator")
  reply.strip_prefix("operator ok\n") else panic("the key was refused")
}

pub fn resize(arguments: Str) -> Text { operate("resize {arguments}") }

pub fn reroute(arguments: Str) -> Text { operate("reroute {arguments}") }

// This has a new connection each time, since a silent one would be dropped.
pub fn full_report() -> Text {
  report = send("reader", "report\n")
  close("reader")
  report
}

// `subject` is how a line of the report begins, and `fields` are some of those that it has.
pub fn expect_shown(subject: Str, fields: Str) {
  report = full_report()
  line = report.lines().first_where(line => line.starts_with("{subject} ")) else ""
  names = fields.words().map(field => field.cut('=').0)
  expect line.words().filter(field => names.has(field.cut('=').0)).join(" ") == fields
}

// Each link's busy count, in the report's order.
pub fn busy_counts() -> Text {
  full_report().words().filter_map(w => w.strip_prefix("busy=")).join(" ")
}

// Fills the link from A to C with two sessions, and has a third pair turned away. One session then
// ends, after the reserves have been worked out, so the link has one circuit free and keeps it.
pub fn crowd_a_to_c() {
  expect dial_cities("A", "C", 1) == "connected C1 1 direct\n"
  expect dial_cities("A", "C", 2) == "connected C2 2 direct\n"
  expect dial_cities("A", "B", 3) == "connected B3 3 direct\n"
  expect dial_cities("A", "C", 4) == "blocked C4\n"
  wait(20s)
  hang_up("A1", "C1")
}
