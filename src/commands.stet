// What a client may send. README.md has the protocol.
import ./names { Name }
import ./topology { Target }

pub type Command =
  | cities
  | attach(name: Name, city: Name)
  | call(Name)
  | say(List<u8>)
  | hang_up
  | report
  | refusals(from: Int)
  | operator(key: Text)
  | resize(one: Name, other: Name, target: Target)
  | reroute(one: Name, other: Name)
  | quit

pub fn parse(line: [u8]) -> Command? {
  claim if line.starts_with("say ") { result is some(:say(text)) and text == line[4..] }

  if line.strip_prefix("say ") is some(text) { return :say(text) }
  match (try line.utf8()).words().list() {
    ["cities"] => :cities
    ["attach", name, city] => :attach(try Name.of(name), try Name.of(city))
    ["call", name] => :call(try Name.of(name))
    ["say"] => :say([])
    ["hangup"] => :hang_up
    ["report"] => :report
    ["refusals"] => :refusals(1)
    ["refusals", from] => :refusals(try from.parse_digits(10))
    ["operator", key] => :operator(key)
    ["resize", one, other, number] =>
      :resize(try Name.of(one), try Name.of(other), try Target.of(try number.parse_digits(10)))
    ["reroute", one, other] => :reroute(try Name.of(one), try Name.of(other))
    ["quit"] => :quit
    else => none
  }
}
