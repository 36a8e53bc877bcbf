// Links 0 to 4. A and B have detours through C and through D.
const diamond = "A B 1\nA C 3\nC B 3\nA D 2\nD B 2"

// Places a call, and describes what happened to it.
fn place(edit circuits: Circuits, from: Str, to: Str) -> Text {
  match circuits.decide(topology.parse(diamond).paths(from, to)) {
    :carry(route) => {
      _ = circuits.start(route)
      if route is :detour(detour) { "via {detour.via}" } else { "direct" }
    }
    :refuse(detour) => "refused {detour.via}"
    :block => "blocked"
  }
}

fn place_many(edit circuits: Circuits, from: Str, to: Str, count: Size) -> List<Text> {
  var outcomes = List<Text>()
  for _ in 0..count { outcomes.push(place(edit circuits, from, to)) }
  outcomes
}

test "calls go direct, then by the roomiest detour, until nothing is free" {
  var circuits = new(topology.parse(diamond).links)
  expect place_many(edit circuits, "A", "B", 7)
    == ["direct", "via C", "via C", "via D", "via C", "via D", "blocked"]

  circuits.end(4)
  expect circuits.link(3).busy == 1 and circuits.link(4).busy == 1
  expect place_many(edit circuits, "B", "A", 2) == ["via D", "blocked"]
}

test "a reserve on either link stops a detour, and direct callers may use it" {
  var circuits = new(topology.parse(diamond).links)
  circuits.set_reserve(each(1, 2), 2)
  circuits.set_reserve(each(3, 4), 2)
  expect place_many(edit circuits, "A", "B", 3) == ["direct", "via C", "refused C"]
  expect place_many(edit circuits, "A", "C", 2) == ["direct", "direct"]
  expect place_many(edit circuits, "C", "B", 2) == ["direct", "direct"]
  expect place(edit circuits, "A", "B") == "refused D"
}

test "a reserve that grows leaves the detours that are under way" {
  var circuits = new(topology.parse(diamond).links)
  expect place_many(edit circuits, "A", "B", 3) == ["direct", "via C", "via C"]
  circuits.set_reserve(1, 3)
  expect circuits.link(1).busy == 2 and circuits.link(1).spare() == -2
}

test "a link over its target takes no session, and shrinks as its sessions end" {
  var circuits = new(topology.parse(diamond).links)
  expect place_many(edit circuits, "A", "C", 3) == ["direct", "direct", "direct"]
  circuits.set_target(1, 1)
  expect place_many(edit circuits, "A", "B", 4) == ["direct", "via D", "via D", "blocked"]

  for session in 1..=3 {
    expect circuits.link(1).circuits() == 4 - session
    expect place(edit circuits, "A", "C") == "blocked"
    circuits.end(session)
  }

  expect circuits.link(1).circuits() == 1
  expect place_many(edit circuits, "A", "C", 2) == ["direct", "blocked"]
}

// Five sessions between A and B hold their link, whose target is now 0.
fn draining() -> Circuits {
  var circuits = new(topology.parse(diamond).links)
  circuits.set_target(0, 5)
  expect place_many(edit circuits, "A", "B", 5).all(outcome => outcome == "direct")
  circuits.set_target(0, 0)
  circuits
}

// The city that each session goes through, in order, with `-` for one that goes through none.
fn vias(circuits: Circuits) -> Text {
  routes = circuits.routes.keys().sorted().map(session => circuits.route(session))
  routes.map(route => if route is :detour(detour) { detour.via } else { "-" }).join("")
}

test "a reroute moves the lowest numbers first, in the usual order, and only down to the target" {
  (target, expected) = each((0, "CCDCD"), (2, "CCD--"), (5, "-----"), (6, "-----"))
  var circuits = draining()
  circuits.set_target(0, Target.of(target) else panic("it's in range"))
  expect circuits.reroute(0, topology.parse(diamond)) == max(5 - target, 0)
  expect vias(circuits) == expected and circuits.link(0).busy == min(target, 5)
}

test "a reroute leaves a detour's reserves free, though a session then has to stay" {
  var circuits = draining()
  circuits.set_reserve(each(1, 2), 2)
  circuits.set_reserve(each(3, 4), 2)
  expect circuits.reroute(0, topology.parse(diamond)) == 1
  expect vias(circuits) == "C----"
}

test "a detour that is moved to its own link may use the reserve, and frees both of its circuits" {
  var circuits = new(topology.parse(diamond).links)
  expect place_many(edit circuits, "B", "A", 2) == ["direct", "via C"]
  circuits.end(1)
  circuits.set_reserve(0, 1)

  drained = each(1, 2)
  circuits.set_target(drained, 0)
  expect circuits.reroute(drained, topology.parse(diamond)) == 1
  expect circuits.route(2) == :direct(0)
  expect [0, 1, 2].map(id => circuits.link(id).busy) == [1, 0, 0]
}

test "a reroute doesn't go back to a session that a later move made room for" {
  layout = topology.parse("A B 2\nB C 1\nA C 2")
  var circuits = new(layout.links)
  _ = circuits.start(:direct(0))
  _ = circuits.start(:detour(Detour { via: "B", first: 0, second: 1 }))
  circuits.set_target(0, 0)

  // The second session takes one of two circuits on its own link, and frees B to C for the first.
  expect circuits.reroute(0, layout) == 1 and vias(circuits) == "--"
  expect circuits.reroute(0, layout) == 1 and vias(circuits) == "C-"
}
