test "a link joins its cities in both directions" {
  topology = parse("# a comment\n\nB A 3  # another\r\nB\tC 10000\n")
  expect topology.cities() == ["A", "B", "C"]
  expect topology.links.map(link => link.circuits) == [3, 10_000]
  expect topology.link_between("A", "B") == 0 and topology.link_between("B", "A") == 0
  expect topology.link_between("C", "B") == 1
  expect topology.link_between("A", each("A", "C", "Z")) is none
}

expect parse("# nothing\n") fails :empty
expect parse(each("A B", "A B 1 2")) fails :line(1, :not_a_link)
expect parse(each("A B, 1", "A, B 1")) fails :line(1, :bad_name)
expect parse("A B {each("0", "-1", "10001", "1.5", "9".repeat(30))}") fails :line(1, :bad_capacity)
expect parse("A A 1") fails :line(1, :same_city)
expect parse("A B 1\n\nB A 2") fails :line(3, :repeated)

expect "{BadBackbone.empty}" == "the backbone has no links"

expect "{BadBackbone.line(3, :repeated)}"
  == "line 3 of the backbone: these cities already have a link"

test "a backbone has at most 5000 links" {
  text = List.filled_by(5000, i => "hub c{i} 1\n").join("")
  expect parse(text).links.size == 5000
  expect parse("{text}A B 1") fails :line(5001, :too_many_links)
}

test "a path has one link or two" {
  topology = parse("A B 1\nA D 1\nD B 1\nC A 1\nB C 1\nD E 1\nE F 1")
  through_c = Detour { via: "C", first: 3, second: 4 }
  through_d = Detour { via: "D", first: 1, second: 2 }
  expect topology.paths("A", "B") == Paths { direct: 0, detours: [through_c, through_d] }
  expect topology.paths("A", "E")
    == Paths { direct: none, detours: [Detour { via: "D", first: 1, second: 5 }] }
  expect topology.paths("A", "F") == Paths { direct: none, detours: [] }
}
