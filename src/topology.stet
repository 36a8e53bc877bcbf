// The cities and the links between them, as the backbone file gives them. Links may be added while
// the relay runs, but none is removed, and the cities never change.
import ./names { Name }

pub const max_links = 5000
pub const max_circuits = 10_000

// A link's position, counted from 0. The file's links come first, and then those that were added.
pub type LinkId = Int

pub type Capacity = Int where 1 <= it <= max_circuits

// How many circuits a link should have. An operator may take a link down to none.
pub type Target = Int where 0 <= it <= max_circuits

// `circuits` is the target that the link starts with.
pub data LinkPlan { ends: (Name, Name), circuits: Target }

// A way between two cities through a third.
pub data Detour { via: Text, first: LinkId, second: LinkId } where first != second

// The ways between two different cities.
pub data Paths { direct: LinkId?, detours: List<Detour> }

pub type Topology {
  pub readonly links: List<LinkPlan> = [],
  neighbors: Map<Text, Map<Text, LinkId>> = Map(),
}
  // `neighbors` is an index of `links`, in both directions, with nothing missing or added. So two
  // cities have at most one link between them.
  claim every one: Text, other: Text, id: LinkId {
    (@link_between(one, other) == id) == @joins(id, one, other)
  }
  claim every link in @links { link.ends.0 != link.ends.1 }
  claim every city: Text { @neighbors.has(city) == @lists(city) }

// Whether some link ends at this city.
spec fn Topology.lists(self, city: Str) -> Bool {
  any link in @links { link.ends.0 == city or link.ends.1 == city }
}

// Whether this link is between these two cities.
pub spec fn Topology.joins(self, id: LinkId, one: Str, other: Str) -> Bool {
  @links.get(id) is some(link)
    and ((link.ends.0 == one and link.ends.1 == other)
      or (link.ends.0 == other and link.ends.1 == one))
}

// Whether the detour's two links lead from one city to the other.
pub spec fn Topology.leads(self, detour: Detour, from: Str, to: Str) -> Bool {
  @joins(detour.first, from, detour.via) and @joins(detour.second, detour.via, to)
}

// Whether these are just the ways that there are between the two cities.
pub spec fn Topology.offers(self, paths: Paths, from: Str, to: Str) -> Bool {
  (every id: LinkId { (paths.direct == id) == @joins(id, from, to) })
    and (every detour in paths.detours { @leads(detour, from, to) })
    and (every detour: Detour {
      if @leads(detour, from, to) { paths.detours.has(detour) }
    })
}

pub table Mistake | message: Literal {
  not_a_link      | "expected CITY CITY CIRCUITS"
  bad_name        | "a city's name is 1 to 32 letters, digits, _ or -"
  bad_capacity    | "a link has 1 to 10000 circuits"
  same_city       | "a link joins two different cities"
  repeated        | "these cities already have a link"
  too_many_links  | "a backbone has at most 5000 links"
}

pub type BadBackbone = empty | line(number: Int, mistake: Mistake)

pub BadBackbone is Shown {
  fn text(self) -> LogLine {
    match self {
      :empty => "the backbone has no links"
      :line(number, mistake) => "line {number} of the backbone: {mistake.message}"
    }
  }
}

// The lines that have more than a comment.
spec fn link_lines(lines: [Str]) -> [Str] { lines.filter(line => not line.cut('#').0.is_blank()) }

spec fn describes(line: Str, link: LinkPlan) -> Bool {
  line.cut('#').0.word_list() is [one, other, number]
    and link.ends.0 == one
    and link.ends.1 == other
    and number.parse_digits(10) == link.circuits
}

spec fn Topology.is_read_from(self, lines: [Str]) -> Bool {
  @links.size == lines.size and every id, link in @links { describes(lines[id], link) }
}

// Reads lines of `CITY CITY CIRCUITS`. A `#` begins a comment.
pub fn parse(text: Str) -> Topology fails BadBackbone {
  claim if succeeds { result.is_read_from(link_lines(text.lines())) }

  var topology = Topology {}
  for index, line in text.lines() {
    invariant topology.is_read_from(link_lines(text.lines()[..index]))

    (content, _) = line.cut('#')
    if content.is_blank() { continue }
    topology.add(parse_link(content)) catch mistake { fail BadBackbone.line(index + 1, mistake) }
  }

  if topology.links.is_empty() { fail BadBackbone.empty }
  topology
}

fn parse_link(line: Str) -> LinkPlan fails Mistake {
  [one, other, number] = line.words().list() else fail Mistake.not_a_link
  ends = (Name.of(one) else fail Mistake.bad_name, Name.of(other) else fail Mistake.bad_name)
  circuits = number.parse_digits(10) else fail Mistake.bad_capacity
  LinkPlan { ends, circuits: Capacity.of(circuits) else fail Mistake.bad_capacity }
}

fn Topology.add(edit self, link: LinkPlan) fails Mistake {
  (one, other) = link.ends
  if one == other { fail Mistake.same_city }
  if @link_between(one, other) is not none { fail Mistake.repeated }
  if @links.size >= max_links { fail Mistake.too_many_links }
  @push(link)
}

pub spec fn Topology.has_room_for(self, one: Str, other: Str) -> Bool {
  one != other and @link_between(one, other) is none and @links.size < max_links
}

pub fn Topology.push(edit self, link: LinkPlan) {
  proved require @has_room_for(link.ends.0, link.ends.1)
  claim @links == old @links + [link]

  (one, other) = link.ends
  @neighbors.get_or_insert(one, Map()).put(other, @links.size)
  @neighbors.get_or_insert(other, Map()).put(one, @links.size)
  @links.push(link)
}

pub fn Topology.has_city(self, city: Str) -> Bool {
  claim result == @lists(city)

  @neighbors.has(city)
}

pub fn Topology.cities(self) -> List<Text> { @neighbors.keys().sorted() }

pub fn Topology.link_between(self, one: Str, other: Str) -> LinkId? {
  (try @neighbors.get(one)).get(other)
}

// `city` is one end of the link, and this is the other.
pub fn Topology.far_end(self, id: LinkId, city: Str) -> Name {
  (one, other) = @links[id].ends
  if one == city { other } else { one }
}

// Lists the detours in the order of their cities' names, so it doesn't matter which end calls.
pub fn Topology.paths(self, from: Str, to: Str) -> Paths {
  require @has_city(from), from != to

  // It finds every way that there is between the two, and no other.
  claim @offers(result, from, to)

  var detours = List<Detour>()
  neighbors = @neighbors[from]
  for via, first in neighbors {
    invariant every detour in detours { @leads(detour, from, to) }
    invariant every detour: Detour {
      if @leads(detour, from, to) and not _rest.has(detour.via) { detours.has(detour) }
    }

    if @link_between(via, to) is some(second) { detours.push(Detour { via, first, second }) }
  }

  detours.sort_by(detour => detour.via[..])
  Paths { direct: @link_between(from, to), detours }
}
