// The report's text. Each line is a kind, what it's about, and then fields as NAME=VALUE.
import ./backbone { Backbone }
import ./refusals { Fate, RefusalId }
import ./topology { LinkId }

const refusals_in_summary = 20
const refusals_in_page = 100

// More than any line takes.
const max_line_size = 400

// The most memory that any listing needs. Growing a text and copying it out can triple its size.
pub fn memory_needed(links: Size) -> Int { 3 * (links + refusals_in_page + 2) * max_line_size }

pub fn summary(network: Backbone, now: MonotonicTime) -> Text {
  var text = ""
  for id in 0..network.topology.links.size { text.add(link_line(network, id)) }
  totals = network.totals
  text.add("total direct={totals.direct} detoured={totals.detoured} local={totals.local}")
  text.add(" blocked={totals.blocked} refused={network.refusals.count}")
  text.add(" protected={network.refusals.protected}\n")
  text + page(network, network.refusals.count - refusals_in_summary + 1, now)
}

// A line for each refusal from `first` up to, but not including, `stop`.
spec fn listing(network: Backbone, first: Int, stop: Int, now: MonotonicTime) -> [u8] {
  range_list(first, stop).flat_map(id => refusal_line(network, id, now).bytes)
}

// Lists refusals from this number on, or from the oldest that is still kept.
pub fn page(network: Backbone, from: RefusalId, now: MonotonicTime) -> Text {
  // Each kept refusal is listed once, in order, and `more` names the first that was left out.
  spec start = max(from, max(network.refusals.count - refusals.max_kept + 1, 1))
  spec next = start + refusals_in_page
  claim if next <= network.refusals.count {
    result == listing(network, start, next, now) + "more " + signed_decimal(next) + "\n"
  } else {
    result == listing(network, start, network.refusals.count + 1, now) + "end\n"
  }

  var text = ""
  first = max(from, network.refusals.oldest_kept())
  for id in first..=network.refusals.count {
    invariant id - first <= refusals_in_page and text == listing(network, first, id, now)

    if id - first == refusals_in_page { return "{text}more {id}\n" }
    text.add(refusal_line(network, id, now))
  }

  "{text}end\n"
}

// A field with two values has one for each link of the path.
fn refusal_line(network: Backbone, id: RefusalId, now: MonotonicTime) -> Text {
  claim result.starts_with("refusal {id} ")

  refusal = network.refusals.get(id)
  [first, second] = refusal.legs
  fields = [
    "age_s={(now - refusal.at).seconds()}",
    "path={refusal.cities.join("/")}",
    "redial={refusal.attempt is :redial(_)}",
    "free={first.free},{second.free}",
    "reserve={first.reserve},{second.reserve}",
    "price={first.price.to_fixed(2)},{second.price.to_fixed(2)}",
    "protected={describe(first.fate, now)},{describe(second.fate, now)}",
  ]

  "refusal {id} {fields.join(" ")}\n"
}

fn describe(fate: Fate, now: MonotonicTime) -> Text {
  match fate {
    :protected(session) => "{session}"
    :marked(until) if now < until => "pending"
    :marked(_) | :unused => "none"
  }
}

fn link_line(network: Backbone, id: LinkId) -> Text {
  link = network.circuits.link(id)
  estimate = network.traffic.estimate(id)
  fields = [
    "circuits={link.circuits()}",
    "busy={link.busy}",
    "reserve={link.reserve}",
    "arrivals_per_s={estimate.arrivals_per_second.to_fixed(3)}",
    "mean_length_s={estimate.mean_length.float_seconds().to_fixed(3)}",
    "load={estimate.load().to_fixed(2)}",
    "recent_load={network.traffic.recent(id).load().to_fixed(2)}",
    "target={link.target}",
  ]

  "link {link_name(network, id)} {fields.join(" ")}\n"
}

// The answer to a resize.
pub fn resized(network: Backbone, id: LinkId) -> Text {
  "resized {link_name(network, id)} {size_fields(network, id)}\n"
}

// The answer to a reroute.
pub fn rerouted(network: Backbone, id: LinkId, moved: Int) -> Text {
  "rerouted {link_name(network, id)} moved={moved} {size_fields(network, id)}\n"
}

fn size_fields(network: Backbone, id: LinkId) -> Text {
  link = network.circuits.link(id)
  "circuits={link.circuits()} target={link.target}"
}

fn link_name(network: Backbone, id: LinkId) -> Text {
  (one, other) = network.topology.links[id].ends
  "{one}/{other}"
}
