// The report's text. Each line is a kind, what it's about, and then fields as NAME=VALUE.
import ./backbone { Backbone }
import ./topology { LinkId }

// More than any line of `summary` takes.
pub const max_line_size = 400

pub fn summary(network: Backbone) -> Text {
  var text = ""
  for id in 0..network.topology.links.size { text.add(link_line(network, id)) }
  totals = network.totals
  text.add("total direct={totals.direct} detoured={totals.detoured} local={totals.local}")
  text.add(" blocked={totals.blocked} refused={network.refusals.count}")
  text.add(" protected={network.refusals.protected}\nend\n")
  text
}

fn link_line(network: Backbone, id: LinkId) -> Text {
  link = network.circuits.link(id)
  estimate = network.traffic.estimate(id)
  fields = [
    "circuits={link.circuits}",
    "busy={link.busy()}",
    "reserve={link.reserve}",
    "arrivals_per_s={estimate.arrivals_per_second.to_fixed(3)}",
    "mean_length_s={estimate.mean_length.float_seconds().to_fixed(3)}",
    "load={estimate.load().to_fixed(2)}",
  ]

  "link {link_name(network, id)} {fields.join(" ")}\n"
}

fn link_name(network: Backbone, id: LinkId) -> Text {
  (one, other) = network.topology.links[id].ends
  "{one}/{other}"
}
