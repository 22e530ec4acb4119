// The text that the command prints.
import ./capacity { Bottleneck }
import ./network { Network }

pub fn summary(network: Network) -> Text {
  receivers = network.receivers.size.with_noun("receiver", "receivers")
  failures = (network.cases.size - 1).with_noun("listed failure", "listed failures")
  "Rate {network.rate} from {network.sites[network.source]} to {receivers}, with {failures}.\n"
}

pub fn bottlenecks(network: Network, found: [Bottleneck]) -> Text {
  var lines: List<Text> = ["refused: the links can't carry rate {network.rate}"]
  for bottleneck in found {
    links = bottleneck.links.map(id => "{network.links[id].name} ({network.links[id].capacity})")
    reason = if links.is_empty() {
      "no path leads to it"
    } else {
      "at most {bottleneck.capacity}, through {links.join(", ")}"
    }

    receiver = network.sites[bottleneck.receiver]
    lines.push("  {receiver}, {network.case_name(bottleneck.case)}: {reason}")
  }

  lines.join("\n")
}
