// The text that the command prints.
import ./network { Network }

pub fn summary(network: Network) -> Text {
  receivers = network.receivers.size.with_noun("receiver", "receivers")
  failures = (network.cases.size - 1).with_noun("listed failure", "listed failures")
  "Rate {network.rate} from {network.sites[network.source]} to {receivers}, with {failures}.\n"
}
