// Builds small networks for tests.
import ./network { ChannelPair, Hop, Name, Network }

pub fn name(word: Str) -> Name { Name.of(word) else panic("a test's name is invalid") }

// Sites are single letters, and a hop is named after its two ends, as in "ab bc". Every hop uses
// the channel c1.
pub fn sample(high: Str, low: Str, hops: Str) -> Network {
  var network = Network {}
  network.band_plan["c1"] = ChannelPair { low: 17_727.5, high: 18_737.5 }
  for site in high.words() { network.sites[name(site)] = :high }
  for site in low.words() { network.sites[name(site)] = :low }
  for hop in hops.words() {
    network.hops[name(hop)] = Hop { first: name(hop[..1]), second: name(hop[1..2]), channel: "c1" }
  }

  network
}
