pub module

// A network that has passed the check, which is the only way to get a Register.

import ./network { Hop, Name, Network }

pub type Register { pub readonly network: Network }
  claim is_sound(@network)

// Every hop uses a pair from the band plan, and joins a high site to a low one.
pub spec fn is_sound(network: Network) -> Bool {
  every _, hop in network.hops {
    network.band_plan.has(hop.channel)
      and network.sites.has(hop.first)
      and network.sites.has(hop.second)
      and network.sites.get(hop.first) != network.sites.get(hop.second)
  }
}

// A way in which a hop breaks the rules.
pub type Violation =
  | unknown_channel(hop: Name, channel: Name)
  | unknown_site(hop: Name, site: Name)
  | same_side(hop: Name)

// Checks the whole network, and fails with a Violation if it breaks a rule.
pub fn check(take network: Network) -> Register fails Violation {
  claim succeeds == is_sound(old network)
  claim if succeeds { identical(result.network, old network) }

  for name, hop in network.hops {
    if not network.band_plan.has(hop.channel) { fail Violation.unknown_channel(name, hop.channel) }
    if not network.sites.has(hop.first) { fail Violation.unknown_site(name, hop.first) }
    if not network.sites.has(hop.second) { fail Violation.unknown_site(name, hop.second) }
  }

  for name, hop in network.hops {
    if network.sites.get(hop.first) == network.sites.get(hop.second) {
      fail Violation.same_side(name)
    }
  }

  Register { network }
}
