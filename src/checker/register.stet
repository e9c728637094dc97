pub module

// A network that has passed the check, which is the only way to get a Register.

import ./loops { Leg, find_odd_loop, has_no_odd_loop, is_odd_loop, sides_alternate }
import ./network { Name, Network, Side }

pub type Register { pub readonly network: Network }
  claim is_sound(@network)

pub fn Register.into_network(take self) -> Network { take @network }

// Every hop uses a pair from the band plan, and joins a high site to a low one.
pub spec fn is_sound(network: Network) -> Bool {
  every _, hop in network.hops {
    network.band_plan.has(hop.channel)
      and network.sites.has(hop.first)
      and network.sites.has(hop.second)
      and network.sites.get(hop.first) != network.sites.get(hop.second)
  }
}

// A way in which a hop breaks the rules.
pub type Violation =
  | unknown_channel(hop: Name, channel: Name)
  | unknown_site(hop: Name, site: Name)
  | odd_loop(legs: List<Leg>)  // No choice of sides could mend it.
  | same_side(hop: Name)       // No loop forces it, so flipping one end would mend it.

// Checks the whole network, and fails with a Violation if it breaks a rule.
pub fn check(take network: Network) -> Register fails Violation {
  claim succeeds == is_sound(old network)
  claim if succeeds { identical(result.network, old network) }
  claim if fails Violation.odd_loop(legs) { is_odd_loop(old network, legs) }

  // A conflict is only reported without a loop if the network has none.
  claim if fails Violation.same_side(name) {
    has_no_odd_loop(old network)
      and (old network).hops.get(name) is some(hop)
      and (old network).sites.get(hop.first) is some(side)
      and (old network).sites.get(hop.second) == side
  }

  // Nor can a loop be hidden behind a site or a channel that isn't really missing.
  claim if fails Violation.unknown_channel(name, channel) {
    (old network).hops.get(name) is some(hop)
      and hop.channel == channel
      and not (old network).band_plan.has(channel)
  }

  claim if fails Violation.unknown_site(name, site) {
    (old network).hops.get(name) is some(hop)
      and hop.ends_at(site)
      and not (old network).sites.has(site)
  }

  for name, hop in network.hops {
    if not network.band_plan.has(hop.channel) { fail Violation.unknown_channel(name, hop.channel) }
    if not network.sites.has(hop.first) { fail Violation.unknown_site(name, hop.first) }
    if not network.sites.has(hop.second) { fail Violation.unknown_site(name, hop.second) }
  }

  for name, hop in network.hops {
    if network.has_conflict(hop) {
      if find_odd_loop(network) is some(legs) { fail Violation.odd_loop(legs) }
      fail Violation.same_side(name)
    }
  }

  Register { network }
}

// A planner who is shown a loop can't get around it by flipping sites: whichever sides they have,
// hops that include that loop break the rule.
pub proof fn loop_forces_conflict(network: Network, legs: [Leg], sides: Map<Name, Side>) {
  require is_odd_loop(network, legs)
  claim not is_sound(Network { ..network, sites: sides })

  if is_sound(Network { ..network, sites: sides }) {
    sides_alternate(network, legs, legs.size - 1, site => sides.get(site) == :high)
  }
}
