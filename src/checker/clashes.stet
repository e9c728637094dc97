pub module

// Pairs in the band plan may overlap, so a site whose radios all keep to one side can still
// transmit on a frequency that it receives. That's a clash.

import ./network { Megahertz, Name, Network, Side }
import ./radios { radio_at }
import ./register { Register }

pub data Clash { site: Name, frequency: Megahertz, transmitting_hop: Name, receiving_hop: Name }

pub spec fn is_clash(network: Network, clash: Clash) -> Bool {
  network.sites.get(clash.site) is some(side)
    and has_half(network, clash.transmitting_hop, clash.site, side, clash.frequency)
    and has_half(network, clash.receiving_hop, clash.site, side.opposite(), clash.frequency)
}

pub spec fn has_no_clash(network: Network) -> Bool {
  every clash: Clash { not is_clash(network, clash) }
}

// The hop ends at the site, and that half of its pair is the frequency.
spec fn has_half(
  network: Network,
  name: Name,
  site: Name,
  half: Side,
  frequency: Megahertz,
) -> Bool {
  network.hops.get(name) is some(hop)
    and hop.ends_at(site)
    and network.band_plan.get(hop.channel) is some(pair)
    and pair.half(half) == frequency
}

// Without a clash, no frequency is under both headings of a crew's sheet.
pub proof fn site_never_deafens_itself(register: Register, site: Name, one: Name, other: Name) {
  require has_no_clash(register.network)
  claim if radio_at(register, site, one) is some(a) and radio_at(register, site, other) is some(b) {
    a.transmits != b.receives
  }

  if radio_at(register, site, one) is some(a) {
    prove not is_clash(register.network, Clash {
      site,
      frequency: a.transmits,
      transmitting_hop: one,
      receiving_hop: other,
    })
  }
}
