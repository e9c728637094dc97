pub module

// What a field crew sets each radio to. The lemmas here state the rules in those terms.

import ./network { Megahertz, Name }
import ./register { Register }

pub data Radio {
  hop: Name,
  far_site: Name,
  channel: Name,
  transmits: Megahertz,
  receives: Megahertz,
}

// Returns the hop's radio at the site, or none if there's no such hop or it doesn't end there.
pub fn radio_at(register: Register, site: Name, hop_name: Name) -> Radio? {
  claim (result is not none)
    == (register.network.hops.get(hop_name) is some(hop)
      and (hop.first == site or hop.second == site))
  claim if result is some(radio) { radio.hop == hop_name }

  network = register.network
  hop = try network.hops.get(hop_name)
  if hop.first != site and hop.second != site { return none }

  pair = network.band_plan[hop.channel]
  side = network.sites[site]
  Radio {
    hop: hop_name,
    far_site: hop.far_end(site),
    channel: hop.channel,
    transmits: pair.half(side),
    receives: pair.half(side.opposite()),
  }
}

// The site's radios, in order of their hops' names.
pub fn radios_at(register: Register, site: Name) -> List<Radio> {
  // It lists each of the site's radios once, and nothing else.
  claim every radio in result { radio_at(register, site, radio.hop) == radio }
  claim every name, hop in register.network.hops {
    if hop.first == site or hop.second == site { result.any(radio => radio.hop == name) }
  }

  claim every i in 1..result.size { result[i - 1].hop < result[i].hop }

  radios = register.network.hops.keys().filter_map(hop => radio_at(register, site, hop))
  prove radios.all_distinct(radio => radio.hop)
  sorted = radios.sorted_by(radio => radio.hop)
  prove sorted.all_distinct(radio => radio.hop)
  sorted
}

// If one radio at a site transmits above what it receives, they all do.
pub proof fn site_keeps_to_one_side(register: Register, site: Name, one: Name, other: Name) {
  claim if radio_at(register, site, one) is some(a) and radio_at(register, site, other) is some(b) {
    (a.transmits > a.receives) == (b.transmits > b.receives)
  }
}

// Every radio has a partner at the far site, and each receives what the other transmits.
pub proof fn ends_hear_each_other(register: Register, site: Name, hop: Name) {
  claim if radio_at(register, site, hop) is some(near) {
    radio_at(register, near.far_site, hop) is some(far)
      and far.receives == near.transmits
      and far.transmits == near.receives
      and far.transmits != near.transmits
  }
}

// A radio uses the two halves of its hop's pair in the band plan, and transmits on its site's side.
pub proof fn radios_follow_band_plan(register: Register, site: Name, hop: Name) {
  claim if radio_at(register, site, hop) is some(radio) {
    radio.channel == register.network.hops[hop].channel
      and register.network.band_plan.get(radio.channel) is some(pair)
      and if register.network.sites.get(site) == :high {
        radio.transmits == pair.high and radio.receives == pair.low
      } else {
        radio.transmits == pair.low and radio.receives == pair.high
      }
  }
}
