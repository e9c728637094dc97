pub module

// Pairs in the band plan may overlap, so a site whose radios all keep to one side can still
// transmit on a frequency that it receives. That's a clash.

import ./network { Megahertz, Name, Network, Side }
import ./radios { radio_at }
import ./register { Register }

pub data Clash { site: Name, frequency: Megahertz, transmitting_hop: Name, receiving_hop: Name }

pub spec fn is_clash(network: Network, clash: Clash) -> Bool {
  network.sites.get(clash.site) is some(side)
    and has_half(network, clash.transmitting_hop, clash.site, side, clash.frequency)
    and has_half(network, clash.receiving_hop, clash.site, side.opposite(), clash.frequency)
}

pub spec fn has_no_clash(network: Network) -> Bool {
  every clash: Clash { not is_clash(network, clash) }
}

// The hop ends at the site, and that half of its pair is the frequency.
spec fn has_half(
  network: Network,
  name: Name,
  site: Name,
  half: Side,
  frequency: Megahertz,
) -> Bool {
  network.hops.get(name) is some(hop)
    and hop.ends_at(site)
    and network.band_plan.get(hop.channel) is some(pair)
    and pair.half(half) == frequency
}

// Returns the first clash by site, then by frequency, and then by hops.
pub fn find_clash(register: Register) -> Clash? {
  claim (result is none) == has_no_clash(register.network)
  claim if result is some(first) {
    is_clash(register.network, first) and every other: Clash {
      if is_clash(register.network, other) { is_in_order(first, other) }
    }
  }

  network = register.network
  shared = shared_frequencies(network)
  if shared.is_empty() { return none }

  lows = first_hops(register, :low, shared)
  highs = first_hops(register, :high, shared)
  spots = lows.keys().filter(spot => highs.has(spot))
  prove every clash: Clash {
    if is_clash(network, clash) { spots.has((clash.site, clash.frequency)) }
  } by {
    prove shared.has(clash.frequency)
    prove lows.has((clash.site, clash.frequency)) and highs.has((clash.site, clash.frequency))
  }

  spot = try spots.min()
  (site, frequency) = spot
  match network.sites[site] {
    :low => Clash { site, frequency, transmitting_hop: lows[spot], receiving_hop: highs[spot] }
    :high => Clash { site, frequency, transmitting_hop: highs[spot], receiving_hop: lows[spot] }
  }
}

spec fn is_in_order(a: Clash, b: Clash) -> Bool {
  (a.site, a.frequency, a.transmitting_hop, a.receiving_hop)
    <= (b.site, b.frequency, b.transmitting_hop, b.receiving_hop)
}

// Only a frequency that's the low half of one pair and the high half of another can clash.
fn shared_frequencies(network: Network) -> Set<Megahertz> {
  claim every _, one in network.band_plan {
    every _, other in network.band_plan {
      if one.low == other.high { result.has(one.low) }
    }
  }

  pairs = network.band_plan.values()
  Set.of(pairs.map(pair => pair.low)).intersection(Set.of(pairs.map(pair => pair.high)))
}

// A frequency at a site.
type Spot = (Name, Megahertz)

// For each site and each of the frequencies, the site's first hop by name that has it as that half.
fn first_hops(register: Register, half: Side, frequencies: Set<Megahertz>) -> Map<Spot, Name> {
  claim every spot, name in result { has_half(register.network, name, spot.0, half, spot.1) }
  claim every spot: Spot {
    every name: Name {
      if frequencies.has(spot.1) and has_half(register.network, name, spot.0, half, spot.1) {
        result.get(spot) is some(first) and first <= name
      }
    }
  }

  var firsts = Map<Spot, Name>()
  for name, hop in register.network.hops {
    invariant every spot, first in firsts {
      has_half(register.network, first, spot.0, half, spot.1)
    }

    invariant every spot: Spot {
      every done: Name {
        if frequencies.has(spot.1) and has_half(register.network, done, spot.0, half, spot.1) {
          _rest.has(done) or (firsts.get(spot) is some(first) and first <= done)
        }
      }
    }

    frequency = register.network.band_plan[hop.channel].half(half)
    if not frequencies.has(frequency) { continue }
    keep_first(edit firsts, (hop.first, frequency), name)
    keep_first(edit firsts, (hop.second, frequency), name)
  }

  firsts
}

fn keep_first(edit firsts: Map<Spot, Name>, take spot: Spot, name: Name) {
  if firsts.get(spot) is some(first) and first <= name { return }
  firsts[spot] = name
}

// Without a clash, no frequency is under both headings of a crew's sheet.
pub proof fn site_never_deafens_itself(register: Register, site: Name, one: Name, other: Name) {
  require has_no_clash(register.network)
  claim if radio_at(register, site, one) is some(a) and radio_at(register, site, other) is some(b) {
    a.transmits != b.receives
  }

  if radio_at(register, site, one) is some(a) {
    prove not is_clash(register.network, Clash {
      site,
      frequency: a.transmits,
      transmitting_hop: one,
      receiving_hop: other,
    })
  }
}
