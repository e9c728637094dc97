pub module

// Sides alternate along a chain of hops, so a loop with an odd number of hops comes back to its
// first site on the other side. This module finds such a loop.

import ./links { Links }
import ./network { Name, Network }

// One hop of a loop, in the direction that the loop goes.
pub data Leg { hop: Name, from: Name, to: Name }

pub fn is_leg(network: Network, leg: Leg) -> Bool {
  hop = network.hops.get(leg.hop) else return false
  (hop.first == leg.from and hop.second == leg.to)
    or (hop.first == leg.to and hop.second == leg.from)
}

pub fn is_odd_loop(network: Network, legs: [Leg]) -> Bool {
  legs.size % 2 == 1
    and legs[legs.size - 1].to == legs[0].from
    and (legs.all(leg => is_leg(network, leg)))
    and every i in 1..legs.size { legs[i - 1].to == legs[i].from }
}

// Returns an odd loop if the network has one. Every hop has to end at sites in the network.
pub fn find_odd_loop(network: Network) -> List<Leg>? {
  claim if result is some(legs) { is_odd_loop(network, legs) }

  // Every odd loop has a hop that's in conflict, so the searches start from those. If just one hop
  // is, that also makes the loop the shortest.
  var search = Search { links: Links.of(network) }
  for _, hop in network.hops {
    if not network.has_conflict(hop) or search.visits.has(hop.first) { continue }
    legs = search.explore(network, hop.first) else continue
    if not is_odd_loop(network, legs) { panic("the search returned a false loop") }
    return legs
  }

  none
}

// A breadth-first search. A hop between two sites at the same depth closes an odd loop.
type Search { links: Links, visits: Map<Name, Visit> = Map() }
type Visit { depth: Int, arrived_by: Leg? }

fn Search.explore(edit self, network: Network, start: Name) -> List<Leg>? {
  var waiting = Deque<Name>()
  waiting.push_back(start)
  @visits[start] = Visit { depth: 0, arrived_by: none }
  while waiting.pop_front() is some(site) {
    depth = @visits[site].depth
    for hop in @links.hops_at(site) {
      leg = Leg { hop, from: site, to: network.hops[hop].far_end(site) }
      if @visits.get(leg.to) is some(visit) {
        if visit.depth == depth { return @loop_closed_by(leg) }
      } else {
        @visits[leg.to] = Visit { depth: depth + 1, arrived_by: leg }
        waiting.push_back(leg.to)
      }
    }
  }

  none
}

// Follows the search back from both ends of the leg, to the site where the two routes meet.
fn Search.loop_closed_by(self, closing: Leg) -> List<Leg> {
  var outward = List<Leg>(), homeward = List<Leg>()
  var near = closing.from, far = closing.to
  while near != far {
    to_near = @leg_to(near)
    to_far = @leg_to(far)
    near = to_near.from
    far = to_far.from
    outward.push(to_near)
    homeward.push(Leg { hop: to_far.hop, from: to_far.to, to: to_far.from })
  }

  outward.reversed() + [closing] + homeward
}

fn Search.leg_to(self, site: Name) -> Leg {
  @visits[site].arrived_by else panic("two routes of one length meet by the start")
}
