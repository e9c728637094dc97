pub module

// Sides alternate along a chain of hops, so a loop with an odd number of hops comes back to its
// first site on the other side. This module finds such a loop.

import ./links { Links }
import ./network { Hop, Name, Network }

// One hop of a loop, in the direction that the loop goes.
pub data Leg { hop: Name, from: Name, to: Name }

spec fn is_leg(network: Network, leg: Leg) -> Bool {
  hop = network.hops.get(leg.hop) else return false
  (hop.first == leg.from and hop.second == leg.to)
    or (hop.first == leg.to and hop.second == leg.from)
}

pub spec fn is_odd_loop(network: Network, legs: [Leg]) -> Bool {
  legs.size % 2 == 1
    and legs[legs.size - 1].to == legs[0].from
    and (legs.all(leg => is_leg(network, leg)))
    and every i in 1..legs.size { legs[i - 1].to == legs[i].from }
}

// No loop of hops forces a conflict.
pub spec fn has_no_odd_loop(network: Network) -> Bool {
  every legs: List<Leg> { not is_odd_loop(network, legs) }
}

// Returns an odd loop if the network has one. Every hop has to end at sites in the network.
pub fn find_odd_loop(network: Network) -> List<Leg>? {
  proved require every _, hop in network.hops {
    network.sites.has(hop.first) and network.sites.has(hop.second)
  }

  claim if result is some(legs) { is_odd_loop(network, legs) }
  claim if result is none { has_no_odd_loop(network) }

  // Every odd loop has a hop that's in conflict, so the searches start from those. If just one hop
  // is, that also makes the loop the shortest.
  var search = Search { links: Links.of(network) }
  for _, hop in network.hops {
    invariant search.links.is_index_of(network.hops) and is_tree(network, search.visits)
    invariant is_explored(network, search.visits, [])
    invariant every name, done in network.hops {
      _rest.has(name) or not network.has_conflict(done) or search.visits.has(done.first)
    }

    if not network.has_conflict(hop) or search.visits.has(hop.first) { continue }
    if search.explore(network, hop.first) is some(legs) { return legs }
  }

  proof search_rules_out_loops(network, search.visits)
  none
}

// A breadth-first search. A hop between two sites at the same depth closes an odd loop.
type Search { links: Links, visits: Map<Name, Visit> = Map() }
type Visit { depth: Int, arrived_by: Leg? }

fn Search.explore(edit self, network: Network, start: Name) -> List<Leg>? {
  proved require @links.is_index_of(network.hops), not @visits.has(start)
  proved require is_explored(network, @visits, []), is_tree(network, @visits)
  claim identical(@links, old @links) and is_tree(network, @visits)
  claim if result is some(legs) { is_odd_loop(network, legs) }
  claim if result is none { is_explored(network, @visits, []) and @visits.has(start) }
  claim every site: Name {
    if (old @visits).has(site) { @visits.has(site) }
  }

  var waiting = Deque<Name>()
  waiting.push_back(start)
  @visits[start] = Visit { depth: 0, arrived_by: none }
  while waiting.pop_front() is some(site) {
    invariant identical(@links, old @links) and is_tree(network, @visits)
    invariant @visits.has(start) and every other: Name {
      if (old @visits).has(other) { @visits.has(other) }
    }

    invariant is_explored(network, @visits, waiting.items())
    invariant is_in_depth_order(@visits, waiting.items())

    depth = @visits[site].depth
    hops = @links.hops_at(site) else continue
    for hop in hops {
      invariant identical(@links, old @links) and is_tree(network, @visits)
      invariant @visits.has(start) and every other: Name {
        if (old @visits).has(other) { @visits.has(other) }
      }

      invariant @visits.get(site) is some(here) and here.depth == depth
      invariant is_explored(network, @visits, [site] + waiting.items())
      invariant is_in_depth_order(@visits, [site] + waiting.items())
      invariant every done, ends in network.hops {
        if ends.ends_at(site) and not _rest.has(done) { changes_parity(@visits, ends) }
      }

      leg = Leg { hop, from: site, to: network.hops[hop].far_end(site) }
      if @visits.get(leg.to) is some(visit) {
        if visit.depth == depth { return @loop_closed_by(proof_only(network), leg) }
      } else {
        @visits[leg.to] = Visit { depth: depth + 1, arrived_by: leg }
        waiting.push_back(leg.to)
      }
    }
  }

  none
}

// Follows the search back from both ends of the leg, to the site where the two routes meet.
fn Search.loop_closed_by(self, network: ProofOnly<Network>, closing: Leg) -> List<Leg> {
  proved require is_tree(network, @visits), is_leg(network, closing)
  claim is_odd_loop(network, result)

  var outward = List<Leg>(), homeward = List<Leg>()
  var near = closing.from, far = closing.to
  while near != far {
    invariant outward.size == homeward.size
    invariant every i, leg in outward {
      is_leg(network, leg) and leg.to == if i == 0 { closing.from } else { outward[i - 1].from }
    }

    invariant every i, leg in homeward {
      is_leg(network, leg) and leg.from == if i == 0 { closing.to } else { homeward[i - 1].to }
    }

    invariant near == (outward.last()?.from else closing.from)
    invariant far == (homeward.last()?.to else closing.to)

    to_near = @leg_to(near)
    to_far = @leg_to(far)
    near = to_near.from
    far = to_far.from
    outward.push(to_near)
    homeward.push(Leg { hop: to_far.hop, from: to_far.to, to: to_far.from })
  }

  outward.reversed() + [closing] + homeward
}

fn Search.leg_to(self, site: Name) -> Leg {
  @visits[site].arrived_by else panic("two routes of one length meet by the start")
}

// Each site that the search arrived at, it reached by a hop of the network.
spec fn is_tree(network: Network, visits: Map<Name, Visit>) -> Bool {
  every site, visit in visits {
    if visit.arrived_by is some(leg) { leg.to == site and is_leg(network, leg) }
  }
}

// The search reached one end of the hop at an even depth, and the other at an odd one.
spec fn changes_parity(visits: Map<Name, Visit>, hop: Hop) -> Bool {
  visits.get(hop.first) is some(a)
    and visits.get(hop.second) is some(b)
    and (a.depth == b.depth + 1 or b.depth == a.depth + 1)
}

// That's true of every hop at a site that has been visited, unless the site is still waiting.
spec fn is_explored(network: Network, visits: Map<Name, Visit>, waiting: [Name]) -> Bool {
  every _, hop in network.hops {
    changes_parity(visits, hop)
      or ((not visits.has(hop.first) or waiting.has(hop.first))
        and (not visits.has(hop.second) or waiting.has(hop.second)))
  }
}

// The waiting sites are at two depths at most, and the shallower come first.
spec fn is_in_depth_order(visits: Map<Name, Visit>, waiting: [Name]) -> Bool {
  (every site in waiting { visits.has(site) }) and every j in 0..waiting.size {
    every i in 0..j {
      visits[waiting[i]].depth <= visits[waiting[j]].depth <= visits[waiting[i]].depth + 1
    }
  }
}

// A choice of sides that would do: by depth where the search went, and as they are elsewhere.
spec fn would_be_high(network: Network, visits: Map<Name, Visit>, site: Name) -> Bool {
  if visits.get(site) is some(visit) {
    visit.depth % 2 == 0
  } else {
    network.sites.get(site) == :high
  }
}

proof fn search_rules_out_loops(network: Network, visits: Map<Name, Visit>) {
  require every _, hop in network.hops {
    network.sites.has(hop.first) and network.sites.has(hop.second)
  }

  require is_explored(network, visits, [])
  require every _, hop in network.hops { not network.has_conflict(hop) or visits.has(hop.first) }
  claim has_no_odd_loop(network)

  prove every legs: List<Leg> { not is_odd_loop(network, legs) } by {
    if is_odd_loop(network, legs) {
      sides_alternate(network, legs, legs.size - 1, site => would_be_high(network, visits, site))
    }
  }
}

// If every hop joins a high site to a low one, the sites along a loop take turns.
pub proof fn sides_alternate(network: Network, legs: [Leg], at: Int, is_high: fn(Name) -> Bool) {
  require every _, hop in network.hops { is_high(hop.first) != is_high(hop.second) }
  require is_odd_loop(network, legs), 0 <= at < legs.size
  claim (is_high(legs[at].to) == is_high(legs[0].from)) == (at % 2 == 1)

  if at > 0 { sides_alternate(network, legs, at - 1, is_high) }
}
