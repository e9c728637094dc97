// Which sites a flip or a join turns over. This module is only for claims, and shares no code with
// the draft.

import checker/network { Name, Network }
import checker/register { is_sound }

// A hop joins the two sites, and they're on opposite sides.
pub spec fn are_neighbors(network: Network, one: Name, other: Name) -> Bool {
  network.sites.has(one)
    and network.sites.has(other)
    and network.sites.get(one) != network.sites.get(other)
    and any _, hop in network.hops {
      (hop.first == one and hop.second == other) or (hop.first == other and hop.second == one)
    }
}

// A chain of such hops, which may be empty, leads from one site to the other.
pub spec fn is_tied(network: Network, from: Name, to: Name) -> Bool {
  any length: Length { is_tied_within(network, from, to, length.hops) }
}

spec data Length { hops: Int }

spec fn is_tied_within(network: Network, from: Name, to: Name, hops: Int) -> Bool {
  decreases hops

  if hops <= 0 { return from == to }
  any near: Name {
    is_tied_within(network, from, near, hops - 1) and are_neighbors(network, near, to)
  }
}

// The number of sites that are tied to this one, counting itself.
pub spec fn group_size(network: Network, site: Name) -> Int {
  network.sites.keys().count(other => is_tied(network, site, other))
}

// Every site that's tied to `site` has changed side, and nothing else has changed.
pub spec fn is_turned_over(before: Network, site: Name, after: Network) -> Bool {
  identical(after, Network { ..before, sites: after.sites }) and every other: Name {
    after.sites.has(other) == before.sites.has(other)
      and (after.sites.get(other) != before.sites.get(other)) == is_tied(before, site, other)
  }
}

// A flip never breaks a network that keeps the rules.
pub proof fn flip_breaks_nothing(before: Network, site: Name, after: Network) {
  require is_sound(before), is_turned_over(before, site, after)
  claim is_sound(after)

  prove every _, hop in before.hops {
    is_tied(before, site, hop.first) == is_tied(before, site, hop.second)
  } by {
    if is_tied(before, site, hop.first) { tie_extends(before, site, hop.first, hop.second) }
    if is_tied(before, site, hop.second) { tie_extends(before, site, hop.second, hop.first) }
  }
}

pub proof fn tied_to_itself(network: Network, site: Name) { claim is_tied(network, site, site) }

pub proof fn tie_extends(network: Network, from: Name, near: Name, to: Name) {
  require is_tied(network, from, near), are_neighbors(network, near, to)
  claim is_tied(network, from, to)

  prove every length: Length {
    if is_tied_within(network, from, near, length.hops) { is_tied(network, from, to) }
  } by {
    spec longer = Length { hops: max(length.hops, 0) + 1 }
    prove is_tied_within(network, from, near, longer.hops - 1)
    prove is_tied_within(network, from, to, longer.hops)
  }
}

// No tie leaves a group that has all of its own sites' neighbors.
pub proof fn ties_stay_inside(network: Network, group: Set<Name>, from: Name) {
  require group.has(from), has_all_neighbors(network, group)
  claim every to: Name {
    if is_tied(network, from, to) { group.has(to) }
  }

  prove every length: Length {
    every to: Name {
      if is_tied_within(network, from, to, length.hops) { group.has(to) }
    }
  } by {
    chain_stays_inside(network, group, from, length.hops)
  }
}

pub spec fn has_all_neighbors(network: Network, group: Set<Name>) -> Bool {
  every near: Name {
    every far: Name {
      if group.has(near) and are_neighbors(network, near, far) { group.has(far) }
    }
  }
}

proof fn chain_stays_inside(network: Network, group: Set<Name>, from: Name, hops: Int) {
  require group.has(from), has_all_neighbors(network, group)
  decreases hops
  claim every to: Name {
    if is_tied_within(network, from, to, hops) { group.has(to) }
  }

  if hops > 0 { chain_stays_inside(network, group, from, hops - 1) }
}

// Two sites that are both tied to a third are tied to each other.
pub proof fn ties_meet(network: Network, one: Name, other: Name, third: Name) {
  require is_tied(network, one, third), is_tied(network, other, third)
  claim is_tied(network, one, other)

  prove every length: Length {
    if is_tied_within(network, other, third, length.hops) { is_tied(network, one, other) }
  } by {
    chain_leads_back(network, one, other, third, length.hops)
  }
}

proof fn chain_leads_back(network: Network, one: Name, other: Name, third: Name, hops: Int) {
  require is_tied(network, one, third), is_tied_within(network, other, third, hops)
  decreases hops
  claim is_tied(network, one, other)

  if hops > 0 {
    prove every near: Name {
      if is_tied_within(network, other, near, hops - 1) and are_neighbors(network, near, third) {
        is_tied(network, one, other)
      }
    } by {
      tie_extends(network, one, third, near)
      chain_leads_back(network, one, other, near, hops - 1)
    }
  }
}

// All that a search has found is in the site's group.
pub spec fn is_part_of_group(network: Network, site: Name, found: Set<Name>) -> Bool {
  every other: Name {
    if found.has(other) { network.sites.has(other) and is_tied(network, site, other) }
  }
}

pub spec fn has_whole_group(network: Network, site: Name, found: Set<Name>) -> Bool {
  every other: Name {
    if is_tied(network, site, other) { found.has(other) }
  }
}

pub proof fn count_group(network: Network, site: Name, found: Set<Name>) {
  require is_part_of_group(network, site, found)
  claim found.size <= group_size(network, site)
  claim if has_whole_group(network, site, found) { found.size == group_size(network, site) }

  spec group = network.sites.keys().filter(other => is_tied(network, site, other))
  filter_is(network.sites.keys(), other => is_tied(network, site, other))
  pigeonhole(found.keys(), other => other, group)
  if has_whole_group(network, site, found) { pigeonhole(group, other => other, found.keys()) }
}
