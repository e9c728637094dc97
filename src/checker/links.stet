pub module

// An index of the hops at each site, for walking a network.

import ./network { Hop, Name, Network }

pub type Links { hops_by_site: Map<Name, Set<Name>> = Map() }

pub fn Links.of(network: Network) -> Links {
  var links = Links {}
  for name, hop in network.hops { links.add(name, hop) }
  links
}

pub fn Links.add(edit self, name: Name, hop: Hop) {
  @hops_by_site.get_or_insert(hop.first, Set()).add(name)
  @hops_by_site.get_or_insert(hop.second, Set()).add(name)
}

pub fn Links.remove(edit self, name: Name, hop: Hop) {
  @hops_by_site[hop.first].swap_remove(name)
  @hops_by_site[hop.second].swap_remove(name)
}

// The names of the hops that end at the site.
pub fn Links.hops_at(self, site: Name) -> List<Name> {
  if @hops_by_site.get(site) is some(hops) { hops.keys() } else { [] }
}
