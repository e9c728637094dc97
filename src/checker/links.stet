pub module

// An index of the hops at each site, for walking a network.

import ./network { Hop, Name, Network }

pub type Links { hops_by_site: Map<Name, Set<Name>> = Map() }

pub spec fn Links.lists(self, site: Name, name: Name) -> Bool {
  @hops_by_site.get(site) is some(hops) and hops.has(name)
}

// Each hop is listed at its two ends, and nowhere else.
pub spec fn Links.is_index_of(self, hops: Map<Name, Hop>) -> Bool {
  every site: Name {
    every name: Name {
      @lists(site, name) == (hops.get(name) is some(hop) and hop.ends_at(site))
    }
  }
}

pub fn Links.of(network: Network) -> Links {
  claim result.is_index_of(network.hops)

  var links = Links {}
  for name, hop in network.hops {
    invariant every site: Name {
      every other: Name {
        links.lists(site, other)
          == (not _rest.has(other) and network.hops.get(other) is some(done) and done.ends_at(site))
      }
    }

    links.add(name, hop)
  }

  links
}

pub fn Links.add(edit self, name: Name, hop: Hop) {
  claim every site: Name {
    every other: Name {
      @lists(site, other)
        == ((old self).lists(site, other) or (other == name and hop.ends_at(site)))
    }
  }

  @hops_by_site.get_or_insert(hop.first, Set()).add(name)
  @hops_by_site.get_or_insert(hop.second, Set()).add(name)
}

pub fn Links.remove(edit self, name: Name, hop: Hop) {
  claim every site: Name {
    every other: Name {
      @lists(site, other)
        == ((old self).lists(site, other) and not (other == name and hop.ends_at(site)))
    }
  }

  @hops_by_site[hop.first].swap_remove(name)
  @hops_by_site[hop.second].swap_remove(name)
}

// The names of the hops that end at the site, or none if no hop ever has.
pub fn Links.hops_at(self, site: Name) -> read Set<Name>? {
  claim every name: Name {
    (result is some(hops) and hops.has(name)) == @lists(site, name)
  }

  @hops_by_site.get(site)
}
