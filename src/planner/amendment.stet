// An amendment is a list of changes. They're made in order on a draft, and the rules are only
// checked at the end, so a change may break a rule that a later one mends.

import checker/links { Links }
import checker/network { ChannelPair, Hop, Name, Network, Side }
import ./meaning {
  can_make, flips_or_removes, is_amended, is_made, is_stuck_at, is_undone, keeps_flips, needs_turn,
  smaller_end,
}
import ./ties { are_neighbors, has_whole_group, is_part_of_group, is_tied, is_turned_over }

pub type Change =
  | add_channel(channel: Name, pair: ChannelPair)
  | remove_channel(channel: Name)
  | add_site(site: Name, side: Side)
  | remove_site(site: Name)
  | add_hop(name: Name, hop: Hop)
  | remove_hop(name: Name)
  | move_channel(hop: Name, channel: Name)
  // It names the side so that a flip that's run again after a crash doesn't undo itself.
  | flip(site: Name, side: Side)
  // Adds a hop, after turning over the smaller of its sites' groups if they're on the same side.
  | join_hop(name: Name, hop: Hop)

pub type Kind = channel | site | hop

// A change that can't be made at all.
pub type Mistake = already_exists(Kind, Name) | not_found(Kind, Name)

pub data BadChange { index: Int, mistake: Mistake }

pub data Outcome {
  network: Network,
  // For each site that a flip names, the index of the last change that set its side: a flip that
  // named it, or a flip or a join that turned it over.
  side_set_by: Map<Name, Int>,
}

// Returns the network as the amendment would leave it, which has yet to be checked.
pub fn draft(network: Network, changes: [Change]) -> Outcome fails BadChange {
  claim if succeeds { is_amended(network, changes, result.network) }
  claim if fails BadChange { index, .. } { is_stuck_at(network, changes, index) }

  // A site keeps its side unless it's removed, or hops lead to it from a site that a flip or a join
  // names.
  claim if succeeds {
    every region: Set<Name> {
      if contains_flips(region, network, changes) {
        keeps_sides_outside(region, network, changes, result.network)
      }
    }
  }

  var work = Draft { network, links: Links.of(network) }
  for index, change in changes {
    invariant is_amended(network, changes[..index], work.network)
    invariant every region: Set<Name> {
      if contains_flips(region, network, changes) {
        is_cut_off(region, work.network)
          and keeps_sides_outside(region, network, changes, work.network)
      }
    }

    work.apply(index, change) catch mistake { fail BadChange { index, mistake } }
  }

  Outcome { network: work.network, side_set_by: work.side_set_by }
}

// Returns the index of the first flip whose site ends on the other side, with no later change
// flipping that site by name or removing it.
pub fn find_undone_flip(changes: [Change], after: Network) -> Int? {
  claim (result is none) == keeps_flips(changes, after)
  claim if result is some(first) {
    is_undone(changes, first, after)
      and every index in 0..first { not is_undone(changes, index, after) }
  }

  var first: Int? = none, named_later = Set<Name>()
  for index, change in reverse changes {
    invariant every site: Name {
      named_later.has(site)
        == any later in index..changes.size { flips_or_removes(changes[later], site) }
    }

    invariant if first is some(found) { index <= found and is_undone(changes, found, after) }
    invariant every other in index..(first else changes.size) {
      not is_undone(changes, other, after)
    }

    match change {
      :flip(site, side) => {
        if not named_later.has(site) and after.sites.get(site) != side { first = index }
        named_later.add(site)
      }
      :remove_site(site) => named_later.add(site)
      else => {}
    }
  }

  first
}

// Every flip and every join names only sites in the region, and no hop leaves it, whether old or
// new.
spec fn contains_flips(region: Set<Name>, network: Network, changes: [Change]) -> Bool {
  is_cut_off(region, network) and every change in changes { stays_inside(region, change) }
}

spec fn is_cut_off(region: Set<Name>, network: Network) -> Bool {
  every _, hop in network.hops { region.has(hop.first) == region.has(hop.second) }
}

spec fn stays_inside(region: Set<Name>, change: Change) -> Bool {
  match change {
    :flip(site, _) => region.has(site)
    :add_hop(_, hop) => region.has(hop.first) == region.has(hop.second)
    :join_hop(_, hop) => region.has(hop.first) and region.has(hop.second)
    else => true
  }
}

spec fn keeps_sides_outside(
  region: Set<Name>,
  before: Network,
  changes: [Change],
  after: Network,
) -> Bool {
  every site, side in before.sites {
    region.has(site) or changes.has(:remove_site(site)) or after.sites.get(site) == side
  }
}

proof fn ties_stay_in_regions(network: Network, site: Name) {
  claim every region: Set<Name> {
    if is_cut_off(region, network) and region.has(site) { has_whole_group(network, site, region) }
  } by {
    ties.ties_stay_inside(network, region, site)
  }
}

type Draft { network: Network, links: Links, side_set_by: Map<Name, Int> = Map() }
  claim @links.is_index_of(@network.hops)

fn Draft.apply(edit self, index: Int, change: Change) fails Mistake {
  claim succeeds == can_make(old @network, change)
  claim if succeeds { is_made(old @network, change, @network) }
  claim every region: Set<Name> {
    if succeeds and is_cut_off(region, old @network) and stays_inside(region, change) {
      is_cut_off(region, @network) and keeps_sides_outside(region, old @network, [change], @network)
    }
  }

  match change {
    :add_channel(channel, pair) => add(edit @network.band_plan, :channel, channel, pair)
    :remove_channel(channel) => _ = remove(edit @network.band_plan, :channel, channel)
    :add_site(site, side) => add(edit @network.sites, :site, site, side)
    :remove_site(site) => _ = remove(edit @network.sites, :site, site)
    :add_hop(name, hop) => @add_hop(name, hop)
    :remove_hop(name) => @links.remove(name, remove(edit @network.hops, :hop, name))
    :move_channel(name, channel) => {
      edit hop = @network.hops.get(name) else fail Mistake.not_found(:hop, name)
      hop.channel = channel
    }
    :flip(site, side) => {
      proof ties_stay_in_regions(@network, site)
      @flip(index, site, side)
    }
    :join_hop(name, hop) => {
      if @site_to_turn(hop) is some(site) {
        proof ties_stay_in_regions(@network, site)
        @turn_over(index, site)
      }

      @add_hop(name, hop)
    }
  }
}

fn add<V>(edit entries: Map<Name, V>, kind: Kind, name: Name, take value: V) fails Mistake {
  if entries.has(name) { fail Mistake.already_exists(kind, name) }
  entries[name] = value
}

fn remove<V>(edit entries: Map<Name, V>, kind: Kind, name: Name) -> V fails Mistake {
  entries.swap_remove(name) else fail Mistake.not_found(kind, name)
}

fn Draft.add_hop(edit self, name: Name, hop: Hop) fails Mistake {
  add(edit @network.hops, :hop, name, hop)
  @links.add(name, hop)
}

// Puts the site on the side, and turns over every site that's tied to it.
fn Draft.flip(edit self, index: Int, site: Name, side: Side) fails Mistake {
  claim succeeds == (old @network).sites.has(site)
  claim if fails or (old @network).sites.get(site) == side {
    identical(@network, old @network)
  } else {
    is_turned_over(old @network, site, @network)
  }

  current = @network.sites.get(site) else fail Mistake.not_found(:site, site)
  @side_set_by[site] = index
  if current != side { @turn_over(index, site) }
}

// Returns the end of a new hop whose group has to give way, if either does.
fn Draft.site_to_turn(self, hop: Hop) -> Name? {
  claim (result is not none) == needs_turn(@network, hop)
  claim if result is some(site) { site == smaller_end(@network, hop) }

  if not @network.sites.has(hop.first) or not @network.has_conflict(hop) { return none }

  // The searches go further each time, until they meet or one has a whole group. So the cost goes
  // by the smaller group, and an import doesn't walk its whole network at each line.
  var limit = 2
  loop {
    invariant limit >= 2

    firsts = @tied_sites(hop.first, limit)
    seconds = @tied_sites(hop.second, limit)
    prove every site in seconds {
      if firsts.has(site) { is_tied(@network, hop.first, hop.second) }
    } by {
      ties.ties_meet(@network, hop.first, hop.second, site)
    }

    if firsts.has_any(seconds) { return none }

    prove if is_tied(@network, hop.first, hop.second) {
      is_tied(@network, hop.second, hop.first)
    } by {
      ties.ties_meet(@network, hop.second, hop.first, hop.second)
    }

    proof ties.count_group(@network, hop.first, firsts)
    proof ties.count_group(@network, hop.second, seconds)
    if firsts.size < seconds.size { return hop.first }
    if seconds.size < limit { return hop.second }
    limit *= 2
  }
}

fn Draft.turn_over(edit self, index: Int, site: Name) {
  proved require @network.sites.has(site)
  claim is_turned_over(old @network, site, @network)

  group = @tied_sites(site)
  for tied in group {
    invariant every other: Name {
      @network.sites.has(other) == (old @network).sites.has(other)
        and (@network.sites.get(other) != (old @network).sites.get(other))
          == (group.has(other) and not _rest.has(other))
    }

    @network.sites[tied] = @network.sites[tied].opposite()
    if edit @side_set_by.get(tied) is some(setter) { setter = index }
  }
}

// Returns the site and those that are tied to it, but stops once it has `limit` of them.
fn Draft.tied_sites(self, site: Name, limit: Int = Int.max_value()) -> Set<Name> {
  proved require @network.sites.has(site), limit >= 2
  claim result.has(site) and result.size <= limit
  claim is_part_of_group(@network, site, result)
  claim if result.size < limit { has_whole_group(@network, site, result) }

  var found = Set.of([site]), explored = 0
  proof ties.tied_to_itself(@network, site)
  while explored < found.size {
    invariant found.has(site) and found.size < limit and is_part_of_group(@network, site, found)
    invariant is_explored(@network, found, explored)

    near = copy found.key_at(explored)
    other_side = @network.sites[near].opposite()
    if @links.hops_at(near) is some(names) {
      for name in names {
        invariant found.has(site) and found.size < limit and is_part_of_group(@network, site, found)
        invariant is_explored(@network, found, explored)
        invariant explored < found.size and found.keys()[explored] == near
        invariant every done, hop in @network.hops {
          if hop.ends_at(near)
              and not _rest.has(done)
              and @network.sites.get(hop.far_end(near)) == other_side {
            found.has(hop.far_end(near))
          }
        }

        far = @network.hops[name].far_end(near)

        // A hop that's in conflict ties nothing, so that flipping one of its ends mends it.
        if @network.sites.get(far) == other_side {
          proof ties.tie_extends(@network, site, near, far)
          found.add(far)
        }

        if found.size == limit { return found }
      }
    }

    prove every far: Name {
      if are_neighbors(@network, near, far) { found.has(far) }
    }

    explored += 1
  }

  proof ties.ties_stay_inside(@network, found, site)
  found
}

// The neighbors of the first `count` sites that were found have been found too.
spec fn is_explored(network: Network, found: Set<Name>, count: Int) -> Bool {
  0 <= count <= found.size and every at in 0..count {
    every far: Name {
      if are_neighbors(network, found.keys()[at], far) { found.has(far) }
    }
  }
}
