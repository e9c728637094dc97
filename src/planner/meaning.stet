// What an amendment means, as README.md gives it. This module is only for claims, and shares no
// code with the draft.

import checker/network { ChannelPair, Hop, Name, Network, Side }
import checker/register { is_sound }
import ./amendment { Change }
import ./ties { group_size, is_tied, is_turned_over }

// Making all of the changes, in order, takes the network from `before` to `after`.
pub spec fn is_amended(before: Network, changes: [Change], after: Network) -> Bool {
  last = changes.last() else return identical(after, before)
  any middle: Network {
    is_amended(before, changes[..changes.size - 1], middle)
      and can_make(middle, last)
      and is_made(middle, last, after)
  }
}

// The changes before this one can be made, and then it can't.
pub spec fn is_stuck_at(before: Network, changes: [Change], index: Int) -> Bool {
  0 <= index < changes.size and any middle: Network {
    is_amended(before, changes[..index], middle) and not can_make(middle, changes[index])
  }
}

// Each site ends on the side of the last flip that names it, unless it's removed after that.
pub spec fn keeps_flips(changes: [Change], after: Network) -> Bool {
  every index in 0..changes.size { not is_undone(changes, index, after) }
}

pub spec fn is_undone(changes: [Change], index: Int, after: Network) -> Bool {
  0 <= index < changes.size
    and changes[index] is :flip(site, side)
    and after.sites.get(site) != side
    and every later in index + 1..changes.size { not flips_or_removes(changes[later], site) }
}

pub spec fn flips_or_removes(change: Change, site: Name) -> Bool {
  match change {
    :flip(name, _) | :remove_site(name) => name == site
    else => false
  }
}

// A name has to be new to be added, and has to exist to be changed.
pub spec fn can_make(network: Network, change: Change) -> Bool {
  match change {
    :add_channel(name, _) => not network.band_plan.has(name)
    :remove_channel(name) => network.band_plan.has(name)
    :add_site(name, _) => not network.sites.has(name)
    :remove_site(name) | :flip(name, _) => network.sites.has(name)
    :add_hop(name, _) | :join_hop(name, _) => not network.hops.has(name)
    :remove_hop(name) | :move_channel(name, _) => network.hops.has(name)
  }
}

pub spec fn is_made(before: Network, change: Change, after: Network) -> Bool {
  match change {
    :add_channel(name, pair) => sets_channel(before, name, pair, after)
    :remove_channel(name) => sets_channel(before, name, none, after)
    :add_site(name, side) => sets_site(before, name, side, after)
    :remove_site(name) => sets_site(before, name, none, after)
    :add_hop(name, hop) => sets_hop(before, name, hop, after)
    :remove_hop(name) => sets_hop(before, name, none, after)
    :move_channel(name, channel) =>
      before.hops.get(name) is some(hop) and sets_hop(before, name, Hop { ..hop, channel }, after)
    :flip(name, side) => if before.sites.get(name) == side {
      identical(after, before)
    } else {
      is_turned_over(before, name, after)
    }
    :join_hop(name, hop) => {
      turned = Network { ..before, sites: after.sites }
      gives_way(before, hop, turned) and sets_hop(turned, name, hop, after)
    }
  }
}

// The smaller of a new hop's groups is turned over, or the second if they're equal. Nothing is,
// unless its sites both exist, on the same side and in different groups.
spec fn gives_way(before: Network, hop: Hop, after: Network) -> Bool {
  if needs_turn(before, hop) {
    is_turned_over(before, smaller_end(before, hop), after)
  } else {
    identical(after, before)
  }
}

pub spec fn needs_turn(network: Network, hop: Hop) -> Bool {
  network.sites.get(hop.first) is some(side)
    and network.sites.get(hop.second) == side
    and not is_tied(network, hop.first, hop.second)
}

pub spec fn smaller_end(network: Network, hop: Hop) -> Name {
  if group_size(network, hop.first) < group_size(network, hop.second) {
    hop.first
  } else {
    hop.second
  }
}

// Each of these sets or removes one entry, and changes nothing else.

spec fn sets_channel(before: Network, name: Name, pair: ChannelPair?, after: Network) -> Bool {
  identical(after, Network { ..before, band_plan: after.band_plan }) and every key: Name {
    after.band_plan.get(key) == if key == name { pair } else { before.band_plan.get(key) }
  }
}

spec fn sets_site(before: Network, name: Name, side: Side?, after: Network) -> Bool {
  identical(after, Network { ..before, sites: after.sites }) and every key: Name {
    after.sites.get(key) == if key == name { side } else { before.sites.get(key) }
  }
}

spec fn sets_hop(before: Network, name: Name, hop: Hop?, after: Network) -> Bool {
  identical(after, Network { ..before, hops: after.hops }) and every key: Name {
    after.hops.get(key) == if key == name { hop } else { before.hops.get(key) }
  }
}

// What a planner relies on when adding a hop, whichever group gives way.

pub proof fn add_hop_turns_nothing(before: Network, name: Name, hop: Hop, after: Network) {
  require is_made(before, :add_hop(name, hop), after)
  claim after.sites == before.sites
}

// If any site changes, just one end of the hop does, along with its whole group and nothing else.
pub proof fn join_turns_one_group_at_most(before: Network, name: Name, hop: Hop, after: Network) {
  require is_made(before, :join_hop(name, hop), after)
  claim after.sites == before.sites
    or turns_just(before, hop.first, hop.second, after)
    or turns_just(before, hop.second, hop.first, after)

  if is_tied(before, hop.second, hop.first) {
    ties.ties_meet(before, hop.first, hop.second, hop.first)
  }
}

spec fn turns_just(before: Network, turned: Name, kept: Name, after: Network) -> Bool {
  after.sites.get(kept) == before.sites.get(kept) and every site: Name {
    (after.sites.get(site) != before.sites.get(site)) == is_tied(before, turned, site)
  }
}

// A join between two groups keeps the rules at the first try, whichever sides its sites were on.
pub proof fn join_needs_no_flip(before: Network, name: Name, hop: Hop, after: Network) {
  require is_sound(before), is_made(before, :join_hop(name, hop), after)
  require before.sites.has(hop.first),
    before.sites.has(hop.second),
    before.band_plan.has(hop.channel)
  require not is_tied(before, hop.first, hop.second)
  claim is_sound(after)

  join_turns_one_group_at_most(before, name, hop, after)
  if needs_turn(before, hop) {
    ties.tied_to_itself(before, smaller_end(before, hop))
    ties.flip_breaks_nothing(before, smaller_end(before, hop), Network {
      ..before,
      sites: after.sites,
    })
  }
}
