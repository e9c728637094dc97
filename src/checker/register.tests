import random
import ./network { Hop }
import ./samples { name, sample }

test "a network that keeps the rules is accepted as it is" {
  network = each(Network {}, sample("a", "", ""), sample("a c", "b d", "ab bc cd da ab2"))
  expect check(network).network == network
}

test "a hop has to use a pair from the band plan" {
  var network = sample("a", "b", "ab")
  network.band_plan.clear()
  expect check(network) fails :unknown_channel("ab", "c1")
}

test "a hop has to end at sites in the register" {
  expect check(sample("a", "", "ab")) fails :unknown_site("ab", "b")
  expect check(sample("", "b", "ab")) fails :unknown_site("ab", "a")
}

test "a hop's ends can't be on the same side" {
  expect check(sample("a b", "", "ab")) fails :same_side("ab")
  expect check(sample("", "a b", "ab")) fails :same_side("ab")
}

// The hops of the loop that the network is rejected with, in alphabetical order.
fn loop_in(network: Network) -> Text {
  _ = check(network) catch :odd_loop(legs) { return legs.map(leg => leg.hop).sorted().join(" ") }
  "accepted"
}

test "an odd loop is shown without the hops that lead to it" {
  expect loop_in(sample("a c", "b", "ab bc ca")) == "ab bc ca"
  expect loop_in(sample("x y b", "a c", "xy ya ab bc ca")) == "ab bc ca"
}

test "a hop from a site to itself is a loop of one" {
  expect loop_in(sample("a", "b", "ab aa")) == "aa"
}

test "the shorter of two loops is shown" {
  expect loop_in(sample("a c e", "b d f", "ab bc cd de ef fa ea")) == "ea ef fa"
}

test "a loop is shown even if an earlier conflict has none" {
  expect loop_in(sample("x y a c", "b", "xy ab bc ca")) == "ab bc ca"
}

test "an even loop with two conflicts only needs a flip" {
  expect check(sample("a b", "c d", "ab bc cd da")) fails :same_side("ab")
}

type Site = Int where 0 <= it < 7

// Bit n of `high_sites` is the side of site n.
fn keeps_rule(hops: [(Site, Site)], high_sites: Int) -> Bool {
  hops.all(((first, second)) => ((high_sites >> first) & 1) != ((high_sites >> second) & 1))
}

test "there's a loop exactly when no choice of sides would do" (
  hops: List<(Site, Site)>,
  high_sites: u8,
) {
  var high = "", low = "", hop_names = ""
  for site in 0..7 {
    if ((high_sites >> site) & 1) == 1 { high += " {site}" } else { low += " {site}" }
  }

  for i, (first, second) in hops { hop_names += " {first}{second}-{i}" }
  network = sample(high, low, hop_names)

  var can_be_mended = false
  for choice in 0..128 { can_be_mended = can_be_mended or keeps_rule(hops, choice) }

  if keeps_rule(hops, high_sites) {
    expect check(network).network == network
  } else if can_be_mended {
    expect check(network) fails :same_side(_)
  } else {
    expect check(network) fails :odd_loop(_)
    legs = find_odd_loop(network) else []
    expect Set.of(legs.map(leg => leg.from)).size == legs.size
  }
}

// The proofs don't say that the search ends without a panic, or that its loop is a simple one. So
// this tries it on long, branching chains that are in three pieces of 20 sites, and have a few
// cross-links.
test "a loop in a larger network passes each site once" (seed: Int) {
  var rng = random.new(seed), network = sample("", "", "")
  var depth = List<Int>()
  for site in 0..60 {
    network.sites[name("s{site}")] = if rng.below(2) == 0 { :high } else { :low }
    if site % 20 == 0 {
      depth.push(0)
      continue
    }

    parent = max(site - 1 - rng.below(3), site / 20 * 20)
    depth.push(depth[parent] + 1)
    network.hops[name("t{site}")] = hop_between(parent, site)
  }

  var has_odd_loop = false
  for link in 0..3 {
    first = rng.below(60)
    second = first / 20 * 20 + rng.below(20)
    network.hops[name("x{link}")] = hop_between(first, second)
    if depth[first] % 2 == depth[second] % 2 { has_odd_loop = true }
  }

  legs = find_odd_loop(network) else []
  expect legs.is_empty() == not has_odd_loop
  expect Set.of(legs.map(leg => leg.from)).size == legs.size
}

fn hop_between(first: Int, second: Int) -> Hop {
  Hop { first: name("s{first}"), second: name("s{second}"), channel: "c1" }
}
