import ./samples { sample }

test "a network that keeps the rules is accepted as it is" {
  network = each(Network {}, sample("a", "", ""), sample("a c", "b d", "ab bc cd da ab2"))
  expect check(network).network == network
}

test "a hop has to use a pair from the band plan" {
  var network = sample("a", "b", "ab")
  network.band_plan.clear()
  expect check(network) fails :unknown_channel("ab", "c1")
}

test "a hop has to end at sites in the register" {
  expect check(sample("a", "", "ab")) fails :unknown_site("ab", "b")
  expect check(sample("", "b", "ab")) fails :unknown_site("ab", "a")
}

test "a hop's ends can't be on the same side" {
  expect check(sample("a b", "", "ab")) fails :same_side("ab")
  expect check(sample("", "a b", "ab")) fails :same_side("ab")
}

// The hops of the loop that the network is rejected with, in alphabetical order.
fn loop_in(network: Network) -> Text {
  _ = check(network) catch :odd_loop(legs) { return legs.map(leg => leg.hop).sorted().join(" ") }
  "accepted"
}

test "an odd loop is shown without the hops that lead to it" {
  expect loop_in(sample("a c", "b", "ab bc ca")) == "ab bc ca"
  expect loop_in(sample("x y b", "a c", "xy ya ab bc ca")) == "ab bc ca"
}

test "a hop from a site to itself is a loop of one" {
  expect loop_in(sample("a", "b", "ab aa")) == "aa"
}

test "the shorter of two loops is shown" {
  expect loop_in(sample("a c e", "b d f", "ab bc cd de ef fa ea")) == "ea ef fa"
}

test "a loop is shown even if an earlier conflict has none" {
  expect loop_in(sample("x y a c", "b", "xy ab bc ca")) == "ab bc ca"
}

test "an even loop with two conflicts only needs a flip" {
  expect check(sample("a b", "c d", "ab bc cd da")) fails :same_side("ab")
}

type Site = Int where 0 <= it < 7

// Bit n of `high_sites` is the side of site n.
fn keeps_rule(hops: [(Site, Site)], high_sites: Int) -> Bool {
  hops.all(((first, second)) => ((high_sites >> first) & 1) != ((high_sites >> second) & 1))
}

test "there's a loop exactly when no choice of sides would do" (
  hops: List<(Site, Site)>,
  high_sites: u8,
) {
  var high = "", low = "", hop_names = ""
  for site in 0..7 {
    if ((high_sites >> site) & 1) == 1 { high += " {site}" } else { low += " {site}" }
  }

  for i, (first, second) in hops { hop_names += " {first}{second}-{i}" }
  network = sample(high, low, hop_names)

  var can_be_mended = false
  for choice in 0..128 { can_be_mended = can_be_mended or keeps_rule(hops, choice) }

  if keeps_rule(hops, high_sites) {
    expect check(network).network == network
  } else if can_be_mended {
    expect check(network) fails :same_side(_)
  } else {
    expect check(network) fails :odd_loop(_)
    legs = find_odd_loop(network) else []
    expect Set.of(legs.map(leg => leg.from)).size == legs.size
  }
}
