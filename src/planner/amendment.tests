import checker/register { check }
import checker/samples { name, sample }

fn hop(first: Name, second: Name) -> Hop { Hop { first, second, channel: "c1" } }

const pair = ChannelPair { low: 17_727.5, high: 18_737.5 }

test "changes build a network and take it down, in any order" {
  built = draft(Network {}, [
    :add_hop("ab", hop("a", "b")),
    :add_site("a", :high),
    :add_site("b", :low),
    :add_channel("c1", pair),
  ]).network
  expect built == sample("a", "b", "ab")
  expect draft(built, [
    :remove_channel("c1"),
    :remove_site("a"),
    :remove_hop("ab"),
    :remove_site("b"),
  ]).network == Network {}
}

test "moving a channel changes just that hop" {
  var expected = sample("a", "b c", "ab ac")
  expected.hops["ab"].channel = "c2"
  expect draft(sample("a", "b c", "ab ac"), [:move_channel("ab", "c2")]).network == expected
}

test "a name can't be added twice, or changed if it's missing" {
  cases: List<(Change, Mistake)> = [
    (:add_channel("c1", pair), :already_exists(:channel, "c1")),
    (:add_site("a", :low), :already_exists(:site, "a")),
    (:add_hop("ab", hop("b", "a")), :already_exists(:hop, "ab")),
    (:join_hop("ab", hop("b", "z")), :already_exists(:hop, "ab")),
    (:remove_channel("x"), :not_found(:channel, "x")),
    (:remove_site("x"), :not_found(:site, "x")),
    (:remove_hop("x"), :not_found(:hop, "x")),
    (:move_channel("x", "c1"), :not_found(:hop, "x")),
    (:flip("x", :low), :not_found(:site, "x")),
  ]
  for (change, expected) in cases {
    _ = draft(sample("a", "b", "ab"), [:add_site("z", :low), change]) catch bad {
      expect bad == BadChange { index: 1, mistake: expected }
      continue
    }

    panic("a bad change was made")
  }
}

test "a flip turns over the sites that are tied to it, and no others" {
  network = sample("a c x", "b y", "ab bc xy")
  expect draft(network, [:flip("a", :low)]).network == sample("b x", "a c y", "ab bc xy")
  expect draft(network, [:flip("a", :high)]).network == network
}

test "a flip mends a hop between two networks, before or after it's added" {
  network = sample("a x", "b y", "ab xy")
  join = Change.add_hop("ax", hop("a", "x"))
  joined = sample("a y", "b x", "ab xy ax")
  expect check(draft(network, [join]).network) fails :same_side("ax")
  expect draft(network, [join, :flip("x", :low)]).network == joined
  expect draft(network, [:flip("x", :low), join]).network == joined
}

test "a flip doesn't cross a hop that was removed, or reach a site that's missing" {
  network = sample("a c", "b", "ab bc")
  expect draft(network, [:remove_hop("bc"), :flip("a", :low)]).network == sample("b c", "a", "ab")
  expect draft(network, [:remove_site("b"), :flip("a", :low)]).network == sample("c", "a", "ab bc")
}

// As in a sample, the hop is named after its two ends.
fn join_hop(ends: Str) -> Change {
  :join_hop(name(ends), hop(name(ends[..1]), name(ends[1..2])))
}

test "a join turns over the group with fewer sites, however many hops it has" {
  ends = each("ax", "xa")
  hops = "ab bc xy xy2 xy3"
  expect draft(sample("a c x z", "b y", hops), [join_hop(ends)]).network
    == sample("a c y z", "b x", "{hops} {ends}")
}

test "of two equal groups, a join turns over the second site's" {
  network = sample("a x", "b y", "ab xy")
  expect draft(network, [join_hop("ax")]).network == sample("a y", "b x", "ab xy ax")
  expect draft(network, [join_hop("xa")]).network == sample("b x", "a y", "ab xy xa")
}

test "a join turns nothing for opposite sides, one group or a missing site" {
  ends = each("ay", "ab2", "ac", "aa", "aq", "qa", "qr")
  expect draft(sample("a c x", "b y", "ab bc xy"), [join_hop(ends)]).network
    == sample("a c x", "b y", "ab bc xy {ends}")
}

test "a join counts the groups as earlier lines have left them" {
  network = sample("a c x z", "b y", "ab bc xy")
  expect draft(network, [:remove_hop("bc"), join_hop("xa")]).network
    == sample("b c x z", "a y", "ab xy xa")
  expect draft(network, [:remove_site("b"), join_hop("ax")]).network
    == sample("c x z", "a y", "ab bc xy ax")
  expect draft(network, [:add_hop("yz", hop("y", "z")), join_hop("xa")]).network
    == sample("b x z", "a c y", "ab bc xy yz xa")
}

test "a hop that's in conflict adds nothing to a join's groups" {
  expect draft(sample("a c x", "b y", "ab bc xy ax"), [join_hop("xa")]).network
    == sample("a c y", "b x", "ab bc xy ax xa")
  expect draft(sample("a c x", "b", "ab bc xc"), [join_hop("ax")]).network
    == sample("a c", "b x", "ab bc xc ax")
}

// Adds a chain of sites. For the prefix "a" they're a0, a1 and so on, and a0 is high.
fn add_chain(edit network: Network, prefix: Str, size: Int) {
  for i in 0..size {
    site = name("{prefix}{i}")
    network.sites[site] = if i % 2 == 0 { :high } else { :low }
    if i > 0 { network.hops[site] = hop(name("{prefix}{i - 1}"), site) }
  }
}

test "a join tells which group is smaller at any size, even by one site" {
  for first_size in 1..=18 {
    for second_size in 1..=18 {
      var network = Network {}
      add_chain(edit network, "a", first_size)
      add_chain(edit network, "b", second_size)
      after = draft(network, [:join_hop("ab", hop("a0", "b0"))]).network

      smaller = if first_size < second_size { "a" } else { "b" }
      for site, side in network.sites {
        expect (after.sites[site] != side) == site.starts_with(smaller)
      }
    }
  }
}

test "a join within one group turns nothing, however far apart its sites are" {
  for size in 1..=35 {
    var network = Network {}
    add_chain(edit network, "a", size)
    for far in 0..size {
      expect draft(network, [:join_hop("x", hop("a0", name("a{far}")))]).network.sites
        == network.sites
    }
  }
}
