import checker/register { check }
import checker/samples { sample }

fn hop(first: Name, second: Name) -> Hop { Hop { first, second, channel: "c1" } }

const pair = ChannelPair { low: 17_727.5, high: 18_737.5 }

test "changes build a network and take it down, in any order" {
  built = draft(Network {}, [
    :add_hop("ab", hop("a", "b")),
    :add_site("a", :high),
    :add_site("b", :low),
    :add_channel("c1", pair),
  ]).network
  expect built == sample("a", "b", "ab")
  expect draft(built, [
    :remove_channel("c1"),
    :remove_site("a"),
    :remove_hop("ab"),
    :remove_site("b"),
  ]).network == Network {}
}

test "moving a channel changes just that hop" {
  var expected = sample("a", "b c", "ab ac")
  expected.hops["ab"].channel = "c2"
  expect draft(sample("a", "b c", "ab ac"), [:move_channel("ab", "c2")]).network == expected
}

test "a name can't be added twice, or changed if it's missing" {
  cases: List<(Change, Mistake)> = [
    (:add_channel("c1", pair), :already_exists(:channel, "c1")),
    (:add_site("a", :low), :already_exists(:site, "a")),
    (:add_hop("ab", hop("b", "a")), :already_exists(:hop, "ab")),
    (:remove_channel("x"), :not_found(:channel, "x")),
    (:remove_site("x"), :not_found(:site, "x")),
    (:remove_hop("x"), :not_found(:hop, "x")),
    (:move_channel("x", "c1"), :not_found(:hop, "x")),
    (:flip("x", :low), :not_found(:site, "x")),
  ]
  for (change, expected) in cases {
    _ = draft(sample("a", "b", "ab"), [:add_site("z", :low), change]) catch bad {
      expect bad == BadChange { index: 1, mistake: expected }
      continue
    }

    panic("a bad change was made")
  }
}

test "a flip turns over the sites that are tied to it, and no others" {
  network = sample("a c x", "b y", "ab bc xy")
  expect draft(network, [:flip("a", :low)]).network == sample("b x", "a c y", "ab bc xy")
  expect draft(network, [:flip("a", :high)]).network == network
}

test "a flip mends a hop between two networks, before or after it's added" {
  network = sample("a x", "b y", "ab xy")
  join = Change.add_hop("ax", hop("a", "x"))
  joined = sample("a y", "b x", "ab xy ax")
  expect check(draft(network, [join]).network) fails :same_side("ax")
  expect draft(network, [join, :flip("x", :low)]).network == joined
  expect draft(network, [:flip("x", :low), join]).network == joined
}

test "a flip doesn't cross a hop that was removed, or reach a site that's missing" {
  network = sample("a c", "b", "ab bc")
  expect draft(network, [:remove_hop("bc"), :flip("a", :low)]).network == sample("b c", "a", "ab")
  expect draft(network, [:remove_site("b"), :flip("a", :low)]).network == sample("c", "a", "ab bc")
}
