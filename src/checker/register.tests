import ./samples { sample }

test "a network that keeps the rules is accepted as it is" {
  network = each(Network {}, sample("a", "", ""), sample("a c", "b d", "ab bc cd da ab2"))
  expect check(network).network == network
}

test "a hop has to use a pair from the band plan" {
  var network = sample("a", "b", "ab")
  network.band_plan.clear()
  expect check(network) fails :unknown_channel("ab", "c1")
}

test "a hop has to end at sites in the register" {
  expect check(sample("a", "", "ab")) fails :unknown_site("ab", "b")
  expect check(sample("", "b", "ab")) fails :unknown_site("ab", "a")
}

test "a hop's ends can't be on the same side" {
  expect check(sample("a b", "", "ab")) fails :same_side("ab")
  expect check(sample("", "a b", "ab")) fails :same_side("ab")
}
