pub module

// The things that a register lists. A Network may break any rule, as a draft does. Only a Register
// is known to keep them.

// A name is one word, so that it can be written in an amendment and safely printed.
pub type Name = Text where is_name(it)

pub fn is_name(word: Str) -> Bool {
  not word.is_empty()
    and not word.chars.any(char => char == '#' or char.is_space() or char.is_unsafe_to_print())
}

// The half of a channel pair that a radio transmits on.
pub type Side = low | high

pub table Side.opposite(self) -> Side {
  :low  => :high
  :high => :low
}

// Six places make it exact to the hertz.
pub type Megahertz = Decimal(6)

pub data ChannelPair { low: Megahertz, high: Megahertz } where 0 < low < high

pub fn ChannelPair.half(self, side: Side) -> Megahertz {
  match side {
    :low => @low
    :high => @high
  }
}

// A hop has a radio at each of two sites. Their order means nothing.
pub data Hop { first: Name, second: Name, channel: Name }

pub data Network {
  band_plan: Map<Name, ChannelPair> = Map(),
  sites: Map<Name, Side> = Map(),
  hops: Map<Name, Hop> = Map(),
}

pub spec fn Hop.ends_at(self, site: Name) -> Bool { @first == site or @second == site }

pub fn Hop.far_end(self, near: Name) -> Name {
  if near == @first { @second } else { @first }
}

// Whether both ends of the hop would transmit on the same side.
pub fn Network.has_conflict(self, hop: Hop) -> Bool {
  @sites.get(hop.first) == @sites.get(hop.second)
}
