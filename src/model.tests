// A slow model of the register, written from the spec's words. It shares no code with the program,
// and thinks in radios: a hop has a high one and a low one, and a site mustn't have both kinds.

pub type Site = Int where 0 <= it < 6
pub type Channel = Int where 0 <= it < 3
pub type HopId = Int where 0 <= it < 8

// Every site and the first two channels are always there, and `add_hop` replaces any hop of that
// name, so that most steps reach the rules.
pub type Step = add_hop(HopId, Site, Site) | remove_hop(HopId) | move(HopId, Channel) | flip(Site)

pub data ModelHop { ends: (Site, Site), channel: Channel }

pub data Model {
  is_high: List<Bool> = [true, false, true, false, true, false],
  hops: Map<HopId, ModelHop> = Map(),
}

pub type Verdict = accepted | not_in_band_plan | forced_by_loop | needs_flip

// Makes the step, and returns its lines of an amendment.
pub fn Model.make(edit self, step: Step) -> Text {
  match step {
    :add_hop(id, first, second) => {
      removal = @make(:remove_hop(id))
      @hops[id] = ModelHop { ends: (first, second), channel: 0 }
      "{removal}add-hop h{id} s{first} s{second} c0\n"
    }
    :remove_hop(id) => if @hops.swap_remove(id) is none { "" } else { "remove-hop h{id}\n" }
    :move(id, channel) => {
      edit hop = @hops.get(id) else return ""
      hop.channel = channel
      "move-channel h{id} c{channel}\n"
    }
    :flip(site) => {
      var turned = Set.of([site])
      for _ in 0..6 {
        for _, hop in @hops {
          (a, b) = hop.ends
          if @is_high[a] != @is_high[b] and (turned.has(a) or turned.has(b)) {
            turned.extend([a, b])
          }
        }
      }

      for each_site in turned { @is_high[each_site] = not @is_high[each_site] }
      "flip s{site} {@side(site)}\n"
    }
  }
}

pub fn Model.verdict(self) -> Verdict {
  if @hops.any((_, hop) => hop.channel == 2) { return :not_in_band_plan }
  if @works_with(@is_high) { return :accepted }
  for choice in 0..64 {
    if @works_with(List.filled_by(6, site => ((choice >> site) & 1) == 1)) { return :needs_flip }
  }

  :forced_by_loop
}

// A hop's first radio takes its site's side, and the second has to take the other.
fn Model.works_with(self, is_high: [Bool]) -> Bool {
  @hops.all((_, hop) => (not is_high[hop.ends.0]) == is_high[hop.ends.1])
}

// Whether lines such as "h1: s0 -> s3" go round an odd number of the model's hops.
pub fn Model.has_loop(self, lines: [Str]) -> Bool {
  legs =
    lines.map(line => line.bytes.filter(byte => byte.is_digit()).map(digit => Int(digit - '0')))
  for i, leg in legs {
    hop = @hops.get(leg[0]) else return false
    if hop.ends != (leg[1], leg[2]) and hop.ends != (leg[2], leg[1]) { return false }
    if leg[2] != legs[(i + 1) % legs.size][1] { return false }
  }

  legs.size % 2 == 1
}

pub fn Model.flips_since(self, before: Model) -> Text {
  var text = ""
  for site in 0..6 {
    if @is_high[site] != before.is_high[site] { text += "s{site} flips to {@side(site)}\n" }
  }

  text
}

pub fn Model.listing(self) -> Text {
  var text = "add-channel c0 100 200\nadd-channel c1 110 210\n"
  for site in 0..6 { text += "add-site s{site} {@side(site)}\n" }
  for id in @hops.keys().sorted() {
    hop = @hops[id]
    text += "add-hop h{id} s{hop.ends.0} s{hop.ends.1} c{hop.channel}\n"
  }

  text
}

fn Model.side(self, site: Site) -> Str {
  if @is_high[site] { "high" } else { "low" }
}
