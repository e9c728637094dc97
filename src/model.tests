// A slow model of the register, written from the spec's words. It shares no code with the program,
// and thinks in radios: a hop has a high one and a low one, and a site mustn't have both kinds.

pub type Site = Int where 0 <= it < 6
pub type Channel = Int where 0 <= it < 3
pub type HopId = Int where 0 <= it < 8
pub type Hertz = Int where 0 < it < 1_000_000_000_000

// An `add` or `join` step replaces anything of that name, and a step on something that's missing is
// skipped, so that most steps reach the rules.
pub type Step =
  | add_hop(HopId, Site, Site)
  | join_hop(HopId, Site, Site)
  | remove_hop(HopId)
  | move(HopId, Channel)
  | flip(Site)
  | flip_to_same_side(Site)
  | add_channel(Channel, low: Hertz, spacing: Hertz)
  | remove_channel(Channel)
  | add_site(Site, is_high: Bool)
  | remove_site(Site)

pub data ModelHop { ends: (Site, Site), channel: Channel }
pub data ModelPair { low_hertz: Int, high_hertz: Int }

pub data Model {
  pairs: Map<Channel, ModelPair> = Map(),
  is_high: Map<Site, Bool> = Map(),
  hops: Map<HopId, ModelHop> = Map(),
}

pub type Verdict = accepted | lacks_site_or_channel | forced_by_loop | needs_flip | rejected(Text)

// Makes the step, and returns its lines of an amendment.
pub fn Model.make(edit self, step: Step) -> Text {
  match step {
    :add_hop(id, first, second) => {
      removal = @make(:remove_hop(id))
      @hops[id] = ModelHop { ends: (first, second), channel: 0 }
      removal + @hop_line(id)
    }
    :join_hop(id, first, second) => {
      removal = @make(:remove_hop(id))
      @give_way(first, second)
      @hops[id] = ModelHop { ends: (first, second), channel: 0 }
      removal + "join-hop h{id} s{first} s{second} c0\n"
    }
    :remove_hop(id) => if @hops.swap_remove(id) is none { "" } else { "remove-hop h{id}\n" }
    :move(id, channel) => {
      edit hop = @hops.get(id) else return ""
      hop.channel = channel
      "move-channel h{id} c{channel}\n"
    }
    :flip(site) => @flip(site)
    :flip_to_same_side(site) => if @is_high.has(site) { "flip s{site} {@side(site)}\n" } else { "" }
    :add_channel(id, low, spacing) => {
      removal = @make(:remove_channel(id))
      @pairs[id] = ModelPair { low_hertz: low, high_hertz: low + spacing }
      removal + @channel_line(id)
    }
    :remove_channel(id) => if @pairs.swap_remove(id) is none {
      ""
    } else {
      "remove-channel c{id}\n"
    }
    :add_site(site, is_high) => {
      removal = @make(:remove_site(site))
      @is_high[site] = is_high
      removal + @site_line(site)
    }
    :remove_site(site) => if @is_high.swap_remove(site) is none {
      ""
    } else {
      "remove-site s{site}\n"
    }
  }
}

fn Model.flip(edit self, site: Site) -> Text {
  if not @is_high.has(site) { return "" }
  @turn_over(@group(site))
  "flip s{site} {@side(site)}\n"
}

fn Model.give_way(edit self, first: Site, second: Site) {
  if not @is_high.has(first) or not @is_high.has(second) { return }
  if @is_high[first] != @is_high[second] or @group(first) == @group(second) { return }
  @turn_over(@group(if @group(second).size <= @group(first).size { second } else { first }))
}

fn Model.group(self, site: Site) -> Set<Site> {
  var tied = Set.of([site])
  for _ in 0..6 {
    for _, hop in @hops {
      (a, b) = hop.ends
      if not @is_high.has(a) or not @is_high.has(b) { continue }
      if @is_high[a] != @is_high[b] and (tied.has(a) or tied.has(b)) { tied.extend([a, b]) }
    }
  }

  tied
}

fn Model.turn_over(edit self, sites: Set<Site>) {
  for site in sites { @is_high[site] = not @is_high[site] }
}

// A line of an amendment, and the sides as it left them.
pub data Written { line: Text, is_high: Map<Site, Bool> }

// The verdict on the amendment that left this model.
pub fn Model.verdict(self, amendment: [Written]) -> Verdict {
  if not @gap_reasons().is_empty() { return :lacks_site_or_channel }
  if @works_with(site => @is_high[site]) {
    return :rejected(@undone_reason(amendment) else @clash_reason() else return :accepted)
  }

  for choice in 0..64 {
    if @works_with(site => ((choice >> site) & 1) == 1) { return :needs_flip }
  }

  :forced_by_loop
}

// A hop's first radio takes its site's side, and the second has to take the other.
fn Model.works_with(self, is_high: fn(Site) -> Bool) -> Bool {
  @hops.all((_, hop) => (not is_high(hop.ends.0)) == is_high(hop.ends.1))
}

// Each true thing that a rejection could say about a missing site or channel.
pub fn Model.gap_reasons(self) -> List<Text> {
  var reasons = List<Text>()
  for id, hop in @hops {
    if not @pairs.has(hop.channel) {
      reasons.push("hop h{id} needs channel c{hop.channel}, which wouldn't be in the band plan")
    }

    for site in [hop.ends.0, hop.ends.1] {
      if not @is_high.has(site) {
        reasons.push("hop h{id} needs site s{site}, which wouldn't be in the register")
      }
    }
  }

  reasons
}

// Each true thing that a rejection could say about a conflict that no loop forces.
pub fn Model.flip_reasons(self) -> List<Text> {
  @hops.filter_map((id, hop) => {
    (a, b) = hop.ends
    if @is_high[a] != @is_high[b] { return none }
    other = if @is_high[a] { "low" } else { "high" }
    "hop h{id} would join s{a} and s{b}, which both transmit {@side(a)}\n"
      + "No loop forces that. To mend it, add `flip s{a} {other}` or `flip s{b} {other}`."
  })
}

// What a rejection says if a site isn't on the side that was last asked for.
fn Model.undone_reason(self, amendment: [Written]) -> Text? {
  for at, written in amendment {
    ["flip", name, asked] = written.line.words().list() else continue
    if amendment[at + 1..].any(
      later => later.line.starts_with("flip {name} ") or later.line == "remove-site {name}"
    ) {
      continue
    }

    site = @is_high.keys().first_where(site => "s{site}" == name) else panic("it wasn't removed")
    if @side(site) == asked { continue }

    var turned_at = at
    for later in at + 1..amendment.size {
      if amendment[later].is_high[site] != amendment[later - 1].is_high[site] { turned_at = later }
    }

    return "line {at + 1} puts {name} {asked}, but line {turned_at + 1} would leave it {@side(site)}"
  }

  none
}

// What a rejection says if a site would receive a frequency that it transmits.
fn Model.clash_reason(self) -> Text? {
  var clashes = List<(Int, Int, Int, Int)>()
  for site, is_high in @is_high {
    ids = @hops.keys().filter(id => @hops[id].ends.0 == site or @hops[id].ends.1 == site)
    for sender in ids {
      for receiver in ids {
        sent = @pairs[@hops[sender].channel]
        heard = @pairs[@hops[receiver].channel]
        hertz = if is_high { sent.high_hertz } else { sent.low_hertz }
        if hertz == if is_high { heard.low_hertz } else { heard.high_hertz } {
          clashes.push((site, hertz, sender, receiver))
        }
      }
    }
  }

  (site, hertz, sender, receiver) = try clashes.min()
  "s{site} would transmit {megahertz(hertz)} MHz on hop h{sender} and receive it on hop h{receiver}"
}

// Whether lines such as "h1: s0 -> s3" go round an odd number of the model's hops.
pub fn Model.has_loop(self, lines: [Str]) -> Bool {
  legs =
    lines.map(line => line.bytes.filter(byte => byte.is_digit()).map(digit => Int(digit - '0')))
  for i, leg in legs {
    hop = @hops.get(leg[0]) else return false
    if hop.ends != (leg[1], leg[2]) and hop.ends != (leg[2], leg[1]) { return false }
    if leg[2] != legs[(i + 1) % legs.size][1] { return false }
  }

  legs.size % 2 == 1
}

pub fn Model.flips_since(self, before: Model) -> Text {
  var text = ""
  for site in @is_high.keys().sorted() {
    if before.is_high.get(site) == not @is_high[site] { text += "s{site} flips to {@side(site)}\n" }
  }

  text
}

pub fn Model.listing(self) -> Text {
  @pairs.keys().sorted().map(id => @channel_line(id)).join("")
    + @is_high.keys().sorted().map(site => @site_line(site)).join("")
    + @hops.keys().sorted().map(id => @hop_line(id)).join("")
}

// A crew's sheet for the site, or none if there's no such site.
pub fn Model.sheet(self, site: Site, revision: Int) -> Text? {
  is_high = try @is_high.get(site)
  var rows: List<List<Text>> = [["hop", "far site", "channel", "transmit MHz", "receive MHz"]]
  for id in @hops.keys().sorted() {
    hop = @hops[id]
    low = megahertz(@pairs[hop.channel].low_hertz)
    high = megahertz(@pairs[hop.channel].high_hertz)
    for (near, far) in [hop.ends, (hop.ends.1, hop.ends.0)] {
      if near != site { continue }
      (transmit, receive) = if is_high { (high, low) } else { (low, high) }
      rows.push(["h{id}", "s{far}", "c{hop.channel}", transmit, receive])
    }
  }

  "s{site} transmits {@side(site)} in revision {revision}\n"
    + if rows.size == 1 { "It has no radios.\n" } else { lined_up(rows) }
}

data ModelRadio { channel: Channel, transmit_hertz: Int, receive_hertz: Int }

// Each radio, by its site, its hop and its far site.
fn Model.radios(self) -> Map<(Site, HopId, Site), ModelRadio> {
  var radios = Map<(Site, HopId, Site), ModelRadio>()
  for id, hop in @hops {
    low = @pairs[hop.channel].low_hertz
    high = @pairs[hop.channel].high_hertz
    for (near, far) in [hop.ends, (hop.ends.1, hop.ends.0)] {
      (transmit_hertz, receive_hertz) = if @is_high[near] { (high, low) } else { (low, high) }
      radios[(near, id, far)] = ModelRadio { channel: hop.channel, transmit_hertz, receive_hertz }
    }
  }

  radios
}

// The counts and the table of the work at these sites that leads to the other model.
pub fn Model.work_to(self, other: Model, sites: [Site] = [0, 1, 2, 3, 4, 5]) -> Text {
  from = @radios()
  to = other.radios()
  var rows: List<List<Text>> = [
    ["site", "job", "hop", "far site", "channel", "transmit MHz", "receive MHz"],
  ]
  for site in sites {
    for job in ["remove", "retune", "install"] {
      settings = if job == "remove" { from } else { to }
      for key in settings.keys().sorted() {
        if key.0 != site or job_for(from.get(key), to.get(key)) != job { continue }
        radio = settings[key]
        rows.push([
          "s{site}",
          job,
          "h{key.1}",
          "s{key.2}",
          "c{radio.channel}",
          megahertz(radio.transmit_hertz),
          megahertz(radio.receive_hertz),
        ])
      }
    }
  }

  "{rows.count(row => row[1] == "remove")} to remove, "
    + "{rows.count(row => row[1] == "retune")} to retune, "
    + "{rows.count(row => row[1] == "install")} to install\n"
    + if rows.size == 1 { "" } else { lined_up(rows) }
}

fn job_for(from: ModelRadio?, to: ModelRadio?) -> Str {
  before = from else return "install"
  after = to else return "remove"
  if ModelRadio { ..before, channel: after.channel } == after { "nothing" } else { "retune" }
}

fn lined_up(rows: [List<Text>]) -> Text {
  var text = ""
  for row in rows {
    for column in 0..row.size - 1 {
      width = rows.map(other => other[column].size).max() else 0
      text += row[column].pad_end(width + 2)
    }

    text += "{row[row.size - 1]}\n"
  }

  text
}

fn Model.channel_line(self, id: Channel) -> Text {
  "add-channel c{id} {megahertz(@pairs[id].low_hertz)} {megahertz(@pairs[id].high_hertz)}\n"
}

fn Model.site_line(self, site: Site) -> Text { "add-site s{site} {@side(site)}\n" }

fn Model.hop_line(self, id: HopId) -> Text {
  hop = @hops[id]
  "add-hop h{id} s{hop.ends.0} s{hop.ends.1} c{hop.channel}\n"
}

fn Model.side(self, site: Site) -> Str {
  if @is_high[site] { "high" } else { "low" }
}

fn megahertz(hertz: Int) -> Text {
  var text = "{hertz / 1_000_000}", rest = hertz % 1_000_000
  if rest > 0 { text += "." }
  while rest > 0 {
    text += "{rest / 100_000}"
    rest = rest % 100_000 * 10
  }

  text
}
