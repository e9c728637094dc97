// The text of an amendment, which has one change on each line. A # begins a comment, at the start
// of a line or after white space. The lines `begin` and `end` change nothing, but have to be
// paired, so text that's cut between them is refused.

import unicode
import checker/network { ChannelPair, Hop, Megahertz, Name, Network, Side }
import ./amendment { Change }

pub data Line { number: Int, change: Change }
pub data BadLine { number: Int, problem: Problem }
pub data NotUtf8 {}

pub type Problem =
  | unknown_verb
  | wrong_operands(Verb)
  | bad_name
  | bad_side
  | bad_frequency
  | halves_out_of_order
  | hash_in_word
  | line_end_in_comment
  | missing_end
  | missing_begin
  | words_after_marker

pub table Verb   | word: Str        | operands: Str {
  add_channel    | "add-channel"    | "CHANNEL LOW_MHZ HIGH_MHZ"
  remove_channel | "remove-channel" | "CHANNEL"
  add_site       | "add-site"       | "SITE high|low"
  remove_site    | "remove-site"    | "SITE"
  add_hop        | "add-hop"        | "HOP SITE SITE CHANNEL"
  remove_hop     | "remove-hop"     | "HOP"
  move_channel   | "move-channel"   | "HOP CHANNEL"
  flip           | "flip"           | "SITE high|low"
  join_hop       | "join-hop"       | "HOP SITE SITE CHANNEL"
}

pub fn parse(contents: [u8]) -> List<Line> fails BadLine | NotUtf8 {
  text = contents.trim_partial_char().utf8() else fail NotUtf8 {}
  all_lines = text.trim_prefix("\u{feff}").lines()
  var parser = Parser {}
  bad_line = parser.read(all_lines)

  // A cut can leave half of a line or half of a character, and then it's the cut that has to be
  // reported. So a missing end comes before those two faults, and after any other.
  if parser.open_begin is some(number) and (bad_line?.could_be_cut(all_lines) else true) {
    fail BadLine { number, problem: :missing_end }
  }

  if text.size < contents.size { fail NotUtf8 {} }
  if bad_line is some(bad) { fail bad }
  parser.lines
}

// Whether the line may be bad just because the rest of the text is missing.
fn BadLine.could_be_cut(self, all_lines: [Str]) -> Bool {
  if @number < all_lines.size { return false }

  match @problem {
    :words_after_marker | :line_end_in_comment => false
    // `end#` was meant to be the end, so that isn't missing.
    :hash_in_word => unicode.trim(all_lines[@number - 1].cut('#').0) != "end"
    else => true
  }
}

type Parser { lines: List<Line> = [], open_begin: Int? = none }

// Reads as far as the first bad line, and returns that. It also stops at a `begin` if the last one
// is still open, since that can no longer get its end.
fn Parser.read(edit self, all_lines: [Str]) -> BadLine? {
  for index, line in all_lines {
    number = index + 1
    content = parse_line(line) catch problem { return BadLine { number, problem } }
    match take content {
      :blank => {}
      :begin if @open_begin is not none => break
      :begin => @open_begin = number
      :end if @open_begin is none => return BadLine { number, problem: :missing_begin }
      :end => @open_begin = none
      :change(change) => @lines.push(Line { number, change })
    }
  }

  none
}

type Content = blank | begin | end | change(Change)

fn parse_line(line: Str) -> Content fails Problem {
  (code, comment) = line.cut('#')
  if comment is not none and ends_in_word(code) { fail Problem.hash_in_word }
  if has_second_line(comment else "") { fail Problem.line_end_in_comment }

  words = unicode.words(code).list()
  match words {
    [] => :blank
    ["begin"] => :begin
    ["end"] => :end
    ["begin" | "end", ..] => fail Problem.words_after_marker
    else => :change(parse_change(words[0], words[1..]))
  }
}

fn ends_in_word(code: Str) -> Bool {
  code.char_list().last() is some(char) and not char.is_space()
}

// An editor may show any of these as a line's end, and the changes after it mustn't be skipped.
fn has_second_line(comment: Str) -> Bool {
  var has_ended = false
  for char in comment.chars {
    if has_ended and not char.is_space() { return true }
    if char is '\r' | '\u{b}' | '\u{c}' | '\u{85}' | '\u{2028}' | '\u{2029}' { has_ended = true }
  }

  false
}

fn parse_change(word: Str, operands: [Str]) -> Change fails Problem {
  verb = Verb.all.first_where(verb => verb.word == word) else fail Problem.unknown_verb
  match (verb, operands) {
    (:add_channel, [channel, low, high]) => :add_channel(name(channel), channel_pair(low, high))
    (:remove_channel, [channel]) => :remove_channel(name(channel))
    (:add_site, [site, half]) => :add_site(name(site), side(half))
    (:remove_site, [site]) => :remove_site(name(site))
    (:add_hop, [hop, first, second, channel]) =>
      :add_hop(name(hop), hop_between(first, second, channel))
    (:remove_hop, [hop]) => :remove_hop(name(hop))
    (:move_channel, [hop, channel]) => :move_channel(name(hop), name(channel))
    (:flip, [site, half]) => :flip(name(site), side(half))
    (:join_hop, [hop, first, second, channel]) =>
      :join_hop(name(hop), hop_between(first, second, channel))
    else => fail Problem.wrong_operands(verb)
  }
}

fn name(word: Str) -> Name fails Problem { Name.of(word) else fail Problem.bad_name }

fn side(word: Str) -> Side fails Problem { Side.from_name(word) else fail Problem.bad_side }

fn hop_between(first: Str, second: Str, channel: Str) -> Hop fails Problem {
  Hop { first: name(first), second: name(second), channel: name(channel) }
}

fn channel_pair(low_word: Str, high_word: Str) -> ChannelPair fails Problem {
  low = Megahertz.read(low_word) else fail Problem.bad_frequency
  high = Megahertz.read(high_word) else fail Problem.bad_frequency
  if low <= 0 or high <= 0 { fail Problem.bad_frequency }
  if low >= high { fail Problem.halves_out_of_order }
  ChannelPair { low, high }
}

pub fn BadLine.message(self) -> Text { "line {@number}: {@problem.message()}" }

fn Problem.message(self) -> Text {
  match self {
    :unknown_verb => "a change begins with one of {Verb.all.map(verb => verb.word).join(", ")}"
    :wrong_operands(verb) => "expected {verb.word} {verb.operands}"
    :bad_name => "a name can't have control characters"
    :bad_side => "a side is high or low"
    :bad_frequency => "a frequency is a positive number of MHz, with up to six decimal places"
    :halves_out_of_order => "the low half has to be below the high half"
    :hash_in_word => "a # can't be part of a word; put a space before a comment"
    :line_end_in_comment =>
      "a line has to end with LF or CR LF, and not with CR alone or another separator"
    :missing_end => "this begin has no end, so the text may be cut short"
    :missing_begin => "this end has no begin"
    :words_after_marker => "only a comment can follow begin or end on its line"
  }
}

pub fn frequency_text(frequency: Megahertz) -> Text {
  claim is_written_as(frequency, result)

  frequency.text().without_trailing_zeros()
}

// The text has all six of the frequency's places, but for zeros at the end. So nothing is rounded.
pub spec fn is_written_as(frequency: Megahertz, text: [u8]) -> Bool {
  full = fixed_point_text(frequency.units, 6)
  text.is_prefix_of(full)
    and (full[text.size..] == ".000000" or every i in text.size..full.size { full[i] == '0' })
}

// Returns an amendment that builds the network from nothing, with each kind sorted by name.
pub fn network_text(network: Network) -> Text {
  var text = "begin\n"
  for channel in network.band_plan.keys().sorted() {
    pair = network.band_plan[channel]
    text.add("add-channel {channel} {frequency_text(pair.low)} {frequency_text(pair.high)}\n")
  }

  for site in network.sites.keys().sorted() {
    text.add("add-site {site} {network.sites[site].name}\n")
  }

  for hop_name in network.hops.keys().sorted() {
    hop = network.hops[hop_name]
    text.add("add-hop {hop_name} {hop.first} {hop.second} {hop.channel}\n")
  }

  text.add("end\n")
  text
}
