import ./amendment { draft }

fn changes_in(text: Str) -> List<Change> { parse(text).map(line => line.change) }

test "each kind of change is read" {
  expect changes_in("add-channel c 17727.5 18737.000001")
    == [:add_channel("c", ChannelPair { low: 17_727.5, high: 18_737.000001 })]
  expect changes_in("add-hop h a b c")
    == [:add_hop("h", Hop { first: "a", second: "b", channel: "c" })]
  expect changes_in("join-hop h b a c")
    == [:join_hop("h", Hop { first: "b", second: "a", channel: "c" })]
  expect changes_in("add-site a high\nflip a low\nmove-channel h c")
    == [:add_site("a", :high), :flip("a", :low), :move_channel("h", "c")]
  expect changes_in("remove-channel c\nremove-site a\nremove-hop h")
    == [:remove_channel("c"), :remove_site("a"), :remove_hop("h")]
}

test "comments, blank lines, CR LF and a byte-order mark are skipped" {
  expect parse("\u{feff}# plan\r\n\r\n\tflip  a low # why\r\n")
    == [Line { number: 3, change: :flip("a", :low) }]
}

const every_kind_of_line: List<Text> = [
  "add-channel c1 17.5 18.25",
  "remove-channel c12",
  "add-site Åre\u{a0}high",
  "remove-site s12",
  "add-hop h12 a b c12",
  "remove-hop\th12",
  "move-channel h1 c12 ",
  " flip a low",
  "join-hop h12 a b c12",
  "begin",
  "end",
]

test "wherever a # is put, it never cuts a word short" {
  line = each(every_kind_of_line)
  (above, below) = (if line == "end" { "begin" } else { "" }, each("", "\nend", "\nflip b low"))
  for size in 0..=line.size {
    start = line.first_bytes(size)
    text = "{above}\n{start}#{line[start.size..]}{below}"
    if line == "end" and below == "" and start is "e" | "en" {
      expect parse(text) fails BadLine { number: 1, problem: :missing_end }
    } else if start.char_list().last()?.is_space() == false {
      expect parse(text) fails BadLine { number: 2, problem: :hash_in_word }
    } else {
      expect outcome(text) == outcome("{above}\n{start} {below}")
    }
  }
}

fn outcome(text: Str) -> (List<Line>, BadLine?) {
  (parse(text) catch BadLine(bad) { return ([], bad) }, none)
}

test "a comment can't hide the changes after a bare CR" {
  expect parse(each("# plan\rflip a low\r", "flip a low # why\rflip b low")) fails BadLine {
    number: 1,
    problem: :line_end_in_comment,
  }

  expect changes_in("flip a low # why\r\r\n") == [:flip("a", :low)]
}

test "a comment can't hide the changes after a Unicode line separator" {
  expect parse("# plan\u{2028}flip a low\n") fails BadLine { number: 1, .. }
}

// These are all of the ways to end a line in Unicode's standard (section 5.8, Newline Guidelines).
const line_ends: List<Text> = [
  "\n",
  "\r\n",
  "\r",
  "\u{b}",
  "\u{c}",
  "\u{85}",
  "\u{2028}",
  "\u{2029}",
]

test "however its lines end, an amendment is read whole or refused" {
  ends = [each(line_ends), each(line_ends), each(line_ends)]
  text = "{each("", "# plan", "remove-hop a", "remove-hop a # why")}{ends[0]}"
    + "{each("", "# why", "remove-hop b", "remove-hop b #")}{ends[1]}remove-hop c # why{ends[2]}"
  changes = changes_in(text) catch _ {
    expect ends[..2].any(end => not end.ends_with("\n"))
    return
  }

  expect changes.size == text.count("remove-hop")
}

test "a bad line is reported with its number" {
  expect parse("flip a low\nflop a low") fails BadLine { number: 2, problem: :unknown_verb }
  expect parse(each("flip a", "flip a low b")) fails BadLine {
    number: 1,
    problem: :wrong_operands(:flip),
  }

  expect parse("flip a up") fails BadLine { number: 1, problem: :bad_side }
  expect parse("flip a\u{1b} low") fails BadLine { number: 1, problem: :bad_name }
}

test "begin and end may be anywhere, and change nothing" {
  expect parse("flip a low\n begin # one\r\nflip begin low\nend\t#one\nbegin\nend\nflip end low")
      .map(line => line.number)
    == [1, 3, 7]
}

test "each begin needs an end, and each end a begin" {
  expect parse(
    "#\nbegin\n{each("", "flip a low\n", "flip a", "en", "flip a#", "# end", "begin\nend\nend")}"
  ) fails BadLine { number: 2, problem: :missing_end }
  expect parse("begin\nend\nbegin") fails BadLine { number: 3, problem: :missing_end }
  expect parse(each("\n\nend\nbegin", "begin\nend\nend")) fails BadLine {
    number: 3,
    problem: :missing_begin,
  }

  expect parse(each("\nbegin now\nend", "begin\nend now")) fails BadLine {
    number: 2,
    problem: :words_after_marker,
  }

  expect parse("begin\nflip a\nend") fails BadLine { number: 2, problem: :wrong_operands(:flip) }
}

test "a channel pair is two exact frequencies, the lower first" {
  frequency = each("0", "-1", "x", "1.0000001", "99999999999999999999")
  expect parse("add-channel c {frequency} 9") fails BadLine { problem: :bad_frequency, .. }
  expect parse("add-channel c 1 {frequency}") fails BadLine { problem: :bad_frequency, .. }
  expect parse("add-channel c 9 {each("9", "8")}") fails BadLine {
    problem: :halves_out_of_order,
    ..,
  }
}

test "a network's text builds the same network" (network: Network) {
  expect draft(Network {}, changes_in(network_text(network))).network == network
}

test "wherever a network's text is cut, it gives all of its changes or none" (network: Network) {
  set_time_limit(120s)
  text = network_text(network)
  whole = changes_in(text)
  for size in 0..text.size {
    changes = changes_in(text.first_bytes(size)) catch _ { continue }
    expect changes.is_empty() or changes == whole
  }
}
