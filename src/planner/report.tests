import unicode { Script }

const opening = "\u{2068}"
const closing = "\u{2069}"

// The sheet and the work list for a radio with these names, and for one with plain names.
fn tables_for(site: Name, hop: Name, far_site: Name, channel: Name) -> List<Text> {
  named = Radio { hop, far_site, channel, transmits: 200, receives: 100 }
  plain = Radio { hop: "h", far_site: "s", channel: "c", transmits: 200, receives: 100 }
  [
    radio_table([named, plain]),
    work_table([
      Task { site, job: :retune, radio: named },
      Task { site: "s", job: :remove, radio: plain },
    ]),
  ]
}

// What's left of a line that can affect the order of its columns on a display.
fn outside_marks(line: Str) -> Text {
  var outside = "", is_inside = false
  for char in line.chars {
    if char is '\u{2068}' | '\u{2069}' {
      expect is_inside == (char == '\u{2069}')
      is_inside = not is_inside
    } else if not is_inside {
      outside.push_char(char)
    }
  }

  expect not is_inside
  outside
}

// This goes by Unicode's scripts and marks, and not by the ranges that the program has.
fn turns_text(char: Char) -> Bool {
  char is '\u{61c}' | '\u{200f}' | '\u{202a}'..='\u{202e}' | '\u{2066}'..='\u{2069}'
    or unicode.script(char) is :adlam | :arabic | :avestan | :hanifi_rohingya | :hebrew | :mandaic
      | :mende_kikakui | :nko | :phoenician | :samaritan | :syriac | :thaana | :yezidi
}

fn expect_under_headings(table: Str) {
  for line in table.lines() {
    expect not outside_marks(line).chars.any(char => turns_text(char))
  }

  lines = table.replace(opening, "").replace(closing, "").lines().map(line => Text(line))
  indent = lines[0].size - "transmit MHz  receive MHz".size
  for row in lines[1..] {
    expect row.strip_suffix("200           100") is some(names)
      and unicode.display_width(names) == indent
  }
}

test "no names can move a frequency from under its heading" (
  site: Name,
  hop: Name,
  far_site: Name,
  channel: Name,
) {
  for table in tables_for(site, hop, far_site, channel) { expect_under_headings(table) }
}

test "nor can any character that turns text, wherever it is in a name" {
  for code in 0..0x20000 {
    char = Char.of(u32(code)) else continue
    if not turns_text(char) { continue }
    for word in ["{char}", "{char}1", "a{char}東"] {
      name = Name.of(word) else continue
      for table in tables_for(name, name, name, name) { expect_under_headings(table) }
    }
  }
}

test "a name is marked just if it has a character in one of the ranges" {
  (first, last) =
    each((0x590, 0x8ff), (0xfb1d, 0xfdff), (0xfe70, 0xfefc), (0x10800, 0x10fff), (0x1e800, 0x1efff))
  for code in [first - 1, first, last, last + 1] {
    name = Name.of("a{Char.of(u32(code)) else panic("it's a character")}") else panic("it's a name")
    printed = if first <= code <= last { "{opening}{name}{closing}" } else { Text(name) }
    expect tables_for("s", name, "s", "c")[0].lines()[1].starts_with("{printed} ")
  }
}
