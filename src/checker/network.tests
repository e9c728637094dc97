test "a name is one printable word" {
  expect is_name(each("a", "Hill-3/north", "Åre"))
  expect not is_name(each("", "a b", "a#b", "a\tb", "a\u{a0}b", "a\u{1b}[0m"))
}
