pub module

// A revision's number as the planner wrote it. It's kept as text, since one that's too large for an
// Int is still a revision that the register hasn't reached.
pub type Numeral = Text where is_digits(it), "has to be a revision's number, in digits"

fn is_digits(text: Str) -> Bool {
  not text.is_empty() and text.bytes.all(byte => byte.is_digit())
}

// Returns none if the number is too large to be any register's revision.
pub fn value(numeral: Numeral) -> Int? { numeral.parse_digits(10) }

// The number without leading zeros, for a message.
pub fn text(numeral: Numeral) -> Text {
  digits = numeral.trim_start_chars("0")
  if digits.is_empty() { "0" } else { digits }
}
