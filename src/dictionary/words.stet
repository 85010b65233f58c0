// The kinds of word in a dictionary.

// What's wrong with a line.
pub data Mistake { message: Text }

// Reads a number that starts with 0x.
pub fn parse_hex(word: Str) -> Int? {
  digits = try (word.strip_prefix("0x") else word.strip_prefix("0X"))
  digits.parse_digits(16)
}

// A name has to be one word in a table's text, and can't look like a code.
pub fn check_name(word: Str) fails Mistake {
  is_name = word.get(0) is some(first)
    and not first.is_digit()
    and word.bytes.all(byte => byte.is_letter() or byte.is_digit() or byte == '_')
  if not is_name {
    fail Mistake {
      message: "`{word}` isn't a name: use letters, digits and _, with no digit first",
    }
  }
}
