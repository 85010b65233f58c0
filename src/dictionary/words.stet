// The kinds of word in a dictionary. A loader's description has the same numbers.

pub module

// What's wrong with a line.
pub data Mistake { message: Text }

// Reads a number that starts with 0x.
pub fn parse_hex(word: Str) -> u64? {
  digits = try (word.strip_prefix("0x") else word.strip_prefix("0X"))
  digits.parse_digits_u64(16)
}

// Reads a number that's decimal, or starts with 0x.
pub fn parse_number(word: Str) -> u64? {
  claim every number: u64 { (result == number) == spells_number(word, number) }

  parse_hex(word) else word.to_u64()
}

pub spec fn spells_number(word: [u8], number: Int) -> Bool {
  is_hex = word.starts_with("0x") or word.starts_with("0X")
  (digits, radix) = if is_hex { (word[2..], 16) } else { (word, 10) }
  digits.size > 0
    and (every digit in digits { digit_of(digit) < radix })
    and value_of_digits(digits, radix) == number
}

// A name has to be one word in a table's text, and can't look like a code.
pub spec fn is_name(word: [u8]) -> Bool {
  word.size > 0
    and word[0] is not '0'..='9'
    and every byte in word { byte is 'a'..='z' | 'A'..='Z' | '0'..='9' | '_' }
}

pub fn check_name(word: Str) fails Mistake {
  claim succeeds == is_name(word)

  is_valid = word.get(0) is some(first)
    and not first.is_digit()
    and word.bytes.all(byte => byte.is_letter() or byte.is_digit() or byte == '_')
  if not is_valid {
    fail Mistake {
      message: "`{word}` isn't a name: use letters, digits and _, with no digit first",
    }
  }
}
