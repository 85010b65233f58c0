// Numbers as they're written in a dictionary, a loader's description or a setting.

pub module

// Reads a number that starts with 0x.
pub fn parse_hex(word: Str) -> u64? {
  digits = try (word.strip_prefix("0x") else word.strip_prefix("0X"))
  digits.parse_digits_u64(16)
}

// Reads a number that's decimal, or starts with 0x.
pub fn parse_number(word: Str) -> u64? {
  claim every number: u64 { (result == number) == spells_number(word, number) }

  parse_hex(word) else word.to_u64()
}

pub spec fn spells_number(word: [u8], number: Int) -> Bool {
  is_hex = word.starts_with("0x") or word.starts_with("0X")
  (digits, radix) = if is_hex { (word[2..], 16) } else { (word, 10) }
  digits.size > 0
    and (every digit in digits { digit_of(digit) < radix })
    and value_of_digits(digits, radix) == number
}
