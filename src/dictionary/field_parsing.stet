// Reads a field's line in the dictionary.
//
//   field NAME bytes FIRST-LAST bits HIGH-LOW VALUE=LABEL...
//
// The bytes are read as one number, high byte first. The bits and the labels are optional.

part of field

// The words come from a line that was cut at its comment and split at its spaces.
pub spec fn are_split(line: [Str]) -> Bool {
  every word in line {
    every byte in word.bytes { not is_space(byte) and byte != '#' }
  }
}

// Reads the words that follow `field`.
pub fn parse(line: [Str]) -> Field fails Mistake {
  proved require are_split(line)

  [name, "byte" | "bytes", bytes_word, ..] = line
    else fail Mistake { message: "expected `field NAME byte N` or `field NAME bytes FIRST-LAST`" }

  words.check_name(name)
  bytes = parse_bytes(bytes_word)
  var bits = Span { low: 0, high: u8(bytes.size() * 8 - 1) }, label_words = line[3..]
  if label_words is ["bit" | "bits", bits_word, ..] {
    bits = parse_span(bits_word, bits.high) else fail Mistake {
      message: "`{bits_word}` isn't a bit or a range of bits from {bits.high} to 0",
    }

    label_words = label_words[2..]
  }

  labels = parse_labels(label_words, largest_value(bits))
  Field { name, bytes, bits, labels, used_labels: Set.of(labels.values()) }
}

fn parse_bytes(word: Str) -> Span fails Mistake {
  last_byte = u8(max_payload_size - 1)
  bytes = parse_span(word, last_byte)
    else fail Mistake { message: "`{word}` isn't a byte or a range of bytes from 0 to {last_byte}" }

  // Read as 0-1, `bytes 1-0` would show a wrong value to someone who meant the low byte first.
  if word.cut('-').0.parse_digits(10) != Int(bytes.low) {
    fail Mistake { message: "bytes are read in order, so write {bytes.low}-{bytes.high}" }
  }

  if bytes.size() > max_bytes {
    fail Mistake { message: "a field has at most {max_bytes} bytes" }
  }

  bytes
}

// Reads N, or N-M in either order.
fn parse_span(word: Str, limit: u8) -> Span? {
  (first_digits, second_digits) = word.cut('-')
  first = try first_digits.parse_digits(10)
  second = try (second_digits else first_digits).parse_digits(10)
  if max(first, second) > limit { return none }
  Span { low: u8(min(first, second)), high: u8(max(first, second)) }
}

fn parse_labels(label_words: [Str], largest: u64) -> Map<u64, Text> fails Mistake {
  proved require are_split(label_words)
  claim if succeeds {
    every value, label in result { is_word(label) and value <= largest }
  }

  var labels = Map<u64, Text>()
  for word in label_words {
    (digits, after) = word.cut('=')
    label = after else ""
    number = numbers.parse_number(digits)
    if number is not some(value) or label.is_empty() {
      fail Mistake { message: "expected VALUE=LABEL, but found `{word}`" }
    }

    if value > largest {
      fail Mistake { message: "{digits} doesn't fit in this field" }
    }

    if labels.has(value) { fail Mistake { message: "{digits} already has a label" } }

    // A table's text shows the fields between brackets.
    if label.has('[') or label.has(']') { fail Mistake { message: "a label can't have [ or ]" } }
    labels[value] = label
  }

  labels
}
