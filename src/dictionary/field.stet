// A field is a run of bits in a command's payload.
//
//   field NAME bytes FIRST-LAST bits HIGH-LOW VALUE=LABEL...
//
// The bytes are read as one number, high byte first. The bits and the labels are optional.

pub module

import /src/codec/init_table { Payload }
import /src/codec/loader { max_payload_size }
import /src/text/numbers
import /src/text/word_lists { is_space, is_word }
import ./words { Mistake }

const max_bytes = 8  // A field's bytes are read into a u64.

// Both ends are included.
data Span { low: u8, high: u8 } where low <= high

pub type Field {
  pub readonly name: Text,
  bytes: Span,
  bits: Span,
  labels: Map<u64, Text>,
  used_labels: Set<Text>,  // so that showing a value needn't search the labels
} where is_placed(bytes, bits)
  claim is_word(@name) and not @name.has('=')
  claim every _, label in @labels { is_word(label) }
  claim every value, _ in @labels { value <= largest_value(@bits) }
  claim every _, label in @labels { @used_labels.has(label) }

// A value for the field that has these bytes and bits.
pub type Setting { bytes: Span, bits: Span, pub readonly value: u64 }
  where is_placed(bytes, bits) and value <= largest_value(bits)

fn Span.size(self) -> Int { Int(@high) - @low + 1 }

fn is_placed(bytes: Span, bits: Span) -> Bool {
  bytes.high < max_payload_size and bytes.size() <= max_bytes and bits.high < bytes.size() * 8
}

pub fn Field.has_labels(self) -> Bool { not @labels.is_empty() }

// Returns NAME=VALUE, where the value is ? if the payload stops short of the field.
pub fn Field.describe(self, payload: [u8]) -> Text {
  claim is_word(result)
  claim result.cut('=') is (name, some(shown))
    and name == @name
    and if payload.size <= @last_byte() { shown == "?" }

  // What's shown can be copied into a setting, and never stands for another value there.
  claim if @value_in(payload) is some(value) and result.cut('=').1 is some(shown) {
    every setting: Setting {
      if @spells_setting(shown, setting) { setting.value == value }
    }
  }

  value = @value_in(payload) else return "{@name}=?"
  if @labels.get(value) is some(label) { "{@name}={label}" } else { "{@name}={@number_for(value)}" }
}

// A setting takes a label before a number, so this is written as no label is.
fn Field.number_for(self, value: u64) -> Text {
  claim is_word(result) and numbers.spells_number(result, value) and not @used_labels.has(result)

  in_decimal = "{value}"
  if not @used_labels.has(in_decimal) { return in_decimal }

  var digits = value.hex(1)
  while @used_labels.has("0x{digits}") {
    // It ends at the latest when the digits are longer than any label.
    decreases @used_labels.keys().sum(label => label.size) - digits.size

    digits = value.hex(digits.size + 1)
  }

  "0x{digits}"
}

// True if the word is this field's NAME=VALUE, with a value other than ?.
pub fn Field.is_given_by(self, word: Str) -> Bool {
  word.cut('=') is (name, some(value)) and name == @name and value != "?"
}

pub fn Field.value_in(self, payload: [u8]) -> u64? {
  claim (result is not none) == (@bytes.high < payload.size)
  claim if result is some(value) {
    every k in 0..64 {
      has_bit(value, k) == (k < @bits.size() and is_set_from(payload, @bytes.high, @bits.low + k))
    }
  }

  var number = u64(0)
  for done, byte in try payload.slice(@bytes.low, Int(@bytes.high) + 1) {
    invariant every k in 0..64 {
      has_bit(number, k) == (k < done * 8 and is_set_from(payload, @bytes.low + done - 1, k))
    }

    number = (number << 8) | byte
  }

  (number >> @bits.low) & largest_value(@bits)
}

fn largest_value(bits: Span) -> u64 {
  require bits.high < 64
  claim result == (1 << bits.size()) - 1

  u64.max_value() >> (64 - bits.size())
}

// Reads the VALUE of NAME=VALUE. A label comes first, even one that looks like a number.
pub fn Field.setting_to(self, word: Str) -> Setting fails Mistake {
  claim if succeeds { @spells_setting(word, result) }
  claim every meant: Setting {
    if @spells_setting(word, meant) { succeeds and result == meant }
  }

  labeled = @labels.filter_map((value, label) => if label == word { some(value) } else { none })
  if labeled.size > 1 {
    fail Mistake { message: "`{@name}={word}` could mean several values: write a number instead" }
  }

  number = labeled.first() else numbers.parse_number(word)
  largest = largest_value(@bits)
  if number is not some(value) or value > largest {
    fail Mistake {
      message: "`{@name}={word}` needs a label of that field, or a number from 0 to {largest}",
    }
  }

  Setting { bytes: @bytes, bits: @bits, value }
}

// The size of the shortest payload that has the field.
pub fn Setting.payload_size(self) -> Int { Int(@bytes.high) + 1 }

pub fn Setting.apply(self, edit payload: Payload) {
  claim @turns(old payload, payload)

  payload.grow_to(@payload_size(), 0)
  for at in Int(@bytes.low)..@payload_size() { payload[at] = @applied_to_byte(at, payload[at]) }
}

fn Setting.applied_to_byte(self, at: Int, byte: u8) -> u8 {
  require @bytes.low <= at <= @bytes.high
  claim every bit in 0..8 {
    has_bit(result, bit) == if @covers(at, bit) { @gives(at, bit) } else { has_bit(byte, bit) }
  }

  shift = (@bytes.high - at) * 8
  mask = u8.wrap((largest_value(@bits) <<% @bits.low) >> shift)
  (byte & ~mask) | u8.wrap((@value <<% @bits.low) >> shift)
}

// The words come from a line that was cut at its comment and split at its spaces.
pub spec fn are_split(line: [Str]) -> Bool {
  every word in line {
    every byte in word.bytes { not is_space(byte) and byte != '#' }
  }
}

// Reads the words that follow `field`.
pub fn parse(line: [Str]) -> Field fails Mistake {
  proved require are_split(line)

  [name, "byte" | "bytes", bytes_word, ..] = line
    else fail Mistake { message: "expected `field NAME byte N` or `field NAME bytes FIRST-LAST`" }

  words.check_name(name)
  bytes = parse_bytes(bytes_word)
  var bits = Span { low: 0, high: u8(bytes.size() * 8 - 1) }, label_words = line[3..]
  if label_words is ["bit" | "bits", bits_word, ..] {
    bits = parse_span(bits_word, bits.high) else fail Mistake {
      message: "`{bits_word}` isn't a bit or a range of bits from {bits.high} to 0",
    }

    label_words = label_words[2..]
  }

  labels = parse_labels(label_words, largest_value(bits))
  Field { name, bytes, bits, labels, used_labels: Set.of(labels.values()) }
}

fn parse_bytes(word: Str) -> Span fails Mistake {
  last_byte = u8(max_payload_size - 1)
  bytes = parse_span(word, last_byte)
    else fail Mistake { message: "`{word}` isn't a byte or a range of bytes from 0 to {last_byte}" }

  // Read as 0-1, `bytes 1-0` would show a wrong value to someone who meant the low byte first.
  if word.cut('-').0.parse_digits(10) != Int(bytes.low) {
    fail Mistake { message: "bytes are read in order, so write {bytes.low}-{bytes.high}" }
  }

  if bytes.size() > max_bytes {
    fail Mistake { message: "a field has at most {max_bytes} bytes" }
  }

  bytes
}

// Reads N, or N-M in either order.
fn parse_span(word: Str, limit: u8) -> Span? {
  (first_digits, second_digits) = word.cut('-')
  first = try first_digits.parse_digits(10)
  second = try (second_digits else first_digits).parse_digits(10)
  if max(first, second) > limit { return none }
  Span { low: u8(min(first, second)), high: u8(max(first, second)) }
}

fn parse_labels(label_words: [Str], largest: u64) -> Map<u64, Text> fails Mistake {
  proved require are_split(label_words)
  claim if succeeds {
    every value, label in result { is_word(label) and value <= largest }
  }

  var labels = Map<u64, Text>()
  for word in label_words {
    (digits, after) = word.cut('=')
    label = after else ""
    number = numbers.parse_number(digits)
    if number is not some(value) or label.is_empty() {
      fail Mistake { message: "expected VALUE=LABEL, but found `{word}`" }
    }

    if value > largest {
      fail Mistake { message: "{digits} doesn't fit in this field" }
    }

    if labels.has(value) { fail Mistake { message: "{digits} already has a label" } }

    // A table's text shows the fields between brackets.
    if label.has('[') or label.has(']') { fail Mistake { message: "a label can't have [ or ]" } }
    labels[value] = label
  }

  labels
}

// ## What a setting means

// True if NAME=`word` stands for `setting`.
pub spec fn Field.spells_setting(self, word: [u8], setting: Setting) -> Bool {
  setting.is_for(self)
    and if any _, label in @labels { label == word } {
      @labels.has(setting.value)
        and every value, label in @labels { (label == word) == (value == setting.value) }
    } else {
      numbers.spells_number(word, setting.value)
    }
}

pub spec fn Field.last_byte(self) -> Int { @bytes.high }

pub spec fn Setting.is_for(self, field: Field) -> Bool {
  @bytes == field.bytes and @bits == field.bits
}

// Which bit of the value belongs in this bit of the payload's byte `at`.
spec fn Setting.place_of(self, at: Int, bit: Int) -> Int {
  (@bytes.high - at) * 8 + bit - @bits.low
}

pub spec fn Setting.covers(self, at: Int, bit: Int) -> Bool {
  0 <= @place_of(at, bit) < @bits.size()
}

pub spec fn Setting.gives(self, at: Int, bit: Int) -> Bool { has_bit(@value, @place_of(at, bit)) }

// A byte that the payload doesn't have counts as 00.
pub spec fn is_bit_set(payload: [u8], at: Int, bit: Int) -> Bool {
  0 <= at < payload.size and has_bit(payload[at], bit)
}

pub spec fn Setting.turns(self, before: [u8], after: [u8]) -> Bool {
  after.size == max(before.size, @bytes.high + 1) and every at in 0..after.size, bit in 0..8 {
    is_bit_set(after, at, bit)
      == if @covers(at, bit) { @gives(at, bit) } else { is_bit_set(before, at, bit) }
  }
}

// Bit `k` of a number whose lowest byte is at `last`.
spec fn is_set_from(payload: [u8], last: Int, k: Int) -> Bool {
  is_bit_set(payload, last - k / 8, k % 8)
}

// ## Lemmas

// A field that has a setting's bits reads as its value.
pub proof fn reads_back(field: Field, setting: Setting, payload: Payload) {
  require setting.is_for(field) and setting.payload_size() <= payload.size
  require every at in 0..payload.size, bit in 0..8 {
    if setting.covers(at, bit) { is_bit_set(payload, at, bit) == setting.gives(at, bit) }
  }

  claim field.value_in(payload) == setting.value

  if field.value_in(payload) is some(value) {
    prove every k in 0..64 { has_bit(value, k) == has_bit(setting.value, k) }
  }
}
