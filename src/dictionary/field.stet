// A field is a run of bits in a command's payload. This file reads its value and shows it, and the
// module's other parts parse its line in the dictionary and set it.

pub module

part field_parsing, field_setting

import /src/codec/init_table { Payload }
import /src/codec/loader { max_payload_size }
import /src/text/numbers
import /src/text/word_lists { is_space, is_word }
import ./words { Mistake }

const max_bytes = 8  // A field's bytes are read into a u64.

// Both ends are included.
data Span { low: u8, high: u8 } where low <= high

pub type Field {
  pub readonly name: Text,
  bytes: Span,
  bits: Span,
  labels: Map<u64, Text>,
  used_labels: Set<Text>,  // so that showing a value needn't search the labels
} where is_placed(bytes, bits)
  claim is_word(@name) and not @name.has('=')
  claim every _, label in @labels { is_word(label) }
  claim every value, _ in @labels { value <= largest_value(@bits) }
  claim every _, label in @labels { @used_labels.has(label) }

fn Span.size(self) -> Int { Int(@high) - @low + 1 }

fn is_placed(bytes: Span, bits: Span) -> Bool {
  bytes.high < max_payload_size and bytes.size() <= max_bytes and bits.high < bytes.size() * 8
}

pub fn Field.has_labels(self) -> Bool { not @labels.is_empty() }

// Returns NAME=VALUE, where the value is ? if the payload stops short of the field.
pub fn Field.describe(self, payload: [u8]) -> Text {
  claim is_word(result)
  claim result.cut('=') is (name, some(shown))
    and name == @name
    and if payload.size <= @last_byte() { shown == "?" }

  // What's shown can be copied into a setting, and never stands for another value there.
  claim if @value_in(payload) is some(value) and result.cut('=').1 is some(shown) {
    every setting: Setting {
      if @spells_setting(shown, setting) { setting.value == value }
    }
  }

  value = @value_in(payload) else return "{@name}=?"
  if @labels.get(value) is some(label) { "{@name}={label}" } else { "{@name}={@number_for(value)}" }
}

// A setting takes a label before a number, so this is written as no label is.
fn Field.number_for(self, value: u64) -> Text {
  claim is_word(result) and numbers.spells_number(result, value) and not @used_labels.has(result)

  in_decimal = "{value}"
  if not @used_labels.has(in_decimal) { return in_decimal }

  var digits = value.hex(1)
  while @used_labels.has("0x{digits}") {
    // It ends at the latest when the digits are longer than any label.
    decreases @used_labels.keys().sum(label => label.size) - digits.size

    digits = value.hex(digits.size + 1)
  }

  "0x{digits}"
}

pub fn Field.value_in(self, payload: [u8]) -> u64? {
  claim (result is not none) == (@bytes.high < payload.size)
  claim if result is some(value) {
    every k in 0..64 {
      has_bit(value, k) == (k < @bits.size() and is_set_from(payload, @bytes.high, @bits.low + k))
    }
  }

  var number = u64(0)
  for done, byte in try payload.slice(@bytes.low, Int(@bytes.high) + 1) {
    invariant every k in 0..64 {
      has_bit(number, k) == (k < done * 8 and is_set_from(payload, @bytes.low + done - 1, k))
    }

    number = (number << 8) | byte
  }

  (number >> @bits.low) & largest_value(@bits)
}

fn largest_value(bits: Span) -> u64 {
  require bits.high < 64
  claim result == (1 << bits.size()) - 1

  u64.max_value() >> (64 - bits.size())
}

// ## Terms for the claims

pub spec fn Field.last_byte(self) -> Int { @bytes.high }

// A byte that the payload doesn't have counts as 00.
pub spec fn is_bit_set(payload: [u8], at: Int, bit: Int) -> Bool {
  0 <= at < payload.size and has_bit(payload[at], bit)
}

// Bit `k` of a number whose lowest byte is at `last`.
spec fn is_set_from(payload: [u8], last: Int, k: Int) -> Bool {
  is_bit_set(payload, last - k / 8, k % 8)
}
