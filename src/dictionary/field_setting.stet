// A setting, NAME=VALUE in a table's text, gives a field a new value.

part of field

// A value for the field that has these bytes and bits.
pub type Setting { bytes: Span, bits: Span, pub readonly value: u64 }
  where is_placed(bytes, bits) and value <= largest_value(bits)

// Reads the VALUE of NAME=VALUE. A label comes first, even one that looks like a number.
pub fn Field.setting_to(self, word: Str) -> Setting fails Mistake {
  claim if succeeds { @spells_setting(word, result) }
  claim every meant: Setting {
    if @spells_setting(word, meant) { succeeds and result == meant }
  }

  labeled = @labels.filter_map((value, label) => if label == word { some(value) } else { none })
  if labeled.size > 1 {
    fail Mistake { message: "`{@name}={word}` could mean several values: write a number instead" }
  }

  number = labeled.first() else numbers.parse_number(word)
  largest = largest_value(@bits)
  if number is not some(value) or value > largest {
    fail Mistake {
      message: "`{@name}={word}` needs a label of that field, or a number from 0 to {largest}",
    }
  }

  Setting { bytes: @bytes, bits: @bits, value }
}

// The size of the shortest payload that has the field.
pub fn Setting.payload_size(self) -> Int { Int(@bytes.high) + 1 }

pub fn Setting.apply(self, edit payload: Payload) {
  claim @turns(old payload, payload)

  payload.grow_to(@payload_size(), 0)
  for at in Int(@bytes.low)..@payload_size() { payload[at] = @applied_to_byte(at, payload[at]) }
}

fn Setting.applied_to_byte(self, at: Int, byte: u8) -> u8 {
  require @bytes.low <= at <= @bytes.high
  claim every bit in 0..8 {
    has_bit(result, bit) == if @covers(at, bit) { @gives(at, bit) } else { has_bit(byte, bit) }
  }

  shift = (@bytes.high - at) * 8
  mask = u8.wrap((largest_value(@bits) <<% @bits.low) >> shift)
  (byte & ~mask) | u8.wrap((@value <<% @bits.low) >> shift)
}

// ## What a setting means

// True if NAME=`word` stands for `setting`.
pub spec fn Field.spells_setting(self, word: [u8], setting: Setting) -> Bool {
  setting.is_for(self)
    and if any _, label in @labels { label == word } {
      @labels.has(setting.value)
        and every value, label in @labels { (label == word) == (value == setting.value) }
    } else {
      numbers.spells_number(word, setting.value)
    }
}

pub spec fn Setting.is_for(self, field: Field) -> Bool {
  @bytes == field.bytes and @bits == field.bits
}

// Which bit of the value belongs in this bit of the payload's byte `at`.
spec fn Setting.place_of(self, at: Int, bit: Int) -> Int {
  (@bytes.high - at) * 8 + bit - @bits.low
}

pub spec fn Setting.covers(self, at: Int, bit: Int) -> Bool {
  0 <= @place_of(at, bit) < @bits.size()
}

pub spec fn Setting.gives(self, at: Int, bit: Int) -> Bool { has_bit(@value, @place_of(at, bit)) }

pub spec fn Setting.turns(self, before: [u8], after: [u8]) -> Bool {
  after.size == max(before.size, @bytes.high + 1) and every at in 0..after.size, bit in 0..8 {
    is_bit_set(after, at, bit)
      == if @covers(at, bit) { @gives(at, bit) } else { is_bit_set(before, at, bit) }
  }
}

// ## Lemmas

// A field that has a setting's bits reads as its value.
pub proof fn reads_back(field: Field, setting: Setting, payload: Payload) {
  require setting.is_for(field) and setting.payload_size() <= payload.size
  require every at in 0..payload.size, bit in 0..8 {
    if setting.covers(at, bit) { is_bit_set(payload, at, bit) == setting.gives(at, bit) }
  }

  claim field.value_in(payload) == setting.value

  if field.value_in(payload) is some(value) {
    prove every k in 0..64 { has_bit(value, k) == has_bit(setting.value, k) }
  }
}
