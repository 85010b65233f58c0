// The binary init table, as the device's loader reads it.
//
//   command   CODE LENGTH PAYLOAD...
//   delay     FF HIGH LOW               a wait in milliseconds
//   end       FE CHECKSUM
//
// FF, FE and FD are reserved. Anywhere else in a table, each is written as FD and then the byte
// less 0x20. So FF only ever starts a delay, and a list of entries has exactly one encoding.

pub module

must not panic

const delay_marker: u8 = 0xff
const end_byte: u8 = 0xfe
const escape_byte: u8 = 0xfd
const escape_offset: u8 = 0x20

pub const max_delay_ms = 65_535
pub const max_payload_size = 255

pub type DelayMs = Int where 1 <= it <= max_delay_ms
pub type Payload = List<u8> where it.size <= max_payload_size
pub type Entry = command(code: u8, payload: Payload) | delay(DelayMs)

// ## The format

pub spec fn escaped(byte: u8) -> List<u8> {
  if byte >= escape_byte { [escape_byte, byte - escape_offset] } else { [byte] }
}

pub spec fn entry_bytes(entry: Entry) -> List<u8> {
  match entry {
    :command(code, payload) => escaped(code) + escaped(u8(payload.size)) + payload.flat_map(escaped)
    :delay(ms) => [delay_marker] + escaped(u8(ms / 256)) + escaped(u8(ms % 256))
  }
}

pub spec fn checksum_of(bytes: [u8]) -> u8 { u8((256 - bytes.sum() % 256) % 256) }

pub spec fn table_bytes(entries: [Entry]) -> List<u8> {
  covered = entries.flat_map(entry_bytes) + [end_byte]
  covered + escaped(checksum_of(covered))
}

// Returns the byte that brings the sum of `bytes` to a multiple of 256.
fn checksum(bytes: [u8]) -> u8 {
  claim result == checksum_of(bytes)

  var remainder = u8(0)
  for byte in bytes { remainder = remainder -% byte }

  remainder
}

// ## Writing

pub fn encode(entries: [Entry]) -> List<u8> {
  claim result == table_bytes(entries)

  var out = List<u8>()
  for at, entry in entries {
    invariant out == entries[..at].flat_map(entry_bytes)

    put_entry(edit out, entry)
  }

  out.push(end_byte)
  put_escaped(edit out, checksum(out))
  out
}

fn put_entry(edit out: List<u8>, entry: Entry) {
  claim out == old out + entry_bytes(entry)

  match entry {
    :command(code, payload) => {
      put_escaped(edit out, code)
      put_escaped(edit out, u8(payload.size))
      spec start = out
      for at, byte in payload {
        invariant out == start + payload[..at].flat_map(escaped)

        put_escaped(edit out, byte)
      }
    }
    :delay(ms) => {
      out.push(delay_marker)
      put_escaped(edit out, u8(ms / 256))
      put_escaped(edit out, u8(ms % 256))
    }
  }
}

fn put_escaped(edit out: List<u8>, byte: u8) {
  claim out == old out + escaped(byte)

  if byte >= escape_byte {
    out.push(escape_byte)
    out.push(byte - escape_offset)
  } else {
    out.push(byte)
  }
}

// ## Reading

pub type Damage =
  | cut_short
  | unescaped(u8)
  | bad_escape(u8)
  | zero_delay
  | wrong_checksum(stored: u8, expected: u8)
  | trailing_bytes

pub data Damaged { offset: Int, damage: Damage }

Damaged is Shown {
  fn text(self) -> Text {
    what = match @damage {
      :cut_short => "the table stops before its end byte and checksum"
      :unescaped(byte) => "the reserved byte {byte.hex(2)} isn't escaped"
      :bad_escape(byte) => "{escape_byte.hex(2)} {byte.hex(2)} isn't an escape"
      :zero_delay => "a delay is 0 ms"
      :wrong_checksum(stored, expected) =>
        "the checksum is {stored.hex(2)}, but the bytes call for {expected.hex(2)}"
      :trailing_bytes => "there are more bytes after the checksum"
    }

    "at offset {@offset}, {what}"
  }
}

// Accepts exactly the tables that `encode` can write. Taking any other spelling of a table would
// mean that an unchanged one was saved with different bytes.
pub fn decode(input: [u8]) -> List<Entry> fails Damaged {
  claim if succeeds { input == table_bytes(result) }
  claim every entries: List<Entry> {
    if input == table_bytes(entries) { succeeds and result == entries }
  }

  var reader = Reader { rest: input, input_size: input.size }, found = List<Entry>()
  while reader.rest.first() != end_byte {
    invariant input == found.flat_map(entry_bytes) + reader.rest
    invariant every entries: List<Entry> {
      if input == table_bytes(entries) {
        found.size <= entries.size and found == entries[..found.size]
      }
    }

    prove every entries: List<Entry> {
      if input == table_bytes(entries) {
        found.size < entries.size and reader.rest.starts_with(entry_bytes(entries[found.size]))
      }
    } by {
      what_follows(entries, found.size, reader.rest)
    }

    found.push(reader.entry())
  }

  prove every entries: List<Entry> {
    if input == table_bytes(entries) { found == entries }
  } by {
    what_follows(entries, found.size, reader.rest)
  }

  reader.rest = reader.rest[1..]
  checksum_at = reader.offset()
  expected = checksum(input[..input.size - reader.rest.size])
  stored = reader.byte()
  if stored != expected {
    fail Damaged { offset: checksum_at, damage: :wrong_checksum(stored, expected) }
  }

  if not reader.rest.is_empty() { fail reader.damaged(:trailing_bytes) }
  found
}

// After some of a table's entries comes the next one, or the end byte if there are no more.
proof fn what_follows(entries: [Entry], count: Int, rest: [u8]) {
  require 0 <= count <= entries.size
  require table_bytes(entries) == entries[..count].flat_map(entry_bytes) + rest

  claim (rest.first() == end_byte) == (count == entries.size)
  claim if count < entries.size { rest.starts_with(entry_bytes(entries[count])) }

  if count < entries.size {
    prove entries == entries[..count] + [entries[count]] + entries[count + 1..]
    prove entries.flat_map(entry_bytes)
      == entries[..count].flat_map(entry_bytes)
        + entry_bytes(entries[count])
        + entries[count + 1..].flat_map(entry_bytes)
  }
}

// Each of a Reader's calls claims that it consumes the encoding of what it returns, and that it
// accepts the encoding of any value.
type Reader { rest: [u8], input_size: Size }

fn Reader.offset(self) -> Int { @input_size - @rest.size }

fn Reader.damaged(self, damage: Damage) -> Damaged { Damaged { offset: @offset(), damage } }

fn Reader.entry(edit self) -> Entry fails Damaged {
  claim if succeeds { old @rest == entry_bytes(result) + @rest }
  claim every entry: Entry {
    if (old @rest).starts_with(entry_bytes(entry)) { succeeds and result == entry }
  }

  if @rest.first() == delay_marker {
    start = @offset()
    @rest = @rest[1..]
    high = @byte()
    low = @byte()
    ms = DelayMs.of(Int(high) * 256 + low) else fail Damaged { offset: start, damage: :zero_delay }
    return :delay(ms)
  }

  code = @byte()
  length = @byte()
  :command(code, @payload(length))
}

fn Reader.payload(edit self, length: u8) -> Payload fails Damaged {
  claim if succeeds {
    result.size == length and old @rest == result.flat_map(escaped) + @rest
  }

  claim every payload: Payload {
    if payload.size == length and (old @rest).starts_with(payload.flat_map(escaped)) {
      succeeds and result == payload
    }
  }

  var found = List<u8>()
  for at in 0..Int(length) {
    invariant found.size == at and old @rest == found.flat_map(escaped) + @rest
    invariant every payload: Payload {
      if payload.size == length and (old @rest).starts_with(payload.flat_map(escaped)) {
        found == payload[..at]
      }
    }

    found.push(@byte())
  }

  found
}

fn Reader.byte(edit self) -> u8 fails Damaged {
  claim if succeeds { old @rest == escaped(result) + @rest }
  claim every byte: u8 {
    if (old @rest).starts_with(escaped(byte)) { succeeds and result == byte }
  }

  first = @rest.first() else fail @damaged(:cut_short)
  if first < escape_byte {
    @rest = @rest[1..]
    return first
  }

  if first != escape_byte { fail @damaged(:unescaped(first)) }
  second = @rest.get(1) else fail @damaged(:cut_short)
  if second < escape_byte - escape_offset or second > delay_marker - escape_offset {
    fail @damaged(:bad_escape(second))
  }

  @rest = @rest[2..]
  second + escape_offset
}

// ## Round trips

pub proof fn decoding_undoes_encoding(entries: List<Entry>) {
  claim decode(encode(entries)) == entries
}

pub proof fn encoding_undoes_decoding(bytes: [u8]) {
  claim if decode(bytes) returns entries { encode(entries) == bytes }
}
