// The binary init table, as the device's loader reads it.
//
//   command   CODE LENGTH PAYLOAD...
//   delay     MARKER HIGH LOW           a wait in milliseconds
//   end       END CHECKSUM
//
// The marker, the end byte and the escape byte are reserved. Anywhere else in a table, each is
// written as the escape byte and then one that isn't reserved. So the marker only ever starts a
// delay, and for a given loader a list of entries has exactly one encoding.

pub module

must not panic

import ./checksums { checksum, checksum_of }
import ./description { Loader, standard_loader }

pub const max_delay_ms = 65_535
pub const max_payload_size = 255

pub type DelayMs = Int where 1 <= it <= max_delay_ms
pub type Payload = List<u8> where it.size <= max_payload_size
pub type Entry = command(code: u8, payload: Payload) | delay(DelayMs)

// ## The format

pub spec fn escaped(byte: u8, loader: Loader) -> List<u8> {
  if loader.is_reserved(byte) { [loader.escape, loader.follower(byte)] } else { [byte] }
}

pub spec fn payload_bytes(payload: [u8], loader: Loader) -> List<u8> {
  payload.flat_map(byte => escaped(byte, loader))
}

pub spec fn entry_bytes(entry: Entry, loader: Loader) -> List<u8> {
  match entry {
    :command(code, payload) =>
      escaped(code, loader) + escaped(u8(payload.size), loader) + payload_bytes(payload, loader)
    :delay(ms) => [loader.marker] + escaped(u8(ms / 256), loader) + escaped(u8(ms % 256), loader)
  }
}

pub spec fn entries_bytes(entries: [Entry], loader: Loader) -> List<u8> {
  entries.flat_map(entry => entry_bytes(entry, loader))
}

pub spec fn table_bytes(entries: [Entry], loader: Loader) -> List<u8> {
  covered = entries_bytes(entries, loader) + [loader.end]
  covered + escaped(checksum_of(covered, loader.checksum), loader)
}

// ## Writing

pub fn encode(entries: [Entry], loader: Loader = standard_loader) -> List<u8> {
  claim result == table_bytes(entries, loader)

  var out = List<u8>()
  for at, entry in entries {
    invariant out == entries_bytes(entries[..at], loader)

    put_entry(edit out, entry, loader)
  }

  out.push(loader.end)
  put_escaped(edit out, checksum(out, loader.checksum), loader)
  out
}

fn put_entry(edit out: List<u8>, entry: Entry, loader: Loader) {
  claim out == old out + entry_bytes(entry, loader)

  match entry {
    :command(code, payload) => {
      put_escaped(edit out, code, loader)
      put_escaped(edit out, u8(payload.size), loader)
      spec start = out
      for at, byte in payload {
        invariant out == start + payload_bytes(payload[..at], loader)

        put_escaped(edit out, byte, loader)
      }
    }
    :delay(ms) => {
      out.push(loader.marker)
      put_escaped(edit out, u8(ms / 256), loader)
      put_escaped(edit out, u8(ms % 256), loader)
    }
  }
}

fn put_escaped(edit out: List<u8>, byte: u8, loader: Loader) {
  claim out == old out + escaped(byte, loader)

  if loader.is_reserved(byte) {
    out.push(loader.escape)
    out.push(loader.follower(byte))
  } else {
    out.push(byte)
  }
}

// ## Reading

pub type Damage =
  | cut_short
  | unescaped(u8)
  | bad_escape(escape: u8, follower: u8)
  | zero_delay
  | wrong_checksum(stored: u8, expected: u8)
  | trailing_bytes

pub data Damaged { offset: Int, damage: Damage }

Damaged is Shown {
  fn text(self) -> Text {
    what = match @damage {
      :cut_short => "the table stops before its end byte and checksum"
      :unescaped(byte) => "the reserved byte {byte.hex(2)} isn't escaped"
      :bad_escape(escape, follower) => "{escape.hex(2)} {follower.hex(2)} isn't an escape"
      :zero_delay => "a delay is 0 ms"
      :wrong_checksum(stored, expected) =>
        "the checksum is {stored.hex(2)}, but the bytes call for {expected.hex(2)}"
      :trailing_bytes => "there are more bytes after the checksum"
    }

    "at offset {@offset}, {what}"
  }
}

// Accepts exactly the tables that `encode` can write. Taking any other spelling of a table would
// mean that an unchanged one was saved with different bytes.
pub fn decode(input: [u8], loader: Loader = standard_loader) -> List<Entry> fails Damaged {
  claim if succeeds { input == table_bytes(result, loader) }
  claim every entries: List<Entry> {
    if input == table_bytes(entries, loader) { succeeds and result == entries }
  }

  var reader = Reader { rest: input, input_size: input.size, loader }, found = List<Entry>()
  while reader.rest.first() != loader.end {
    invariant input == entries_bytes(found, loader) + reader.rest
    invariant every entries: List<Entry> {
      if input == table_bytes(entries, loader) {
        found.size <= entries.size and found == entries[..found.size]
      }
    }

    prove every entries: List<Entry> {
      if input == table_bytes(entries, loader) {
        found.size < entries.size
          and reader.rest.starts_with(entry_bytes(entries[found.size], loader))
      }
    } by {
      what_follows(entries, found.size, reader.rest, loader)
    }

    found.push(reader.entry())
  }

  prove every entries: List<Entry> {
    if input == table_bytes(entries, loader) { found == entries }
  } by {
    what_follows(entries, found.size, reader.rest, loader)
  }

  reader.rest = reader.rest[1..]
  checksum_at = reader.offset()
  expected = checksum(input[..input.size - reader.rest.size], loader.checksum)
  stored = reader.byte()
  if stored != expected {
    fail Damaged { offset: checksum_at, damage: :wrong_checksum(stored, expected) }
  }

  if not reader.rest.is_empty() { fail reader.damaged(:trailing_bytes) }
  found
}

// After some of a table's entries comes the next one, or the end byte if there are no more.
proof fn what_follows(entries: [Entry], count: Int, rest: [u8], loader: Loader) {
  require 0 <= count <= entries.size
  require table_bytes(entries, loader) == entries_bytes(entries[..count], loader) + rest

  claim (rest.first() == loader.end) == (count == entries.size)
  claim if count < entries.size { rest.starts_with(entry_bytes(entries[count], loader)) }

  if count < entries.size {
    prove entries == entries[..count] + [entries[count]] + entries[count + 1..]
    prove entries_bytes(entries, loader)
      == entries_bytes(entries[..count], loader)
        + entry_bytes(entries[count], loader)
        + entries_bytes(entries[count + 1..], loader)
  }
}

// Each of a Reader's calls claims that it consumes the encoding of what it returns, and that it
// accepts the encoding of any value.
type Reader { rest: [u8], input_size: Size, loader: Loader }

fn Reader.offset(self) -> Int { @input_size - @rest.size }

fn Reader.damaged(self, damage: Damage) -> Damaged { Damaged { offset: @offset(), damage } }

fn Reader.entry(edit self) -> Entry fails Damaged {
  claim if succeeds { old @rest == entry_bytes(result, @loader) + @rest }
  claim every entry: Entry {
    if (old @rest).starts_with(entry_bytes(entry, @loader)) { succeeds and result == entry }
  }

  if @rest.first() == @loader.marker {
    start = @offset()
    @rest = @rest[1..]
    high = @byte()
    low = @byte()
    ms = DelayMs.of(Int(high) * 256 + low) else fail Damaged { offset: start, damage: :zero_delay }
    return :delay(ms)
  }

  code = @byte()
  length = @byte()
  :command(code, @payload(length))
}

fn Reader.payload(edit self, length: u8) -> Payload fails Damaged {
  claim if succeeds {
    result.size == length and old @rest == payload_bytes(result, @loader) + @rest
  }

  claim every payload: Payload {
    if payload.size == length and (old @rest).starts_with(payload_bytes(payload, @loader)) {
      succeeds and result == payload
    }
  }

  var found = List<u8>()
  for at in 0..Int(length) {
    invariant found.size == at and old @rest == payload_bytes(found, @loader) + @rest
    invariant every payload: Payload {
      if payload.size == length and (old @rest).starts_with(payload_bytes(payload, @loader)) {
        found == payload[..at]
      }
    }

    found.push(@byte())
  }

  found
}

fn Reader.byte(edit self) -> u8 fails Damaged {
  claim if succeeds { old @rest == escaped(result, @loader) + @rest }
  claim every byte: u8 {
    if (old @rest).starts_with(escaped(byte, @loader)) { succeeds and result == byte }
  }

  first = @rest.first() else fail @damaged(:cut_short)
  if not @loader.is_reserved(first) {
    @rest = @rest[1..]
    return first
  }

  if first != @loader.escape { fail @damaged(:unescaped(first)) }
  second = @rest.get(1) else fail @damaged(:cut_short)
  value = @loader.escaped_value(second)
  if not @loader.is_reserved(value) { fail @damaged(:bad_escape(first, second)) }
  @rest = @rest[2..]
  value
}

// ## Round trips

pub proof fn decoding_undoes_encoding(entries: List<Entry>, loader: Loader) {
  claim decode(encode(entries, loader), loader) == entries
}

pub proof fn encoding_undoes_decoding(bytes: [u8], loader: Loader) {
  claim if decode(bytes, loader) returns entries { encode(entries, loader) == bytes }
}
