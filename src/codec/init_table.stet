// The binary init table, as the device's loader reads it.
//
//   command   CODE LENGTH PAYLOAD...
//   delay     MARKER COUNT              a wait in the loader's units, in one byte or two
//   end       END CHECKSUM PADDING...   with padding only if the loader has a slot
//
// The marker, the end byte and the escape byte are reserved. Anywhere else before the padding, each
// is written as the escape byte and then one that isn't reserved. So the loader only meets a marker
// at a delay, and for a given loader a list of entries has exactly one encoding.

pub module

must not panic

import ./checksums { checksum, checksum_of }
import ./loader { DelayMs, Loader, max_payload_size, standard_loader }

pub type Payload = List<u8> where it.size <= max_payload_size
pub type Entry = command(code: u8, payload: Payload) | delay(DelayMs)

// ## The format

pub spec fn is_allowed(entry: Entry, loader: Loader) -> Bool {
  match entry {
    :command(_, payload) => payload.size <= loader.max_payload
    :delay(ms) => ms <= loader.longest_delay() and ms % loader.delay_unit == 0
  }
}

pub spec fn are_allowed(entries: [Entry], loader: Loader) -> Bool {
  every entry in entries { is_allowed(entry, loader) }
}

pub spec fn escaped(byte: u8, loader: Loader) -> List<u8> {
  if loader.is_reserved(byte) { [loader.escape, loader.follower(byte)] } else { [byte] }
}

pub spec fn payload_bytes(payload: [u8], loader: Loader) -> List<u8> {
  payload.flat_map(byte => escaped(byte, loader))
}

pub spec fn count_bytes(count: u16, loader: Loader) -> List<u8> {
  high = escaped(u8(count / 256), loader)
  low = escaped(u8(count % 256), loader)
  match loader.delay_bytes {
    :one => low
    :two_big => high + low
    :two_little => low + high
  }
}

pub spec fn entry_bytes(entry: Entry, loader: Loader) -> List<u8> {
  match entry {
    :command(code, payload) =>
      escaped(code, loader) + escaped(u8(payload.size), loader) + payload_bytes(payload, loader)
    :delay(ms) => [loader.marker] + count_bytes(u16(ms / loader.delay_unit), loader)
  }
}

pub spec fn entries_bytes(entries: [Entry], loader: Loader) -> List<u8> {
  entries.flat_map(entry => entry_bytes(entry, loader))
}

pub spec fn stored_bytes(entries: [Entry], loader: Loader) -> List<u8> {
  covered = entries_bytes(entries, loader) + [loader.end]
  covered + escaped(checksum_of(covered, loader.checksum), loader)
}

pub spec fn padding_after(stored_size: Int, loader: Loader) -> List<u8> {
  slot = loader.slot else return []
  repeated_byte(slot.pad, max(slot.size - stored_size, 0))
}

pub spec fn table_bytes(entries: [Entry], loader: Loader) -> List<u8> {
  stored = stored_bytes(entries, loader)
  stored + padding_after(stored.size, loader)
}

pub spec fn can_store(entries: [Entry], loader: Loader) -> Bool {
  are_allowed(entries, loader)
    and if loader.slot is some(slot) { stored_bytes(entries, loader).size <= slot.size }
}

pub spec fn is_table_of(bytes: [u8], entries: [Entry], loader: Loader) -> Bool {
  can_store(entries, loader) and bytes == table_bytes(entries, loader)
}

// ## Writing

pub fn encode(entries: [Entry], loader: Loader = standard_loader) -> List<u8> {
  proved require can_store(entries, loader)
  claim result == table_bytes(entries, loader)

  var out = unpadded(entries, loader)
  if loader.slot is some(slot) { out.grow_to(slot.size, slot.pad) }
  out
}

// Returns how many bytes too long the table is for the loader's slot, or 0 if it fits.
pub fn bytes_over(entries: [Entry], loader: Loader) -> Int {
  claim result
    == if loader.slot is some(slot) {
      max(stored_bytes(entries, loader).size - slot.size, 0)
    } else {
      0
    }

  slot = loader.slot else return 0
  max(unpadded(entries, loader).size - slot.size, 0)
}

fn unpadded(entries: [Entry], loader: Loader) -> List<u8> {
  claim result == stored_bytes(entries, loader)

  var out = List<u8>()
  for at, entry in entries {
    invariant out == entries_bytes(entries[..at], loader)

    put_entry(edit out, entry, loader)
  }

  out.push(loader.end)
  put_escaped(edit out, checksum(out, loader.checksum), loader)
  out
}

fn put_entry(edit out: List<u8>, entry: Entry, loader: Loader) {
  claim out == old out + entry_bytes(entry, loader)

  match entry {
    :command(code, payload) => {
      put_escaped(edit out, code, loader)
      put_escaped(edit out, u8(payload.size), loader)
      spec start = out
      for at, byte in payload {
        invariant out == start + payload_bytes(payload[..at], loader)

        put_escaped(edit out, byte, loader)
      }
    }
    :delay(ms) => {
      out.push(loader.marker)
      put_count(edit out, u16(ms / loader.delay_unit), loader)
    }
  }
}

fn put_count(edit out: List<u8>, count: u16, loader: Loader) {
  claim out == old out + count_bytes(count, loader)

  if loader.delay_bytes is :two_big { put_escaped(edit out, u8(count / 256), loader) }
  put_escaped(edit out, u8(count % 256), loader)
  if loader.delay_bytes is :two_little { put_escaped(edit out, u8(count / 256), loader) }
}

fn put_escaped(edit out: List<u8>, byte: u8, loader: Loader) {
  claim out == old out + escaped(byte, loader)

  if loader.is_reserved(byte) {
    out.push(loader.escape)
    out.push(loader.follower(byte))
  } else {
    out.push(byte)
  }
}

// ## Reading

pub type Damage =
  | cut_short
  | unescaped(u8)
  | bad_escape(escape: u8, follower: u8)
  | zero_delay
  | long_delay(ms: Int, limit: Int)
  | long_payload(size: u8, limit: u8)
  | wrong_checksum(stored: u8, expected: u8)
  | trailing_bytes
  | wrong_size(size: Int, slot_size: Int)
  | wrong_padding(stored: u8, expected: u8)

pub data Damaged { offset: Int, damage: Damage }

Damaged is Shown {
  fn text(self) -> Text {
    what = match @damage {
      :cut_short => "the table stops before its end byte and checksum"
      :unescaped(byte) => "the reserved byte {byte.hex(2)} isn't escaped"
      :bad_escape(escape, follower) => "{escape.hex(2)} {follower.hex(2)} isn't an escape"
      :zero_delay => "a delay is 0 ms"
      :long_delay(ms, limit) => "a delay is {ms} ms, and the loader's maximum is {limit}"
      :long_payload(size, limit) =>
        "a payload's length is {size}, and the loader's maximum is {limit}"
      :wrong_checksum(stored, expected) =>
        "the checksum is {stored.hex(2)}, but the bytes call for {expected.hex(2)}"
      :trailing_bytes => "there are more bytes after the checksum"
      :wrong_size(size, slot_size) => "the file's size is {size}, but the slot's is {slot_size}"
      :wrong_padding(stored, expected) =>
        "the padding is {stored.hex(2)}, but should be {expected.hex(2)}"
    }

    "at offset {@offset}, {what}"
  }
}

// Accepts exactly the tables that `encode` can write. Taking any other spelling of a table would
// mean that an unchanged one was saved with different bytes.
pub fn decode(input: [u8], loader: Loader = standard_loader) -> List<Entry> fails Damaged {
  claim if succeeds { is_table_of(input, result, loader) }
  claim every entries: List<Entry> {
    if is_table_of(input, entries, loader) { succeeds and result == entries }
  }

  if loader.slot is some(slot) and input.size != slot.size {
    fail Damaged { offset: min(input.size, slot.size), damage: :wrong_size(input.size, slot.size) }
  }

  var reader = Reader { rest: input, input_size: input.size, loader }, found = List<Entry>()
  while reader.rest.first() != loader.end {
    invariant reader.loader == loader and are_allowed(found, loader)
    invariant input == entries_bytes(found, loader) + reader.rest
    invariant every entries: List<Entry> {
      if is_table_of(input, entries, loader) {
        found.size <= entries.size and found == entries[..found.size]
      }
    }

    prove every entries: List<Entry> {
      if is_table_of(input, entries, loader) {
        found.size < entries.size
          and reader.rest.starts_with(entry_bytes(entries[found.size], loader))
      }
    } by {
      what_follows(entries, found.size, reader.rest, loader)
    }

    found.push(reader.entry())
  }

  prove every entries: List<Entry> {
    if is_table_of(input, entries, loader) { found == entries }
  } by {
    what_follows(entries, found.size, reader.rest, loader)
  }

  reader.rest = reader.rest[1..]
  checksum_at = reader.offset()
  expected = checksum(input[..input.size - reader.rest.size], loader.checksum)
  stored = reader.byte()
  if stored != expected {
    fail Damaged { offset: checksum_at, damage: :wrong_checksum(stored, expected) }
  }

  reader.check_padding()
  found
}

// After some of a table's entries comes the next one, or the end byte if there are no more.
proof fn what_follows(entries: [Entry], count: Int, rest: [u8], loader: Loader) {
  require 0 <= count <= entries.size
  require table_bytes(entries, loader) == entries_bytes(entries[..count], loader) + rest

  claim (rest.first() == loader.end) == (count == entries.size)
  claim if count < entries.size { rest.starts_with(entry_bytes(entries[count], loader)) }

  if count < entries.size {
    prove entries_bytes(entries, loader)
      == entries_bytes(entries[..count], loader)
        + entry_bytes(entries[count], loader)
        + entries_bytes(entries[count + 1..], loader)
  }
}

// Each of a Reader's calls claims that it consumes the encoding of what it returns, and that it
// accepts the encoding of any value.
type Reader { rest: [u8], input_size: Size, loader: Loader }

fn Reader.offset(self) -> Int { @input_size - @rest.size }

fn Reader.damaged(self, damage: Damage) -> Damaged { Damaged { offset: @offset(), damage } }

fn Reader.check_padding(self) fails Damaged {
  claim succeeds
    == if @loader.slot is some(slot) {
      every byte in @rest { byte == slot.pad }
    } else {
      @rest.is_empty()
    }

  if @loader.slot is some(slot) {
    at = @rest.find_where(byte => byte != slot.pad) else return
    fail Damaged { offset: @offset() + at, damage: :wrong_padding(@rest[at], slot.pad) }
  }

  if not @rest.is_empty() { fail @damaged(:trailing_bytes) }
}

fn Reader.entry(edit self) -> Entry fails Damaged {
  claim if succeeds {
    is_allowed(result, @loader) and old @rest == entry_bytes(result, @loader) + @rest
  }

  claim every entry: Entry {
    if is_allowed(entry, @loader) and (old @rest).starts_with(entry_bytes(entry, @loader)) {
      succeeds and result == entry
    }
  }

  offset = @offset()
  if @rest.first() == @loader.marker {
    @rest = @rest[1..]
    ms = Int(@count()) * @loader.delay_unit
    limit = @loader.longest_delay()
    if ms == 0 { fail Damaged { offset, damage: :zero_delay } }
    if ms > limit { fail Damaged { offset, damage: :long_delay(ms, limit) } }
    return :delay(ms)
  }

  code = @byte()
  length = @byte()
  if length > @loader.max_payload {
    fail Damaged { offset, damage: :long_payload(length, @loader.max_payload) }
  }

  :command(code, @payload(length))
}

fn Reader.count(edit self) -> u16 fails Damaged {
  claim if succeeds { old @rest == count_bytes(result, @loader) + @rest }
  claim every count: u16 {
    if count <= @loader.delay_bytes.max_count
        and (old @rest).starts_with(count_bytes(count, @loader)) {
      succeeds and result == count
    }
  }

  first = u16(@byte())
  match @loader.delay_bytes {
    :one => first
    :two_big => first * 256 + @byte()
    :two_little => u16(@byte()) * 256 + first
  }
}

fn Reader.payload(edit self, length: u8) -> Payload fails Damaged {
  claim if succeeds {
    result.size == length and old @rest == payload_bytes(result, @loader) + @rest
  }

  claim every payload: Payload {
    if payload.size == length and (old @rest).starts_with(payload_bytes(payload, @loader)) {
      succeeds and result == payload
    }
  }

  var found = List<u8>()
  for at in 0..Int(length) {
    invariant found.size == at and old @rest == payload_bytes(found, @loader) + @rest
    invariant every payload: Payload {
      if payload.size == length and (old @rest).starts_with(payload_bytes(payload, @loader)) {
        found == payload[..at]
      }
    }

    found.push(@byte())
  }

  found
}

fn Reader.byte(edit self) -> u8 fails Damaged {
  claim if succeeds { old @rest == escaped(result, @loader) + @rest }
  claim every byte: u8 {
    if (old @rest).starts_with(escaped(byte, @loader)) { succeeds and result == byte }
  }

  first = @rest.first() else fail @damaged(:cut_short)
  if not @loader.is_reserved(first) {
    @rest = @rest[1..]
    return first
  }

  if first != @loader.escape { fail @damaged(:unescaped(first)) }
  second = @rest.get(1) else fail @damaged(:cut_short)
  value = @loader.escaped_value(second)
  if not @loader.is_reserved(value) { fail @damaged(:bad_escape(first, second)) }
  @rest = @rest[2..]
  value
}

// ## Round trips

pub proof fn decoding_undoes_encoding(entries: List<Entry>, loader: Loader) {
  require can_store(entries, loader)

  claim decode(encode(entries, loader), loader) == entries
}

pub proof fn encoding_undoes_decoding(bytes: [u8], loader: Loader) {
  claim if decode(bytes, loader) returns entries { encode(entries, loader) == bytes }
}
