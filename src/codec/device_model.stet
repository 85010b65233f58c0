// What a device's loader makes of any table that `encode` writes for it. This model of the loader
// shares only its description with the codec, so a slip there breaks a proof here.
import ./checksums { checksum_of }
import ./init_table {
  Entry, are_allowed, can_store, count_bytes, encode, entries_bytes, entry_bytes, escaped,
  is_allowed, payload_bytes,
}
import ./loader { Loader }

// ## The loader

// The value of the first byte, or of the first two if they're an escape.
spec fn first_value(bytes: [u8], loader: Loader) -> Int {
  if bytes.size == 0 { return 0 }
  if bytes[0] == loader.escape and bytes.size >= 2 {
    match loader.escape_by {
      :minus(offset) => (bytes[1] + offset) % 256
      :xor(mask) => bytes[1] ^ mask
    }
  } else {
    bytes[0]
  }
}

spec fn after_value(bytes: [u8], loader: Loader) -> [u8] {
  if bytes.size == 0 { return [] }
  if bytes[0] == loader.escape and bytes.size >= 2 { bytes[2..] } else { bytes[1..] }
}

spec fn first_count(bytes: [u8], loader: Loader) -> Int {
  first = first_value(bytes, loader)
  second = first_value(after_value(bytes, loader), loader)
  match loader.delay_bytes {
    :one => first
    :two_big => first * 256 + second
    :two_little => second * 256 + first
  }
}

// The loader stops after the checksum, which is the value that follows the first end byte.
spec fn unread(file: [u8], loader: Loader) -> [u8] {
  claim result.size <= file.size

  end = file.find_where(byte => byte == loader.end) else return []
  after_value(file[end + 1..], loader)
}

spec fn loaded(file: [u8], loader: Loader) -> [u8] { file[..file.size - unread(file, loader).size] }

// The worst case is a loader that takes every marker that it loads for a delay, wherever it is.
spec fn delays_scanned(bytes: [u8], loader: Loader) -> [Int] {
  if bytes.size == 0 { return [] }
  rest = bytes[1..]
  if bytes[0] != loader.marker { return delays_scanned(rest, loader) }
  [first_count(rest, loader) * loader.delay_unit] + delays_scanned(rest, loader)
}

spec fn unescaped(bytes: [u8], loader: Loader) -> [Int] {
  decreases bytes.size

  if bytes.size == 0 {
    []
  } else {
    [first_value(bytes, loader)] + unescaped(after_value(bytes, loader), loader)
  }
}

spec fn is_checksum(value: Int, covered: [u8], loader: Loader) -> Bool {
  match loader.checksum {
    :sum => (covered.sum() + value) % 256 == 0
    :xor => value == parity(covered)
    :crc8 => value == crc_register(covered)
  }
}

spec fn parity(bytes: [u8]) -> u8 {
  last = bytes.last() else return 0
  last ^ parity(bytes[..bytes.size - 1])
}

spec fn crc_register(bytes: [u8]) -> u8 {
  last = bytes.last() else return 0
  shift_in(crc_register(bytes[..bytes.size - 1]), last)
}

// The register takes a bit at a time, highest first, and has its taps at x^2 + x + 1.
fn shift_in(register: u8, byte: u8) -> u8 {
  var shifted = register
  for bit in 0..8 {
    feedback = ((shifted >> 7) ^ (byte >> (7 - bit))) & 1
    shifted = (shifted <<% 1) ^ (feedback << 2) ^ (feedback << 1) ^ feedback
  }

  shifted
}

spec fn has_matching_checksum(bytes: [u8], loader: Loader) -> Bool {
  end = bytes.find_where(byte => byte == loader.end) else return false
  stored = bytes[end + 1..]
  stored.size > 0
    and after_value(stored, loader).size == 0
    and is_checksum(first_value(stored, loader), bytes[..end + 1], loader)
}

spec fn is_in_range(ms: Int, loader: Loader) -> Bool {
  loader.delay_unit <= ms <= (loader.max_delay else 65_535) and ms <= 65_535
}

// ## What the engineer wrote

spec fn delays_written(entry: Entry) -> [Int] {
  match entry {
    :command(_, _) => []
    :delay(ms) => [ms]
  }
}

spec fn values_written(entry: Entry, loader: Loader) -> [Int] {
  match entry {
    :command(code, payload) => [Int(code), payload.size] + payload.map(byte => Int(byte))
    :delay(ms) => [Int(loader.marker)] + count_values(ms / loader.delay_unit, loader)
  }
}

spec fn count_values(count: Int, loader: Loader) -> [Int] {
  match loader.delay_bytes {
    :one => [count]
    :two_big => [count / 256, count % 256]
    :two_little => [count % 256, count / 256]
  }
}

// ## The rules

pub proof fn loader_sees_just_the_delays_written(entries: [Entry], loader: Loader) {
  require can_store(entries, loader)

  claim delays_scanned(loaded(encode(entries, loader), loader), loader)
    == entries.flat_map(delays_written)
  claim every ms in delays_scanned(loaded(encode(entries, loader), loader), loader) {
    is_in_range(ms, loader)
  }

  where_it_stops(entries, loader)
  spec checksum = checksum_of(entries_bytes(entries, loader) + [loader.end], loader.checksum)
  scan_entries(entries, [loader.end] + escaped(checksum, loader), loader)
  delays_are_in_range(entries, loader)
}

// Each command arrives as its code, its payload's length and its payload.
pub proof fn loader_reads_the_values_written(entries: [Entry], loader: Loader) {
  require can_store(entries, loader)

  claim (entries.flat_map(entry => values_written(entry, loader)) + [Int(loader.end)]).is_prefix_of(
    unescaped(loaded(encode(entries, loader), loader), loader)
  )

  where_it_stops(entries, loader)
  spec checksum = checksum_of(entries_bytes(entries, loader) + [loader.end], loader.checksum)
  unescape_entries(entries, [loader.end] + escaped(checksum, loader), loader)
}

pub proof fn checksum_matches(entries: [Entry], loader: Loader) {
  require can_store(entries, loader)

  claim has_matching_checksum(loaded(encode(entries, loader), loader), loader)

  where_it_stops(entries, loader)
  no_early_end(entries, loader)
  checksums_agree(entries_bytes(entries, loader) + [loader.end])
}

pub proof fn only_padding_is_left_unread(entries: [Entry], loader: Loader) {
  require can_store(entries, loader)

  spec file = encode(entries, loader)
  claim if loader.slot is some(slot) {
    file.size == slot.size and every byte in unread(file, loader) { byte == slot.pad }
  } else {
    loaded(file, loader) == file
  }

  where_it_stops(entries, loader)
}

// ## Lemmas

proof fn where_it_stops(entries: [Entry], loader: Loader) {
  spec stored = init_table.stored_bytes(entries, loader)
  spec file = init_table.table_bytes(entries, loader)
  claim unread(file, loader) == init_table.padding_after(stored.size, loader)
  claim loaded(file, loader) == stored

  no_early_end(entries, loader)
}

proof fn crc_steps_agree(register: u8, byte: u8) {
  claim shift_in(register, byte) == checksums.crc8_step(register, byte) by bits
}

proof fn checksums_agree(bytes: [u8]) {
  claim parity(bytes) == checksums.xor_of(bytes) and crc_register(bytes) == checksums.crc8_of(bytes)

  if bytes.last() is some(last) {
    checksums_agree(bytes[..bytes.size - 1])
    crc_steps_agree(crc_register(bytes[..bytes.size - 1]), last)
  }
}

proof fn escapes_hide_markers(payload: [u8], loader: Loader) {
  claim every byte in payload_bytes(payload, loader) {
    byte != loader.marker and byte != loader.end
  }
}

proof fn no_early_end(entries: [Entry], loader: Loader) {
  claim every byte in entries_bytes(entries, loader) { byte != loader.end }

  if entries.last() is some(last) {
    no_early_end(entries[..entries.size - 1], loader)
    if last is :command(_, payload) { escapes_hide_markers(payload, loader) }
  }
}

proof fn delays_are_in_range(entries: [Entry], loader: Loader) {
  require are_allowed(entries, loader)

  claim every ms in entries.flat_map(delays_written) { is_in_range(ms, loader) }
}

proof fn scan_past(skipped: [u8], rest: [u8], loader: Loader) {
  require every byte in skipped { byte != loader.marker }

  claim delays_scanned(skipped + rest, loader) == delays_scanned(rest, loader)

  if skipped.size > 0 { scan_past(skipped[1..], rest, loader) }
}

proof fn read_value(byte: u8, rest: [u8], loader: Loader) {
  claim first_value(escaped(byte, loader) + rest, loader) == byte
    and after_value(escaped(byte, loader) + rest, loader) == rest
  claim unescaped(escaped(byte, loader) + rest, loader) == [Int(byte)] + unescaped(rest, loader)
}

proof fn read_count(count: u16, rest: [u8], loader: Loader) {
  require count <= loader.delay_bytes.max_count

  claim first_count(count_bytes(count, loader) + rest, loader) == count
  claim unescaped(count_bytes(count, loader) + rest, loader)
    == count_values(count, loader) + unescaped(rest, loader)

  spec high = u8(count / 256)
  spec low = u8(count % 256)
  read_value(high, escaped(low, loader) + rest, loader)
  read_value(low, escaped(high, loader) + rest, loader)
  read_value(high, rest, loader)
  read_value(low, rest, loader)
}

proof fn scan_entry(entry: Entry, rest: [u8], loader: Loader) {
  require is_allowed(entry, loader)

  claim delays_scanned(entry_bytes(entry, loader) + rest, loader)
    == delays_written(entry) + delays_scanned(rest, loader)

  match entry {
    :command(_, payload) => {
      // This is what the escapes are for: no byte of a command is a marker.
      escapes_hide_markers(payload, loader)
    }
    :delay(ms) => {
      spec count = u16(ms / loader.delay_unit)
      read_count(count, rest, loader)
      scan_past(count_bytes(count, loader), rest, loader)
    }
  }
}

proof fn scan_entries(entries: [Entry], rest: [u8], loader: Loader) {
  require are_allowed(entries, loader)

  claim delays_scanned(entries_bytes(entries, loader) + rest, loader)
    == entries.flat_map(delays_written) + delays_scanned(rest, loader)

  if entries.last() is some(last) {
    scan_entries(entries[..entries.size - 1], entry_bytes(last, loader) + rest, loader)
    scan_entry(last, rest, loader)
  }
}

proof fn unescape_payload(payload: [u8], rest: [u8], loader: Loader) {
  claim unescaped(payload_bytes(payload, loader) + rest, loader)
    == payload.map(byte => Int(byte)) + unescaped(rest, loader)

  if payload.last() is some(last) {
    unescape_payload(payload[..payload.size - 1], escaped(last, loader) + rest, loader)
  }
}

proof fn unescape_entry(entry: Entry, rest: [u8], loader: Loader) {
  require is_allowed(entry, loader)

  claim unescaped(entry_bytes(entry, loader) + rest, loader)
    == values_written(entry, loader) + unescaped(rest, loader)

  match entry {
    :command(code, payload) => {
      read_value(
        code,
        escaped(u8(payload.size), loader) + payload_bytes(payload, loader) + rest,
        loader,
      )
      read_value(u8(payload.size), payload_bytes(payload, loader) + rest, loader)
      unescape_payload(payload, rest, loader)
    }
    :delay(ms) => read_count(u16(ms / loader.delay_unit), rest, loader)
  }
}

proof fn unescape_entries(entries: [Entry], rest: [u8], loader: Loader) {
  require are_allowed(entries, loader)

  claim unescaped(entries_bytes(entries, loader) + rest, loader)
    == entries.flat_map(entry => values_written(entry, loader)) + unescaped(rest, loader)

  if entries.last() is some(last) {
    unescape_entries(entries[..entries.size - 1], entry_bytes(last, loader) + rest, loader)
    unescape_entry(last, rest, loader)
  }
}
