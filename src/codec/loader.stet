// What the device's loader makes of any table that `encode` writes. This model of the loader has
// its own numbers and shares nothing with the codec, so a slip there breaks a proof here.
import ./init_table { Entry, encode, entry_bytes, escaped, table_bytes }

// ## The loader

// The value of the first byte, or of the first two if they're an escape.
spec fn first_value(bytes: [u8]) -> Int {
  if bytes.size == 0 { return 0 }
  if bytes[0] == 0xfd and bytes.size >= 2 { bytes[1] + 0x20 } else { bytes[0] }
}

spec fn after_value(bytes: [u8]) -> [u8] {
  if bytes.size == 0 { return [] }
  if bytes[0] == 0xfd and bytes.size >= 2 { bytes[2..] } else { bytes[1..] }
}

// The worst case is a loader that takes every marker for a delay, wherever in the file it is.
spec fn delays_scanned(bytes: [u8]) -> [Int] {
  if bytes.size == 0 { return [] }
  rest = bytes[1..]
  if bytes[0] != 0xff { return delays_scanned(rest) }
  [first_value(rest) * 256 + first_value(after_value(rest))] + delays_scanned(rest)
}

spec fn unescaped(bytes: [u8]) -> [Int] {
  decreases bytes.size

  if bytes.size == 0 { [] } else { [first_value(bytes)] + unescaped(after_value(bytes)) }
}

spec fn has_matching_checksum(bytes: [u8]) -> Bool {
  end = bytes.find_where(byte => byte == 0xfe) else return false
  stored = bytes[end + 1..]
  stored.size > 0
    and after_value(stored).size == 0
    and (bytes[..end + 1].sum() + first_value(stored)) % 256 == 0
}

// ## What the engineer wrote

spec fn delays_written(entry: Entry) -> [Int] {
  match entry {
    :command(_, _) => []
    :delay(ms) => [ms]
  }
}

spec fn values_written(entry: Entry) -> [Int] {
  match entry {
    :command(code, payload) => [Int(code), payload.size] + payload.map(byte => Int(byte))
    :delay(ms) => [0xff, ms / 256, ms % 256]
  }
}

// ## The rules

pub proof fn loader_sees_just_the_delays_written(entries: [Entry]) {
  claim delays_scanned(encode(entries)) == entries.flat_map(delays_written)
  claim every ms in delays_scanned(encode(entries)) { 1 <= ms <= 65_535 }

  spec checksum = init_table.checksum_of(entries.flat_map(entry_bytes) + [0xfe])
  scan_entries(entries, [0xfe] + escaped(checksum))
  delays_are_in_range(entries)
}

// Each command arrives as its code, its payload's length and its payload.
pub proof fn loader_reads_the_values_written(entries: [Entry]) {
  claim (entries.flat_map(values_written) + [0xfe]).is_prefix_of(unescaped(encode(entries)))

  spec checksum = init_table.checksum_of(entries.flat_map(entry_bytes) + [0xfe])
  unescape_entries(entries, [0xfe] + escaped(checksum))
}

pub proof fn checksum_matches(entries: [Entry]) {
  claim has_matching_checksum(encode(entries))

  no_early_end(entries)
}

// ## Lemmas

proof fn escapes_hide_markers(payload: [u8]) {
  claim every byte in payload.flat_map(escaped) { byte < 0xfe }
}

proof fn no_early_end(entries: [Entry]) {
  claim every byte in entries.flat_map(entry_bytes) { byte != 0xfe }

  if entries.last() is some(last) {
    no_early_end(entries[..entries.size - 1])
    if last is :command(_, payload) { escapes_hide_markers(payload) }
  }
}

proof fn delays_are_in_range(entries: [Entry]) {
  claim every ms in entries.flat_map(delays_written) { 1 <= ms <= 65_535 }
}

proof fn scan_past(skipped: [u8], rest: [u8]) {
  require every byte in skipped { byte != 0xff }

  claim delays_scanned(skipped + rest) == delays_scanned(rest)

  if skipped.size > 0 { scan_past(skipped[1..], rest) }
}

proof fn read_value(byte: u8, rest: [u8]) {
  claim first_value(escaped(byte) + rest) == byte and after_value(escaped(byte) + rest) == rest
  claim unescaped(escaped(byte) + rest) == [Int(byte)] + unescaped(rest)
}

proof fn scan_entry(entry: Entry, rest: [u8]) {
  claim delays_scanned(entry_bytes(entry) + rest) == delays_written(entry) + delays_scanned(rest)

  match entry {
    :command(_, payload) => {
      // This is what the escapes are for: no byte of a command is a marker.
      escapes_hide_markers(payload)
    }
    :delay(ms) => scan_past(escaped(u8(ms / 256)) + escaped(u8(ms % 256)), rest)
  }
}

proof fn scan_entries(entries: [Entry], rest: [u8]) {
  claim delays_scanned(entries.flat_map(entry_bytes) + rest)
    == entries.flat_map(delays_written) + delays_scanned(rest)

  if entries.last() is some(last) {
    scan_entries(entries[..entries.size - 1], entry_bytes(last) + rest)
    scan_entry(last, rest)
  }
}

proof fn unescape_payload(payload: [u8], rest: [u8]) {
  claim unescaped(payload.flat_map(escaped) + rest)
    == payload.map(byte => Int(byte)) + unescaped(rest)

  if payload.last() is some(last) {
    unescape_payload(payload[..payload.size - 1], escaped(last) + rest)
  }
}

proof fn unescape_entry(entry: Entry, rest: [u8]) {
  claim unescaped(entry_bytes(entry) + rest) == values_written(entry) + unescaped(rest)

  match entry {
    :command(code, payload) => {
      read_value(code, escaped(u8(payload.size)) + payload.flat_map(escaped) + rest)
      read_value(u8(payload.size), payload.flat_map(escaped) + rest)
      unescape_payload(payload, rest)
    }
    :delay(ms) => { read_value(u8(ms / 256), escaped(u8(ms % 256)) + rest) }
  }
}

proof fn unescape_entries(entries: [Entry], rest: [u8]) {
  claim unescaped(entries.flat_map(entry_bytes) + rest)
    == entries.flat_map(values_written) + unescaped(rest)

  if entries.last() is some(last) {
    unescape_entries(entries[..entries.size - 1], entry_bytes(last) + rest)
    unescape_entry(last, rest)
  }
}
