// The binary init table, as the device's loader reads it.
//
//   command   CODE LENGTH PAYLOAD...
//   delay     FF HIGH LOW               a wait in milliseconds
//   end       FE CHECKSUM
//
// FF, FE and FD are reserved. Anywhere else in a table, each is written as FD and then the byte
// less 0x20. So FF only ever starts a delay, and a list of entries has exactly one encoding.

pub module

must not panic

const delay_marker: u8 = 0xff
const end_byte: u8 = 0xfe
const escape_byte: u8 = 0xfd
const escape_offset: u8 = 0x20

pub const max_delay_ms = 65_535
pub const max_payload_size = 255

pub type DelayMs = Int where 1 <= it <= max_delay_ms
pub type Payload = List<u8> where it.size <= max_payload_size
pub type Entry = command(code: u8, payload: Payload) | delay(DelayMs)

// ## The format

pub spec fn escaped(byte: u8) -> List<u8> {
  if byte >= escape_byte { [escape_byte, byte - escape_offset] } else { [byte] }
}

pub spec fn entry_bytes(entry: Entry) -> List<u8> {
  match entry {
    :command(code, payload) => escaped(code) + escaped(u8(payload.size)) + payload.flat_map(escaped)
    :delay(ms) => [delay_marker] + escaped(u8(ms / 256)) + escaped(u8(ms % 256))
  }
}

pub spec fn checksum_of(bytes: [u8]) -> u8 { u8((256 - bytes.sum() % 256) % 256) }

pub spec fn table_bytes(entries: [Entry]) -> List<u8> {
  covered = entries.flat_map(entry_bytes) + [end_byte]
  covered + escaped(checksum_of(covered))
}

// Returns the byte that brings the sum of `bytes` to a multiple of 256.
fn checksum(bytes: [u8]) -> u8 {
  claim result == checksum_of(bytes)

  var remainder = u8(0)
  for at, byte in bytes {
    invariant remainder == checksum_of(bytes[..at])

    remainder = remainder -% byte
  }

  remainder
}

// ## Writing

pub fn encode(entries: [Entry]) -> List<u8> {
  claim result == table_bytes(entries)

  var out = List<u8>()
  for at, entry in entries {
    invariant out == entries[..at].flat_map(entry_bytes)

    put_entry(edit out, entry)
  }

  out.push(end_byte)
  put_escaped(edit out, checksum(out))
  out
}

fn put_entry(edit out: List<u8>, entry: Entry) {
  claim out == old out + entry_bytes(entry)

  match entry {
    :command(code, payload) => {
      put_escaped(edit out, code)
      put_escaped(edit out, u8(payload.size))
      spec start = out
      for at, byte in payload {
        invariant out == start + payload[..at].flat_map(escaped)

        put_escaped(edit out, byte)
      }
    }
    :delay(ms) => {
      out.push(delay_marker)
      put_escaped(edit out, u8(ms / 256))
      put_escaped(edit out, u8(ms % 256))
    }
  }
}

fn put_escaped(edit out: List<u8>, byte: u8) {
  claim out == old out + escaped(byte)

  if byte >= escape_byte {
    out.push(escape_byte)
    out.push(byte - escape_offset)
  } else {
    out.push(byte)
  }
}
