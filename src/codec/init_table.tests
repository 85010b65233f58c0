import ./loader { Description, Slot, SlotSize }

// The proofs show that the code follows `table_bytes`. These show that it's the right format.
test "the format, worked by hand" {
  expect encode([]) == [0xfe, 0x02]
  expect encode([:command(0x11, [])]) == [0x11, 0x00, 0xfe, 0xf1]
  expect encode([:command(0x3a, [0x55]), :delay(300)])
    == [0x3a, 0x01, 0x55, 0xff, 0x01, 0x2c, 0xfe, 0x46]
}

test "a reserved byte is escaped wherever it's data" {
  expect encode([:command(0x01, [0xfc, 0xfd, 0xfe, 0xff])])
    == [0x01, 0x04, 0xfc, 0xfd, 0xdd, 0xfd, 0xde, 0xfd, 0xdf, 0xfe, 0x70]
  expect encode([:command(0xff, [])]) == [0xfd, 0xdf, 0x00, 0xfe, 0x26]
  expect encode([:delay(65_535)]) == [0xff, 0xfd, 0xdf, 0xfd, 0xdf, 0xfe, 0x4b]
  expect encode([:command(0x01, List.filled(255, u8(0)))]).starts_with([0x01, 0xfd, 0xdf, 0x00])

  // This table's checksum is FF.
  expect encode([:command(0x03, [])]) == [0x03, 0x00, 0xfe, 0xfd, 0xdf]
}

fn damage_in(bytes: [u8], loader: Loader = standard_loader) -> Text {
  _ = decode(bytes, loader) catch e { return "{e}" }
  "none"
}

test "each kind of damage is reported with its offset" {
  expect damage_in([]) == "at offset 0, the table stops before its end byte and checksum"
  expect damage_in([0x01, 0x02, 0x00]).starts_with("at offset 3, the table stops")
  expect damage_in([0xfe]).starts_with("at offset 1, the table stops")
  expect damage_in([0x01, 0x01, 0xfd]).starts_with("at offset 2, the table stops")
  expect damage_in([0x01, 0x01, 0xff, 0xfe, 0x01])
    == "at offset 2, the reserved byte ff isn't escaped"
  expect damage_in([0x01, 0x01, 0xfd, 0x10, 0xfe, 0xf3]) == "at offset 2, fd 10 isn't an escape"
  expect damage_in([0x01, 0x00, 0xff, 0x00, 0x00, 0xfe, 0x02]) == "at offset 2, a delay is 0 ms"
  expect damage_in([0xfe, 0x03]) == "at offset 1, the checksum is 03, but the bytes call for 02"
  expect damage_in([0xfe, 0x02, 0xff]) == "at offset 2, there are more bytes after the checksum"
}

test "a table with any one byte changed, or cut short, is refused" {
  table_before = encode([:command(0xff, [0x00, 0xfd]), :delay(255), :command(0x29, [])])
  for at in 0..table_before.size {
    expect decode(table_before[..at]) fails Damaged { .. }
    for flipped in 1..=255 {
      var changed = copy table_before
      changed[at] ^= u8(flipped)
      expect decode(changed) fails Damaged { .. }
    }
  }
}

// ## Other loaders

const framed: Loader = Description { marker: 0x7e, end: 0x7c, escape: 0x7d, escape_by: :xor(0x20) }

test "just a loader's own reserved bytes are escaped, in its own way" {
  expect encode([:command(0x7c, [0x7d, 0x7e, 0xff]), :delay(0x7e)], framed)
    == [0x7d, 0x5c, 0x03, 0x7d, 0x5d, 0x7d, 0x5e, 0xff, 0x7e, 0x00, 0x7d, 0x5e, 0x7c, 0x9b]

  // The subtraction wraps, and even a length of 0 is escaped.
  expect encode([:command(0x11, [])], Description { marker: 0x00 })
    == [0x11, 0xfd, 0xe0, 0xfe, 0x14]
}

test "a checksum covers the stored bytes and the end byte, and is escaped like any value" {
  by_xor: Loader = Description { ..framed, checksum: :xor }
  expect encode([:command(0x7e, [])], by_xor) == [0x7d, 0x5e, 0x00, 0x7c, 0x5f]
  expect encode([:command(0x02, [])], by_xor) == [0x02, 0x00, 0x7c, 0x7d, 0x5e]
  expect encode([], Description { end: 0x01, checksum: :crc8 }) == [0x01, 0x07]
  expect damage_in([0x7c, 0x84], by_xor)
    == "at offset 1, the checksum is 84, but the bytes call for 7c"
}

test "damage is judged by the loader's own bytes" {
  expect damage_in([0x01, 0x01, 0x7e], framed) == "at offset 2, the reserved byte 7e isn't escaped"
  expect damage_in([0x01, 0x01, 0x7d, 0xdf], framed) == "at offset 2, 7d df isn't an escape"
}

test "a delay is stored as a count of units, in the loader's bytes" {
  expect encode([:delay(3000)], Description { delay_unit: 10 })
    .starts_with([0xff, 0x01, 0x2c, 0xfe])
  expect encode([:delay(511)], Description { delay_bytes: :two_little })
    .starts_with([0xff, 0xfd, 0xdf, 0x01, 0xfe])
  expect encode([:delay(120)], Description { delay_bytes: :one, delay_unit: 5 })
    .starts_with([0xff, 24, 0xfe])
}

test "a stored delay or payload that's over its limit is damage" {
  stored = encode([:command(0x11, []), :delay(66), :command(0x2a, [1, 2])])
  expect damage_in(stored, Description { max_delay: 66, max_payload: 2 }) == "none"
  expect damage_in(stored, Description { max_delay: 65 })
    == "at offset 2, a delay is 66 ms, and the loader's maximum is 65"
  expect damage_in(stored, Description { delay_unit: 1000 })
    == "at offset 2, a delay is 66000 ms, and the loader's maximum is 65535"
  expect damage_in(stored, Description { max_payload: 1 })
    == "at offset 5, a payload's length is 2, and the loader's maximum is 1"
}

// Makes any entry into one that the loader allows.
fn within_limits(entry: Entry, loader: Loader) -> Entry {
  match entry {
    :command(code, payload) => :command(code, payload.first_items(loader.max_payload))
    :delay(n) => :delay((n % (loader.longest_delay() / loader.delay_unit) + 1) * loader.delay_unit)
  }
}

// The slots are small, so that the test is quick and often has an exact fit.
test "a table reads back under any loader" (
  drawn: List<Entry>,
  any_loader: Loader,
  spare: u8?,
  pad: u8,
) {
  var loader: Loader = Description { ..any_loader, slot: none }
  entries = drawn.map(entry => within_limits(entry, loader))
  if spare is some(room) {
    loader = Description { ..loader, slot: Slot { size: encode(entries, loader).size + room, pad } }
  }

  expect decode(encode(entries, loader), loader) == entries
}

fn with_slot(size: SlotSize) -> Loader { Description { slot: Slot { size, pad: 0xff } } }

test "a slot is filled after the checksum, even with the marker" {
  expect encode([:command(0x11, [])], with_slot(6)) == [0x11, 0x00, 0xfe, 0xf1, 0xff, 0xff]
  expect encode([:command(0x11, [])], with_slot(4)) == [0x11, 0x00, 0xfe, 0xf1]
}

test "a checksum's escape takes room in the slot" {
  expect bytes_over([:command(0x03, [])], with_slot(4)) == 1
  expect bytes_over([:command(0x03, [])], each(with_slot(5), with_slot(6), standard_loader)) == 0
}

test "a file of the wrong size, or with the wrong padding, is damaged" {
  expect damage_in([0xfe, 0x02, 0xff], with_slot(4))
    == "at offset 3, the file's size is 3, but the slot's is 4"
  expect damage_in([0xfe, 0x02, 0xff, 0xff, 0xff], with_slot(4))
    == "at offset 4, the file's size is 5, but the slot's is 4"
  expect damage_in([0xfe, 0x02, 0xff, 0x00], with_slot(4))
    == "at offset 3, the padding is 00, but should be ff"
}
