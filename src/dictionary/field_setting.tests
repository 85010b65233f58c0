fn with_value(line: Str, value: u64, take payload: Payload) -> Payload {
  field = parse(line.words().list()) catch mistake { panic("{mistake.message}") }
  Setting { bytes: field.bytes, bits: field.bits, value }.apply(edit payload)
  payload
}

test "a setting changes just its field's bits" {
  expect with_value("a byte 0 bit 3", 0, [0x68]) == [0x60]
  expect with_value("a byte 1 bits 2-0", 6, [0xff, 0x55, 0xff]) == [0xff, 0x56, 0xff]
  expect with_value("a bytes 0-1 bits 11-4", 0x12, [0xff, 0xff]) == [0xf1, 0x2f]
  expect with_value("a bytes 0-7", u64.max_value(), []) == [0xff; 8]
}

test "a short payload grows with zeros, up to the field's last byte" {
  expect with_value("a bytes 2-3", 319, []) == [0, 0, 0x01, 0x3f]
  expect with_value("a bytes 1-2 bits 3-0", 0, [0xaa, 0xbb]) == [0xaa, 0xbb, 0]
  expect with_value("a bytes 0-1 bit 15", 1, []) == [0x80, 0]
  expect with_value("a byte 254", 7, []) == List.filled(254, u8(0)) + [7]
}

test "matches a writing of one bit at a time" (payload: [u8; 10], number: u64) {
  for low in 0..64 {
    var expected = copy payload[..], value = u64(0)
    for high in low..64 {
      value |= number & (u64(1) << (high - low))
      edit byte = expected[8 - high / 8]
      bit = u8(1) << (high % 8)
      byte = if (number >> (high - low)) % 2 == 1 { byte | bit } else { byte & ~bit }

      line = "a bytes 1-8 bits {high}-{low}"
      expect with_value(line, value, copy payload[..]) == expected
      expect shown(line, expected) == "a={value}"
    }
  }
}
