fn shown(line: Str, payload: [u8]) -> Text {
  field = parse(line.words().list()) catch mistake { return mistake.message }
  field.describe(payload)
}

test "bytes are read high byte first, and bits count from the lowest" {
  expect shown("a byte 1", [1, 2, 3]) == "a=2"
  expect shown("a bytes 1-2", [9, 0x01, 0x3f]) == "a=319"
  expect shown("a byte 0 bit 3", [0x08]) == "a=1" and shown("a byte 0 bit 3", [0xf7]) == "a=0"
  expect shown("a bytes 0-1 bits {each("11-4", "4-11")}", [0xf1, 0x2f]) == "a=18"
  expect shown("a bytes 0-7", [0xff; 8]) == "a=18446744073709551615"
  expect shown("a byte 254", [7; 255]) == "a=7"
}

test "a value is shown by its label if it has one, and as ? if it's missing" {
  expect shown("a byte 0 bits 2-0 5=16-bit 0x6=18-bit", [0x55]) == "a=16-bit"
  expect shown("a byte 0 bits 2-0 5=16-bit 0x6=18-bit", [0x66]) == "a=18-bit"
  expect shown("a byte 0 5=five", [4]) == "a=4"
  expect shown("a bytes 0-1", [1]) == "a=?" and shown("a byte 3", []) == "a=?"
}

test "a value with no label is shown in hex if its number is another value's label" {
  div = "div byte 0 bits 2-0 0=1 1=2 2=4 3=8"
  expect shown(div, [2]) == "div=4" and shown(div, [4]) == "div=0x4" and shown(div, [5]) == "div=5"
  expect shown("a byte 0 0=10 1=0xa", [10]) == "a=0x0a"
  expect shown("a byte 0 0=10 1=0xa 2=0x0a 3=0x000a", [10]) == "a=0x00a"
  expect shown("a byte 0 0=10 1=0xA 2=0Xa 3=011", [10]) == "a=0xa"
  expect shown("a byte 0 0=011 1=0xb", [11]) == "a=11"
  expect shown("a byte 0 1=0", [0]) == "a=0x0"
  expect shown("a bytes 0-7 0=18446744073709551615 1=0xffffffffffffffff", [0xff; 8])
    == "a=0x0ffffffffffffffff"
}

test "matches a reading of one bit at a time" (payload: [u8; 8]) {
  for high in 0..64 {
    var expected = u64(0)
    for low in reverse 0..high + 1 {
      expected = expected * 2 + ((payload[7 - low / 8] >> (low % 8)) & 1)
      expect shown("a bytes 0-7 bits {high}-{low}", payload) == "a={expected}"
    }
  }
}

test "a field that can't be read is refused" {
  expect shown(each("", "a", "a byte", "a bit 3"), []).starts_with("expected `field NAME byte N`")
  expect shown("a=b byte 0", []).contains("isn't a name")
  expect shown("a byte {each("255", "x", "1-", "-1")}", []).ends_with("bytes from 0 to 254")
  expect shown("a bytes 1-0", []) == "bytes are read in order, so write 0-1"
  expect shown("a bytes 0-8", []) == "a field has at most 8 bytes"
  expect shown("a byte 0 bit 8", []) == "`8` isn't a bit or a range of bits from 7 to 0"
  expect shown("a byte 0 {each("bit", "1=", "x=y")}", []).starts_with("expected VALUE=LABEL")
  expect shown("a byte 0 bit 1 2=two", []) == "2 doesn't fit in this field"
  expect shown("a byte 0 1=x 0x1=y", []) == "0x1 already has a label"
  expect shown("a byte 0 1=x]", []) == "a label can't have [ or ]"
}

test "the largest value of the widest field can have a label" {
  value = each("0xffffffffffffffff", "18446744073709551615")
  expect shown("a bytes 0-7 {value}=erased", [0xff; 8]) == "a=erased"
}

// ## Settings

fn with_value(line: Str, value: u64, take payload: Payload) -> Payload {
  field = parse(line.words().list()) catch mistake { panic("{mistake.message}") }
  Setting { bytes: field.bytes, bits: field.bits, value }.apply(edit payload)
  payload
}

test "a setting changes just its field's bits" {
  expect with_value("a byte 0 bit 3", 0, [0x68]) == [0x60]
  expect with_value("a byte 1 bits 2-0", 6, [0xff, 0x55, 0xff]) == [0xff, 0x56, 0xff]
  expect with_value("a bytes 0-1 bits 11-4", 0x12, [0xff, 0xff]) == [0xf1, 0x2f]
  expect with_value("a bytes 0-7", u64.max_value(), []) == [0xff; 8]
}

test "a short payload grows with zeros, up to the field's last byte" {
  expect with_value("a bytes 2-3", 319, []) == [0, 0, 0x01, 0x3f]
  expect with_value("a bytes 1-2 bits 3-0", 0, [0xaa, 0xbb]) == [0xaa, 0xbb, 0]
  expect with_value("a bytes 0-1 bit 15", 1, []) == [0x80, 0]
  expect with_value("a byte 254", 7, []) == List.filled(254, u8(0)) + [7]
}

test "matches a writing of one bit at a time" (payload: [u8; 10], number: u64) {
  for low in 0..64 {
    var expected = copy payload[..], value = u64(0)
    for high in low..64 {
      value |= number & (u64(1) << (high - low))
      edit byte = expected[8 - high / 8]
      bit = u8(1) << (high % 8)
      byte = if (number >> (high - low)) % 2 == 1 { byte | bit } else { byte & ~bit }

      line = "a bytes 1-8 bits {high}-{low}"
      expect with_value(line, value, copy payload[..]) == expected
      expect shown(line, expected) == "a={value}"
    }
  }
}
