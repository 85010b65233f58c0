fn shown(line: Str, payload: [u8]) -> Text {
  field = parse(line.words().list()) catch mistake { return mistake.message }
  field.describe(payload)
}

test "bytes are read high byte first, and bits count from the lowest" {
  expect shown("a byte 1", [1, 2, 3]) == "a=2"
  expect shown("a bytes 1-2", [9, 0x01, 0x3f]) == "a=319"
  expect shown("a byte 0 bit 3", [0x08]) == "a=1" and shown("a byte 0 bit 3", [0xf7]) == "a=0"
  expect shown("a bytes 0-1 bits {each("11-4", "4-11")}", [0xf1, 0x2f]) == "a=18"
  expect shown("a bytes 0-7", [0xff; 8]) == "a=18446744073709551615"
  expect shown("a byte 254", [7; 255]) == "a=7"
}

test "a value is shown by its label if it has one, and as ? if it's missing" {
  expect shown("a byte 0 bits 2-0 5=16-bit 0x6=18-bit", [0x55]) == "a=16-bit"
  expect shown("a byte 0 bits 2-0 5=16-bit 0x6=18-bit", [0x66]) == "a=18-bit"
  expect shown("a byte 0 5=five", [4]) == "a=4"
  expect shown("a bytes 0-1", [1]) == "a=?" and shown("a byte 3", []) == "a=?"
}

test "a value with no label is shown in hex if its number is another value's label" {
  div = "div byte 0 bits 2-0 0=1 1=2 2=4 3=8"
  expect shown(div, [2]) == "div=4" and shown(div, [4]) == "div=0x4" and shown(div, [5]) == "div=5"
  expect shown("a byte 0 0=10 1=0xa", [10]) == "a=0x0a"
  expect shown("a byte 0 0=10 1=0xa 2=0x0a 3=0x000a", [10]) == "a=0x00a"
  expect shown("a byte 0 0=10 1=0xA 2=0Xa 3=011", [10]) == "a=0xa"
  expect shown("a byte 0 0=011 1=0xb", [11]) == "a=11"
  expect shown("a byte 0 1=0", [0]) == "a=0x0"
  expect shown("a bytes 0-7 0=18446744073709551615 1=0xffffffffffffffff", [0xff; 8])
    == "a=0x0ffffffffffffffff"
}

test "matches a reading of one bit at a time" (payload: [u8; 8]) {
  for high in 0..64 {
    var expected = u64(0)
    for low in reverse 0..high + 1 {
      expected = expected * 2 + ((payload[7 - low / 8] >> (low % 8)) & 1)
      expect shown("a bytes 0-7 bits {high}-{low}", payload) == "a={expected}"
    }
  }
}
