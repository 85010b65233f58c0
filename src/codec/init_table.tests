// The proofs show that the code follows `table_bytes`. These show that it's the right format.
test "the format, worked by hand" {
  expect encode([]) == [0xfe, 0x02]
  expect encode([:command(0x11, [])]) == [0x11, 0x00, 0xfe, 0xf1]
  expect encode([:command(0x3a, [0x55]), :delay(300)])
    == [0x3a, 0x01, 0x55, 0xff, 0x01, 0x2c, 0xfe, 0x46]
}

test "a reserved byte is escaped wherever it's data" {
  expect encode([:command(0x01, [0xfc, 0xfd, 0xfe, 0xff])])
    == [0x01, 0x04, 0xfc, 0xfd, 0xdd, 0xfd, 0xde, 0xfd, 0xdf, 0xfe, 0x70]
  expect encode([:command(0xff, [])]) == [0xfd, 0xdf, 0x00, 0xfe, 0x26]
  expect encode([:delay(65_535)]) == [0xff, 0xfd, 0xdf, 0xfd, 0xdf, 0xfe, 0x4b]
  expect encode([:command(0x01, List.filled(255, u8(0)))]).starts_with([0x01, 0xfd, 0xdf, 0x00])

  // This table's checksum is FF.
  expect encode([:command(0x03, [])]) == [0x03, 0x00, 0xfe, 0xfd, 0xdf]
}
