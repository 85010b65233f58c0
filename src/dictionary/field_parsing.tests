test "a field that can't be read is refused" {
  expect shown(each("", "a", "a byte", "a bit 3"), []).starts_with("expected `field NAME byte N`")
  expect shown("a=b byte 0", []).contains("isn't a name")
  expect shown("a byte {each("255", "x", "1-", "-1")}", []).ends_with("bytes from 0 to 254")
  expect shown("a bytes 1-0", []) == "bytes are read in order, so write 0-1"
  expect shown("a bytes 0-8", []) == "a field has at most 8 bytes"
  expect shown("a byte 0 bit 8", []) == "`8` isn't a bit or a range of bits from 7 to 0"
  expect shown("a byte 0 {each("bit", "1=", "x=y")}", []).starts_with("expected VALUE=LABEL")
  expect shown("a byte 0 bit 1 2=two", []) == "2 doesn't fit in this field"
  expect shown("a byte 0 1=x 0x1=y", []) == "0x1 already has a label"
  expect shown("a byte 0 1=x]", []) == "a label can't have [ or ]"
}

test "the largest value of the widest field can have a label" {
  value = each("0xffffffffffffffff", "18446744073709551615")
  expect shown("a bytes 0-7 {value}=erased", [0xff; 8]) == "a=erased"
}
