import /src/codec/description { standard_loader }

fn mistake_in(text: Str) -> Text {
  _ = parse(text) catch e {
    return if e.line_number is some(line) { "{line}: {e.message}" } else { e.message }
  }

  "none"
}

expect parse(each("", "# nothing special\n\n")) == standard_loader

test "order, spacing, comments, line endings and a number's base are free" {
  ending = each("\n", "\r\n", "\r")
  text = "\u{feff}escape_by\txor 32 # as in HDLC\n\n  end 0X7C#\nescape 125\nmarker 0x7e"
  expect parse(text.replace("\n", ending))
    == Settings { marker: 0x7e, end: 0x7c, escape: 0x7d, escape_by: :xor(0x20) }
}

test "reserved bytes only clash once every line has been read" {
  expect parse("marker 0xfe\nend 0xff") == Settings { marker: 0xfe, end: 0xff }
}

test "an unknown or repeated setting is refused" {
  expect mistake_in("\nMarker 1") == "2: `Marker` isn't a setting"
  expect mistake_in("end 1\n\nend 1") == "3: `end` is already set on line 1"
}

test "a malformed or out-of-range setting is refused" {
  value = each("", "256", "0x100", "-1", "+1", "7e", "0x", "1 2", "99999999999999999999")
  name = each("marker", "end", "escape", "escape_by minus", "escape_by xor")
  expect mistake_in("{name} {value}").starts_with("1: expected `{name.cut(' ').0} ")
}

expect mistake_in("escape_by plus 1").starts_with("1: expected `escape_by minus B` or")

test "a checksum is one of three" {
  expect parse("checksum sum") == standard_loader
  expect parse("checksum xor").checksum == :xor and parse("checksum crc8").checksum == :crc8
  expect mistake_in("checksum {each("", "crc16", "SUM", "xor 1")}")
    == "1: expected `checksum sum`, `checksum xor` or `checksum crc8`"
}

test "settings that clash are named" {
  expect mistake_in("end 0xff") == "`marker` and `end` are the same byte"
  expect mistake_in("escape 255") == "`marker` and `escape` are the same byte"
  expect mistake_in("end 1\nescape 1") == "`end` and `escape` are the same byte"
  expect mistake_in("marker 0xde")
    == "by `escape_by`, the escaped form of `end` would end in the `marker` byte"
  expect mistake_in("escape_by {each("minus", "xor")} 0")
    == "by `escape_by`, the escaped form of `marker` would end in the `marker` byte"
}

test "reserved bytes are refused just if two are equal, or one is another's escape" {
  near = [0, 1, 2, 3, 255]
  for marker in near {
    for end in near {
      for escape in near {
        for by in near {
          reserved = [marker, end, escape]
          text = "marker {marker}\nend {end}\nescape {escape}\nescape_by"
          are_apart = Set.of(reserved).size == 3
          expect (mistake_in("{text} minus {by}") == "none")
            == (are_apart and not reserved.any(value => reserved.has((value - by).floor_mod(256))))
          expect (mistake_in("{text} xor {by}") == "none")
            == (are_apart and not reserved.any(value => reserved.has(value ^ by)))
        }
      }
    }
  }
}
