import /src/codec/loader { standard_loader }

fn mistake_in(text: Str) -> Text {
  _ = parse(text) catch e {
    return if e.line_number is some(line) { "{line}: {e.message}" } else { e.message }
  }

  "none"
}

expect parse(each("", "# nothing special\n\n")) == standard_loader

test "order, spacing, comments, line endings and a number's base are free" {
  ending = each("\n", "\r\n", "\r")
  text = "\u{feff}escape_by\txor 32 # as in HDLC\n\n  end 0X7C#\nescape 125\nmarker 0x7e"
  expect parse(text.replace("\n", ending))
    == Description { marker: 0x7e, end: 0x7c, escape: 0x7d, escape_by: :xor(0x20) }
}

test "reserved bytes only clash once every line has been read" {
  expect parse("marker 0xfe\nend 0xff") == Description { marker: 0xfe, end: 0xff }
}

test "an unknown or repeated setting is refused" {
  expect mistake_in("\nMarker 1") == "2: `Marker` isn't a setting"
  expect mistake_in("end 1\n\nend 1") == "3: `end` is already set on line 1"
}

test "a malformed or out-of-range setting is refused" {
  value = each("", "256", "0x100", "-1", "+1", "7e", "0x", "1 2", "99999999999999999999")
  name = each("marker", "end", "escape", "escape_by minus", "escape_by xor")
  expect mistake_in("{name} {value}").starts_with("1: expected `{name.cut(' ').0} ")
}

expect mistake_in("escape_by plus 1").starts_with("1: expected `escape_by minus B` or")

test "the settings for delays and payloads are read, up to the ends of their ranges" {
  expect parse("delay_bytes 0x2 big\ndelay_unit 1\nmax_payload 255") == standard_loader
  expect parse("delay_bytes 1\ndelay_unit 1000\nmax_payload 0")
    == Description { delay_bytes: :one, delay_unit: 1000, max_payload: 0 }
  expect parse("delay_bytes 2 little\nmax_delay 0xffff")
    == Description { delay_bytes: :two_little, max_delay: 65_535 }

  (name, value) = each(
    ("delay_bytes", each("0", "2", "1 big", "3 big", "2 middle")),
    ("delay_unit", each("0", "1001", "10 ms")),
    ("max_delay", each("0", "65536")),
    ("max_payload", "256"),
  )
  expect mistake_in("{name} {value}").starts_with("1: expected `{name} ")
}

test "max_delay is from one unit to the most that can be stored, which is its default" {
  (others, least, most) =
    each(("delay_bytes 1\ndelay_unit 5", 5, 1275), ("delay_bytes 1\ndelay_unit 256", 256, 65_280))
  expect parse(others).longest_delay() == most
  for ms in [least, least + 1, most] {
    expect parse("max_delay {ms}\n{others}").longest_delay() == ms
  }

  for ms in [least - 1, most + 1] {
    expect mistake_in("max_delay {ms}\n{others}")
      == "with this `delay_unit` and `delay_bytes`, `max_delay` is from {least} to {most}"
  }
}

expect parse(each("delay_unit 10", "delay_bytes 1\ndelay_unit 258")).longest_delay() == 65_535

test "a checksum is one of three" {
  expect parse("checksum sum") == standard_loader
  expect parse("checksum xor").checksum == :xor and parse("checksum crc8").checksum == :crc8
  expect mistake_in("checksum {each("", "crc16", "SUM", "xor 1")}")
    == "1: expected `checksum sum`, `checksum xor` or `checksum crc8`"
}

test "a slot has a size and a padding byte" {
  expect parse("slot 2 pad 0xff").slot == Slot { size: 2, pad: 0xff }
  expect parse("slot 0x1000000 pad 0").slot == Slot { size: 16_777_216, pad: 0 }
  value = each("1 pad 0", "16777217 pad 0", "24 pad 256", "24", "24 0", "24 pad", "24 pad 0 0")
  expect mistake_in("slot {value}").starts_with("1: expected `slot N pad B`")
}

test "settings that clash are named" {
  expect mistake_in("end 0xff") == "`marker` and `end` are the same byte"
  expect mistake_in("escape 255") == "`marker` and `escape` are the same byte"
  expect mistake_in("end 1\nescape 1") == "`end` and `escape` are the same byte"
  expect mistake_in("marker 0xde")
    == "by `escape_by`, the escaped form of `end` would end in the `marker` byte"
  expect mistake_in("escape_by {each("minus", "xor")} 0")
    == "by `escape_by`, the escaped form of `marker` would end in the `marker` byte"
}

test "reserved bytes are refused just if two are equal, or one is another's escape" {
  near = [0, 1, 2, 3, 255]
  for marker in near {
    for end in near {
      for escape in near {
        for by in near {
          reserved = [marker, end, escape]
          text = "marker {marker}\nend {end}\nescape {escape}\nescape_by"
          are_apart = Set.of(reserved).size == 3
          expect (mistake_in("{text} minus {by}") == "none")
            == (are_apart and not reserved.any(value => reserved.has((value - by).floor_mod(256))))
          expect (mistake_in("{text} xor {by}") == "none")
            == (are_apart and not reserved.any(value => reserved.has(value ^ by)))
        }
      }
    }
  }
}
