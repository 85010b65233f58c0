import /src/codec/loader { Description, Slot }
import ./disassembler

const panel_file: [u8] = embed "../../example/panel.dict"

fn panel() -> Dictionary {
  dictionary.parse(panel_file.utf8_lossy()) catch e { panic("{e.message}") }
}

fn errors_in(text: Str, original: [Entry] = [], loader: Loader = standard_loader) -> List<Text> {
  _ = assemble(text, panel(), original, loader) catch e {
    return e.errors.map(error => "{error.line_index}: {error.message}")
  }

  []
}

fn round_trips(entries: [Entry], dictionary: Dictionary) -> Bool {
  assemble(disassembler.disassemble(entries, dictionary), dictionary) == entries
}

test "assembling undoes disassembling" (entries: List<Entry>) {
  expect round_trips(entries, panel()) and round_trips(entries, Dictionary.new())
}

test "every code, byte, length and delay survives the text" {
  var entries = List<Entry>()
  for n in 0..=255 {
    entries.push(:command(u8(n), List.filled_by(n, at => u8(255 - at))))
  }

  entries.push(:command(0x36, [0x00]))
  for ms in 1..=65_535 { entries.push(:delay(ms)) }
  expect round_trips(entries, panel())
}

test "a name that looks like a byte or a delay is still a name" {
  dictionary =
    dictionary.parse("command 0x01 ab\ncommand 0x02 delay5\ncommand 0x03 a_rather_long_name")
  expect round_trips([:command(1, [0xab]), :command(2, [0x12]), :command(3, [0x00])], dictionary)
}

test "spacing, case, comments and line endings are free" {
  text = "\u{feff}# start\r\n\r\n\tCOLMOD\t5A# [x\r\n0X3A 5a\ndelay 5\n delay 6ms # é\ndelay\t7 ms"
  expect assemble(text, panel())
    == [:command(0x3a, [0x5a]), :command(0x3a, [0x5a]), :delay(5), :delay(6), :delay(7)]
}

test "a delay outside the loader's range is an error" {
  wait = each("", "0", "65536", "-1", "1.5", "1 s", "1 2", "0x10", "ms", "99999999999999999999")
  expect errors_in("delay {wait}")
    == ["0: a delay is a whole number of milliseconds from 1 to 65535, as in `delay 120 ms`"]
}

test "a payload that's longer than a length can say is an error" {
  expect errors_in("0x01{" 00".repeat(256)}")
    == ["0: the payload has 256 bytes, and at most 255 fit"]
}

test "nothing but two hex digits is a byte" {
  word = each("5", "055", "0x55", "5g", "55,", "+5", "é", "]")
  expect errors_in("COLMOD {word}") == ["0: `{word}` isn't a byte: write two hex digits, as in 0f"]
}

test "every error is found, and bytes after the fields aren't dropped" {
  expect errors_in(
    "SLPOUT\nSLEEP zz\n\n0x100\nCOLMOD 55 [pixel=16-bit] 01\nCOLMOD 55 [pixel=16-bit 01"
  )
    == [
      "1: `SLEEP` isn't a name in the dictionary, a code from 0x00 to 0xff, or `delay`",
      "1: `zz` isn't a byte: write two hex digits, as in 0f",
      "3: `0x100` isn't a name in the dictionary, a code from 0x00 to 0xff, or `delay`",
      "4: only a comment can follow the ]",
      "5: this [ has no ]",
    ]
}

table Piece | text: Str {
  name      | "COLMOD"
  code      | "0xff"
  delay     | "delay"
  number    | "12"
  unit      | "ms"
  setting   | "pixel="
  space     | " "
  open      | "["
  close     | "]"
  comment   | "#"
  newline   | "\n"
}

test "a line is an entry, an error or empty, and is never skipped" (pieces: List<Piece>) {
  text = pieces.map(piece => piece.text).join("")
  entries = assemble(text, panel()) catch e {
    expect not e.errors.is_empty()
    return
  }

  expect entries.size == text.lines().count(line => not line.cut('#').0.is_blank())
}

expect errors_in("[pixel=16-bit]") == ["0: these fields have no command before them"]

test "the hex can be edited without its fields, but not the fields without the hex" {
  original: List<Entry> = [:command(0x3a, [0x55]), :command(0x3a, [0x03])]
  expect assemble("COLMOD 66  [pixel=16-bit]", panel(), original) == [:command(0x3a, [0x66])]
  expect assemble("COLMOD 66  [ pixel=18-bit ]", panel(), original) == [:command(0x3a, [0x66])]
  expect errors_in("COLMOD 55  [pixel={each("18-bit", "12-bit")}]", original)
    == ["0: this entry decodes to [pixel=16-bit]: edit the hex, or delete the fields if it's right"]
  expect errors_in(each("COLMOD [pixel=18-bit]", "0xb1 01 [02]", "delay 5 [s]"), original).size == 1
}

test "fields that only another command showed aren't taken for left over" {
  // The panel is turned on its side, and one byte of the new width is forgotten.
  original: List<Entry> = [:command(0x2a, [0, 0, 0, 0xef]), :command(0x2b, [0, 0, 1, 0x3f])]
  expect errors_in("CASET 00 00 01 ef  [start=0 end=319]", original) == [
    "0: this entry decodes to [start=0 end=495]: edit the hex, or delete the fields if it's right",
  ]
}

test "fields are only left over if the resulting payload reaches each that has a value" {
  original: List<Entry> = [:command(0x2a, [0, 0, 1, 0x3f]), :command(0x2a, [0, 0])]
  size = each(0..=5)
  hex = " 07".repeat(size)
  expect errors_in("CASET{hex} [start=0 end=319]", original).is_empty() == (size >= 4)
  expect errors_in("CASET{hex} [start=0 end=?]", original).is_empty() == (size >= 2)
  expect errors_in("CASET{hex} start=9 [start=0 end=319]", original).is_empty() == (size >= 4)
  expect errors_in("CASET{hex} end=9 [start=0 end=319]", original).is_empty()
}

test "only a ? by itself is no value, even where it's a label" {
  dictionary = dictionary.parse("command 0x01 A\nfield a byte 0\nfield b byte 1 1=? 2=b=? 3=??")
  original: List<Entry> = [:command(1, [0, 1]), :command(1, [0, 2]), :command(1, [0, 3])]
  expect assemble("A 07 [a=0 b=?]", dictionary, original) == [:command(1, [7])]
  expect assemble("A 07 [a=0 b={each("b=?", "??")}]", dictionary, original) fails InvalidText { .. }
}

// ## Other loaders

const ticking: Loader = Description { delay_unit: 10, max_delay: 5005, max_payload: 2 }

test "a delay that's too long, or isn't whole units, is an error that states the limit" {
  expect assemble("delay 10\ndelay 5000", panel(), [], ticking) == [:delay(10), :delay(5000)]
  expect errors_in("delay {each(0, 5, 125, 5005, 5010, 70_000)}", [], ticking)
    == ["0: a delay is a multiple of 10 ms from 10 to 5005, as in `delay 120 ms`"]
  expect errors_in("delay 120", [], Description { max_delay: 100 })
    == ["0: a delay is a whole number of milliseconds from 1 to 100, as in `delay 1 ms`"]
}

test "a payload's limit counts bytes before they're escaped, and its error states it" {
  expect assemble("0x01 ff ff", panel(), [], ticking) == [:command(0x01, [0xff, 0xff])]
  size = each(3, 256)
  expect errors_in("0x01{" 00".repeat(size)}", [], ticking)
    == ["0: the payload has {size} bytes, and at most 2 fit"]
}

test "a table that's too long for its slot gets one error, once every line is valid" {
  slotted: Loader = Description { slot: Slot { size: 6, pad: 0 } }
  expect errors_in("0x11\n0x29\n", [], slotted).is_empty()
  expect errors_in("0x11\n\n0x51 ff  # last\n# 0x29\n\n", [], slotted)
    == ["2: with its escapes, end byte and checksum, the table is 2 bytes over its slot of 6"]
  expect errors_in("0x11 1\n0x29\n0x29\n0x29\n", [], slotted)
    == ["0: `1` isn't a byte: write two hex digits, as in 0f"]
}

// ## Settings

test "settings follow the hex, if there is any, and apply from left to right" {
  expect assemble("{each("MADCTL", "0x36")} 68 order=RGB", panel()) == [:command(0x36, [0x60])]
  expect assemble("CASET end=319# wide", panel()) == [:command(0x2a, [0, 0, 0x01, 0x3f])]
  expect assemble("CASET aa end=1 start=2 end=3", panel()) == [:command(0x2a, [0, 2, 0, 3])]
}

test "each wrong setting gets an error, as does each word after one that isn't one" {
  expect errors_in("CASET 0 end=65536 pixel=5 end=1 01 x") == [
    "0: `0` isn't a byte: write two hex digits, as in 0f",
    "0: `end=65536` needs a label of that field, or a number from 0 to 65535",
    "0: `pixel=5` names no field that the dictionary gives this command",
    "0: `01` isn't a setting: write all the hex first, and then only NAME=VALUE",
    "0: `x` isn't a setting: write all the hex first, and then only NAME=VALUE",
  ]
}

test "half a setting is an error that names the word" {
  word = each("=", "=1", "a=", "end=", "=319", "end")
  expect errors_in("CASET 00 {word}") is [error] and error.starts_with("0: `{word}` ")
}

test "a setting is only taken between a command and its fields" {
  line = each("end=1", "SLEEP end=1", "delay 5 end=1", "CASET [start=? end=?] end=1", "0xb1 end=1")
  expect errors_in(line).size == 1
  expect assemble("CASET # end=1", panel()) == [:command(0x2a, [])]
}

test "the fields are checked as if the hex had been edited to the resulting payload" {
  original: List<Entry> = [:command(0x3a, [0x55]), :command(0x3a, [0x53])]
  expect assemble("COLMOD 55 pixel=6[pixel={each("16-bit", "18-bit")}]", panel(), original)
    == [:command(0x3a, [0x56])]

  fields = "[pixel={each("12-bit", "16-bit", "18-bit", "7")}]"
  for value in 0..8 {
    expect errors_in("COLMOD 55 pixel={value} {fields}", original)
      == errors_in("COLMOD 5{value} {fields}", original)
  }

  expect errors_in("COLMOD 55 pixel=12-bit [pixel=16-bit]", original).size == 1
}

test "a setting can't grow a payload past the loader's limit, or a table past its slot" {
  expect assemble("CASET start=1", panel(), [], ticking) == [:command(0x2a, [0, 1])]
  expect errors_in("CASET end=1", [], ticking) == ["0: `end=1` needs 4 bytes, and at most 2 fit"]
  expect errors_in("CASET 00 00 00 start=1", [], ticking)
    == ["0: the payload has 3 bytes, and at most 2 fit"]
  expect errors_in("CASET end=255", [], Description { slot: Slot { size: 8, pad: 0 } })
    == ["0: with its escapes, end byte and checksum, the table is 1 byte over its slot of 8"]
}
