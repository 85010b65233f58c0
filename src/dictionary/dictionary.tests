import codec
import /src/codec/init_table { Payload }

fn mistake_in(text: Str) -> Text {
  _ = parse(text) catch e { return "{e.line_number}: {e.message}" }
  "none"
}

test "names and codes lead to each other" {
  dictionary = parse("# A panel\r\n\ncommand 0x11 SLPOUT  # wake\n\tcommand 0XFF page_1")
  expect dictionary.name_of(0x11) == "SLPOUT" and dictionary.code_of("SLPOUT") == 0x11
  expect dictionary.name_of(0xff) == "page_1" and dictionary.code_of("page_1") == 0xff
  expect dictionary.name_of(0x12) is none and dictionary.code_of("slpout") is none
}

test "a command that could be taken for something else is refused" {
  expect mistake_in("command 0x11 A\ncommand 0x12 A") == "2: there's already a command named A"
  expect mistake_in("command 0x11 A\n\ncommand 0x11 B") == "3: 0x11 is already named A"
  expect mistake_in("command 0x11 delay") == "1: `delay` can't be a command's name"
  expect mistake_in("command 0x11 {each("0x12", "A[", "!!", "é")}").contains("isn't a name")
}

test "a line that can't be read is refused" {
  expect mistake_in("command {each("0x100", "11", "0x", "0x-1")} A")
    .ends_with("isn't a code from 0x00 to 0xff")
  expect mistake_in(each("command 0x11", "command 0x11 A B", "0x11 A"))
    .starts_with("1: expected `command CODE NAME`")
}

test "fields belong to the command above them" {
  dictionary = parse("""
    command 0x2a CASET
      field start bytes 0-1
      field end bytes 2-3  # included
    command 0x11 SLPOUT
    command 0x36 MADCTL
      field order byte 0 bit 3 0=RGB 1=BGR
    """)
  expect dictionary.decoded_fields(0x2a, [0, 0, 0x01, 0x3f]) == "start=0 end=319"
  expect dictionary.decoded_fields(0x36, [0x08]) == "order=BGR"
  expect dictionary.decoded_fields(each(0x11, 0x12), [1]) == ""
}

test "a field needs a command, and a name of its own" {
  expect mistake_in("field a byte 0") == "1: a field has to follow its command"
  expect mistake_in("command 0x11 A\nfield a byte 0\nfield a byte 1")
    == "3: A already has a field named a"
}

test "a # right after a label is refused" {
  (labels, word) = each(
    ("0=port#1 1=port#2", "0=port#"),
    ("0=RD 1=CS#", "1=CS#"),
    ("bit 0 1=on# a comment", "1=on#"),
  )
  expect mistake_in("command 0x10 SRC\n  field in byte 0 {labels}")
    == "2: `{word}`: a label can't have #, and a comment after one needs a space before it"
}

table LabelPiece | text: Str | is_allowed: Bool {
  letters        | "CS"      | true
  digit          | "1"       | true
  equals         | "="       | true
  accent         | "é"       | true
  hash           | "#"       | false
  open           | "["       | false
  close          | "]"       | false
}

type Label = List<LabelPiece> where 1 <= it.size <= 4
type Labels = List<Label> where it.size <= 4

test "each label is read as it's written, or the dictionary is refused" (labels: Labels) {
  space = each(" ", "\t", "\r", "\u{c}")
  comment = each("", "{space}#", "{space}#0=a#b")
  written = labels.map(label => label.map(piece => piece.text).join(""))
  var line = "field a bytes 0-1"
  for value, label in written { line.add("{space}{value}={label}") }

  is_valid = labels.all(label => label.all(piece => piece.is_allowed))
  dictionary = parse("command 0x01 A\n{line}{comment}\n") catch e {
    expect not is_valid and e.line_number == 2
    return
  }

  for value, label in written {
    expect dictionary.decoded_fields(0x01, u16(value).be_bytes()) == "a={label}"
  }
}

test "any other # starts a comment" {
  dictionary = parse("""
    command 0x01 A#0=x
      field a byte 0#0=x
      field b byte 0 bit 1# 0=x
      #field c byte 0 0=x#1
    """)
  expect dictionary.decoded_fields(0x01, [0]) == "a=0 b=0"
}

test "a damaged dictionary is read or refused, and never crashes" (
  position: u16,
  byte: u8,
  payload: List<u8>,
) {
  var bytes = copy "command 0x01 A\nfield a bytes 0-7 bits 63-1 0x1=x\nfield b byte 254 bit 7".bytes
  bytes[Int(position) % bytes.size] = byte
  dictionary = parse(bytes.utf8_lossy()) catch e {
    expect 1 <= e.line_number <= 4
    return
  }

  expect not dictionary.decoded_fields(0x01, payload).has(']')
}

// ## Settings

const clock = """
  command 0xb3 CLOCK
    field mode byte 0 bits 1-0  0=off 1=on 2=reserved 3=reserved
    field div byte 0 bits 5-4  0=1 1=2 2=4 3=8
    field odd byte 0  1=0x2 2=a=b 3=? 4=7 5=7
    field wide bytes 0-7
  command 0x11 SLPOUT
  """

// Returns the payload that the setting makes of an empty one, or what's wrong with it.
fn set(word: Str, code: u8 = 0xb3) -> Text {
  dictionary = parse(clock) catch e { panic("{e.message}") }
  setting = dictionary.read_setting(code, word) catch mistake { return mistake.message }
  var payload: Payload = []
  setting.apply(edit payload)
  codec.hex(payload)
}

test "a value is a label, or a number in decimal or hex" {
  expect set("mode={each("on", "1", "01", "0x1", "0X01")}") == "01"
  expect set("wide={each("18446744073709551615", "0xFFFFffffffffffff")}") == "ffffffffffffffff"
  expect set("odd=a=b") == "02" and set("odd=?") == "03"
}

test "a label comes first, even one that looks like a number" {
  expect set("div=1") == "00" and set("div=2") == "10" and set("div=8") == "30"
  expect set("div=0x1") == "10" and set("div=3") == "30"
  expect set("odd=0x2") == "01" and set("odd=0x02") == "02"
}

test "a value that's neither a label nor a number that fits is refused" {
  word = "mode={each("4", "0x4", "ON", "", "-1", "+1", "0x", "1.0", "?", "=1", "8")}"
  expect set(word) == "`{word}` needs a label of that field, or a number from 0 to 3"
  expect set("wide={each("18446744073709551616", "0x10000000000000000")}")
    .ends_with("a number from 0 to 18446744073709551615")
}

test "a label that two values share is refused, and their numbers aren't" {
  word = each("mode=reserved", "odd=7")
  expect set(word) == "`{word}` could mean several values: write a number instead"
  expect set("mode=2") == "02" and set("mode=3") == "03"
}

test "a setting needs a field of its own command" {
  (word, code) = each(("Mode=1", 0xb3), ("=1", 0xb3), ("mode=1", 0x11), ("mode=1", 0x12))
  expect set(word, u8(code)) == "`{word}` names no field that the dictionary gives this command"
}
