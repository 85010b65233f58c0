// Writes entries as text, one to a line.
//
//   COLMOD    55  [pixel=16-bit]
//   0xb1      01 2c 2d
//   delay     120 ms

pub module

import /src/codec/init_table { Entry }
import /src/dictionary/dictionary { Dictionary }

const name_width = 9

// The help at the top of the editor's text.
pub const header = """
  # One entry to a line: a command's name or code and its payload in hex, or `delay 120 ms`.
  # The [fields] are decoded from the hex, so edit the hex. Lengths, escapes and the
  # checksum are worked out for you. To give up and leave the table alone, delete every line.
  # A table has no room for your comments, so they're only kept if you run with --comments FILE.

  """

pub fn disassemble(entries: [Entry], dictionary: Dictionary) -> Text {
  var text = ""
  for entry in entries { text.add("{entry_line(entry, dictionary)}\n") }
  text
}

internal fn entry_line(entry: Entry, dictionary: Dictionary) -> Text {
  match entry {
    :command(code, payload) => command_line(code, payload, dictionary)
    :delay(ms) => "{"delay".pad_end(name_width)} {ms} ms"
  }
}

fn command_line(code: u8, payload: [u8], dictionary: Dictionary) -> Text {
  var line: Text = dictionary.name_of(code) else "0x{code.hex(2)}"
  if not payload.is_empty() { line = line.pad_end(name_width) }
  for byte in payload { line.add(" {byte.hex(2)}") }

  fields = dictionary.decoded_fields(code, payload)
  if not fields.is_empty() { line.add("  [{fields}]") }
  line
}
