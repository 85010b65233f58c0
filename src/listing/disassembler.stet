// Writes entries as text, one to a line.
//
//   COLMOD    55  [pixel=16-bit]
//   0xb1      01 2c 2d
//   delay     120 ms

pub module

import codec
import /src/codec/init_table { Entry, Payload }
import /src/codec/loader { DelayMs }
import /src/dictionary/dictionary { Dictionary }
import /src/text/line_endings { as_text }
import /src/text/word_lists { is_plain, is_word }
import ./grammar
import ./setting_rules

const name_width = 9

// The line reads back as `entry`, with no error.
pub spec fn is_line_for(line: [u8], entry: Entry, dictionary: Dictionary) -> Bool {
  grammar.spells(line, entry, dictionary)
    and grammar.has_valid_fields(line, entry, dictionary, [])
    and is_whole_line(line)
}

// It has no line break, and doesn't start as an error's mark or a byte order mark does.
pub spec fn is_whole_line(line: [u8]) -> Bool {
  line.size > 0 and '!' < line[0] < 0x80 and every byte in line { byte is not '\n' | '\r' }
}

pub fn disassemble(entries: [Entry], dictionary: Dictionary) -> Text {
  claim result == as_text(result.line_list()) and result.line_list().size == entries.size
  claim every at, line in result.line_list() { is_line_for(line, entries[at], dictionary) }

  var text = ""
  spec var lines: [[u8]] = []
  for done, entry in entries {
    invariant text == as_text(lines) and lines.size == done
    invariant every at, line in lines { is_line_for(line, entries[at], dictionary) }

    line = entry_line(entry, dictionary)
    text.add("{line}\n")
    spec lines = lines + [line.bytes]
  }

  proof lines_of_text(lines)
  text
}

internal fn entry_line(entry: Entry, dictionary: Dictionary) -> Text {
  claim is_line_for(result, entry, dictionary) and not result.has('#')

  match entry {
    :command(code, payload) => command_line(code, payload, dictionary)
    :delay(ms) => delay_line(ms)
  }
}

fn delay_line(ms: DelayMs) -> Text {
  claim is_plain(result)
    and is_whole_line(result)
    and result.word_list() == ["delay", decimal(ms), "ms"]

  name = padded("delay")
  proof {
    word_lists.add_word(name, decimal(ms))
    word_lists.add_word(name + " " + decimal(ms), "ms")
  }

  "{name} {ms} ms"
}

fn command_line(code: u8, payload: Payload, dictionary: Dictionary) -> Text {
  claim is_line_for(result, :command(code, payload), dictionary) and not result.has('#')

  line = hex_line(name_for(code, dictionary), payload)
  fields = dictionary.decoded_fields(code, payload)
  proof {
    cut_join(line + "  [" + fields + "]", '#', [])
    cut_join(line + "  ", '[', fields + "]")
    prove line + "  [" + fields + "]" == line + "  " + ['['] + (fields + "]")
    cut_join(fields, ']', [])
    word_lists.add_spaces(line, "  ")
    setting_rules.hex_spells_payload(line.word_list()[1..], payload, code, dictionary)
  }

  if fields.is_empty() { line } else { "{line}  [{fields}]" }
}

fn name_for(code: u8, dictionary: Dictionary) -> Text {
  claim is_word(result) and is_whole_line(result) and result != "delay"
  claim grammar.spells_code(result, code, dictionary)

  dictionary.name_of(code) else "0x{hex(code)}"
}

fn hex_line(name: Str, payload: [u8]) -> Text {
  proved require is_word(name)
  claim is_plain(result) and result.starts_with(name)
  claim result.word_list().first() == name
    and grammar.spells_bytes(result.word_list()[1..], payload)

  var line: Text = if payload.is_empty() { name } else { padded(name) }
  for byte in payload { line.add(" {hex(byte)}") }
  line
}

fn padded(name: Str) -> Text {
  proved require is_word(name)
  claim is_plain(result) and result.starts_with(name) and result.word_list() == [name]

  name.pad_end(name_width)
}

fn hex(byte: u8) -> Text {
  claim is_word(result) and result.size == 2 and result.parse_digits(16) == Int(byte)

  codec.hex([byte])
}

// ## Lemmas

internal proof fn lines_of_text(lines: [[u8]]) {
  require every line in lines { is_whole_line(line) }

  claim as_text(lines).line_list() == lines

  if lines.first() is some(line) {
    prove lines == [line] + lines[1..]
    lines_of_text(lines[1..])
  }
}
