// The engineer's names for a panel's commands, and the fields in their payloads.
//
//   command 0x36 MADCTL  # a comment
//     field order byte 0 bit 3 0=RGB 1=BGR

pub module

import /src/text/line_endings { with_line_feeds }
import /src/text/numbers
import /src/text/word_lists
import ./field { Field, Setting }
import ./words { Mistake }

data Command { name: Text, fields: List<Field> = [] }

pub type Dictionary { commands: Map<u8, Command>, codes: Map<Text, u8> }
  // A name always leads back to the code that it's shown for, and no other name does.
  claim every code, command in @commands { @codes.get(command.name) == code }
  claim every name, code in @codes {
    @commands.get(code) is some(command) and command.name == name
  }
  // A name can't be taken for anything else in a table's text.
  claim every name, _ in @codes { words.is_name(name) and name != "delay" }
  // No two of a command's fields share a name.
  claim every _, command in @commands {
    every j, later in command.fields {
      every i in 0..j { command.fields[i].name != later.name }
    }
  }

pub data InvalidLine { line_number: Int, message: Text }

pub fn Dictionary.new() -> Dictionary { Dictionary { commands: Map(), codes: Map() } }

pub fn Dictionary.name_of(self, code: u8) -> Str? {
  claim if result is some(name) { @code_of(name) == code }

  command = try @commands.get(code)
  command.name
}

pub fn Dictionary.code_of(self, name: Str) -> u8? { @codes.get(name) }

// Returns a payload's fields, as in "order=BGR flip=0", or "" if its command has none.
pub fn Dictionary.decoded_fields(self, code: u8, payload: [u8]) -> Text {
  // The fields can be put between brackets and read back.
  claim word_lists.is_plain(result) and result.word_list().join(" ") == result
  claim @are_values_in_hex(code, payload, result)

  command = @commands.get(code) else return ""
  described = command.fields.map(known => known.describe(payload))
  prove described.join(" ").word_list() == described

  described.join(" ")
}

pub fn Dictionary.fields_of(self, code: u8) -> [Field] {
  command = @commands.get(code) else return []
  command.fields
}

// Reads NAME=VALUE, for a field of the command that has this code.
pub fn Dictionary.read_setting(self, code: u8, word: Str) -> Setting fails Mistake {
  claim if succeeds { @spells_setting(code, word, result) }
  claim every meant: Setting {
    if @spells_setting(code, word, meant) { succeeds and result == meant }
  }

  (name, some(value)) = word.cut('=') else fail Mistake {
    message: "`{word}` isn't a setting: write all the hex first, and then only NAME=VALUE",
  }

  if @commands.get(code) is some(command)
      and command.fields.first_where(known => known.name == name) is some(named) {
    return named.setting_to(value)
  }

  fail Mistake { message: "`{word}` names no field that the dictionary gives this command" }
}

// The field that has this name in the command that has this code.
pub spec fn Dictionary.field_named(self, code: u8, name: [u8]) -> Field? {
  command = try @commands.get(code)
  command.fields[try command.fields.find_where(known => known.name == name)]
}

pub spec fn Dictionary.spells_setting(self, code: u8, word: [u8], setting: Setting) -> Bool {
  word.cut('=') is (name, some(value))
    and @field_named(code, name) is some(named)
    and named.spells_setting(value, setting)
}

// The word is NAME=VALUE, for a field that the payload stops short of. A ? is no value.
pub spec fn Dictionary.is_value_without_hex(self, code: u8, payload: [u8], word: [u8]) -> Bool {
  word.cut('=') is (name, some(value))
    and value != "?"
    and @field_named(code, name) is some(named)
    and payload.size <= named.last_byte()
}

pub spec fn Dictionary.are_values_in_hex(self, code: u8, payload: [u8], fields: [u8]) -> Bool {
  every word in fields.word_list() { not @is_value_without_hex(code, payload, word) }
}

// Reads a command's code, such as 0x3a.
pub fn parse_code(word: Str) -> u8? { u8.of(try numbers.parse_hex(word)) }

pub fn parse(text: Str) -> Dictionary fails InvalidLine {
  var dictionary = Dictionary.new(), latest_code: u8? = none
  for index, line in with_line_feeds(text).lines() {
    dictionary.add_line(line, edit latest_code) catch mistake {
      fail InvalidLine { line_number: index + 1, message: mistake.message }
    }
  }

  dictionary
}

// A field belongs to the latest command.
fn Dictionary.add_line(edit self, line: Str, edit latest_code: u8?) fails Mistake {
  (content, comment) = line.cut('#')
  line_words = content.words().list()
  proof word_lists.words_lack(content, '#')  // So no label has a #, which would start a comment.
  match line_words {
    [] => {}
    ["command", code, name] => latest_code = @add_command(code, name)
    ["field", ..] => {
      code = latest_code else fail Mistake { message: "a field has to follow its command" }
      added = field.parse(line_words[1..])
      if added.has_labels() and comment is not none {
        check_space_after_label(line_words[line_words.size - 1], content)
      }

      @add_field(code, added)
    }
    else => fail Mistake { message: "expected `command CODE NAME` or `field NAME byte N`" }
  }
}

// Labels end a field's line, and a # that touches the last one may be meant as part of it.
fn check_space_after_label(word: Str, before_comment: Str) fails Mistake {
  if before_comment.ends_with(word) {
    fail Mistake {
      message: "`{word}#`: a label can't have #, and a comment after one needs a space before it",
    }
  }
}

// Returns the command's code.
fn Dictionary.add_command(edit self, code_word: Str, name: Str) -> u8 fails Mistake {
  code = parse_code(code_word)
    else fail Mistake { message: "`{code_word}` isn't a code from 0x00 to 0xff" }
  words.check_name(name)
  if name == "delay" {
    fail Mistake { message: "`delay` can't be a command's name" }
  }

  if @codes.has(name) {
    fail Mistake { message: "there's already a command named {name}" }
  }

  if @commands.get(code) is some(other) {
    fail Mistake { message: "{code_word} is already named {other.name}" }
  }

  @commands[code] = Command { name }
  @codes[name] = code
  code
}

fn Dictionary.add_field(edit self, code: u8, take added: Field) fails Mistake {
  edit command = @commands.get(code) else panic("the command was added before its fields")
  if command.fields.any(other => other.name == added.name) {
    fail Mistake { message: "{command.name} already has a field named {added.name}" }
  }

  command.fields.push(added)
}
