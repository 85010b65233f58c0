// What a line of a table's text means, as README.md describes it. The assembler is proved to agree
// with this, so the two have to be kept apart, or one slip would change both.

pub module

import /src/codec/description { Loader }
import /src/codec/init_table { Entry, is_allowed }
import /src/dictionary/dictionary { Dictionary }

pub spec fn as_text(lines: [[u8]]) -> [u8] { lines.flat_map(line => line + "\n") }

pub spec fn is_blank_or_comment(line: [u8]) -> Bool { line.cut('#').0.word_list().size == 0 }

pub spec fn entry_lines(lines: [[u8]]) -> [[u8]] {
  lines.filter(line => not is_blank_or_comment(line))
}

// True if `entry` is what the line says, before any fields and comment.
pub spec fn spells(line: [u8], entry: Entry, names: Dictionary) -> Bool {
  words = line.cut('#').0.cut('[').0.word_list()
  if words.size == 0 { return false }
  match entry {
    :delay(ms) => words[0] == "delay" and spells_wait(words[1..], ms)
    :command(code, payload) => words[0] != "delay"
      and spells_code(words[0], code, names)
      and spells_bytes(words[1..], payload)
  }
}

// `120`, `120ms` or `120 ms`.
pub spec fn spells_wait(words: [[u8]], ms: Int) -> Bool {
  if words.size == 2 { return words[0].parse_digits(10) == ms and words[1] == "ms" }
  if words.size != 1 { return false }
  word = words[0]
  (if word.ends_with("ms") { word[..word.size - 2] } else { word }).parse_digits(10) == ms
}

// A name from the dictionary, or a code such as `0x3a`.
pub spec fn spells_code(word: [u8], code: u8, names: Dictionary) -> Bool {
  if names.name_of(code) is some(name) and name == word { return true }
  (word.starts_with("0x") or word.starts_with("0X")) and word[2..].parse_digits(16) == Int(code)
}

// Two hex digits for each byte.
pub spec fn spells_bytes(words: [[u8]], bytes: [u8]) -> Bool {
  words.size == bytes.size and every i in 0..words.size {
    words[i].size == 2 and words[i].parse_digits(16) == Int(bytes[i])
  }
}

// ## Which lines are errors

// `original` has the entries that the text was disassembled from.
pub spec fn is_valid(line: [u8], names: Dictionary, original: [Entry], loader: Loader) -> Bool {
  opaque

  is_blank_or_comment(line) or any entry: Entry {
    spells(line, entry, names)
      and is_allowed(entry, loader)
      and has_valid_fields(line, entry, names, original)
  }
}

// Fields are optional, and only a comment can follow them.
pub spec fn has_valid_fields(
  line: [u8],
  entry: Entry,
  names: Dictionary,
  original: [Entry],
) -> Bool {
  bracketed = line.cut('#').0.cut('[').1 else return true
  (fields, some(after)) = bracketed.cut(']') else return false
  is_blank(after) and are_fields_of(fields.word_list().join(" "), entry, names, original)
}

pub spec fn is_blank(text: [u8]) -> Bool {
  every char in utf8_chars(text) { is_blank_char(char) }
}

// They agree with the hex, or are left over from before that command's hex was edited.
pub spec fn are_fields_of(
  fields: [u8],
  entry: Entry,
  names: Dictionary,
  original: [Entry],
) -> Bool {
  fields_shown(entry, names) == fields
    or (entry is :command(code, _)
      and were_shown_for(code, fields, original, names)
      and not original.has(entry))
}

pub spec fn were_shown_for(code: u8, fields: [u8], entries: [Entry], names: Dictionary) -> Bool {
  any entry in entries {
    entry is :command(shown_code, _) and shown_code == code and fields_shown(entry, names) == fields
  }
}

pub spec fn fields_shown(entry: Entry, names: Dictionary) -> [u8] {
  match entry {
    :command(code, payload) => names.decoded_fields(code, payload)
    :delay(_) => ""
  }
}
