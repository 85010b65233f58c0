// What a line of a table's text means, as README.md describes it. The assembler is proved to agree
// with this, so the two have to be kept apart, or one slip would change both.

pub module

import /src/codec/init_table { Entry, Payload, is_allowed }
import /src/codec/loader { Loader }
import /src/dictionary/dictionary { Dictionary }
import /src/dictionary/field { Setting, is_bit_set }

pub spec fn is_blank_or_comment(line: [u8]) -> Bool { line.cut('#').0.word_list().size == 0 }

// What follows the line's first #, without the spaces at its ends. It's empty if there's no #.
pub spec fn comment_of(line: [u8]) -> [u8] { (line.cut('#').1 else "").trim() }

pub spec fn has_comment(lines: [[u8]], comment: [u8]) -> Bool {
  any line in lines { comment_of(line) == comment }
}

pub spec fn entry_lines(lines: [[u8]]) -> [[u8]] {
  lines.filter(line => not is_blank_or_comment(line))
}

// True if `entry` is what the line says, before any fields and comment.
pub spec fn spells(line: [u8], entry: Entry, dictionary: Dictionary) -> Bool {
  words = line.cut('#').0.cut('[').0.word_list()
  if words.size == 0 { return false }
  match entry {
    :delay(ms) => words[0] == "delay" and spells_wait(words[1..], ms)
    :command(code, payload) => words[0] != "delay"
      and spells_code(words[0], code, dictionary)
      and spells_payload(words[1..], payload, code, dictionary)
  }
}

// `120`, `120ms` or `120 ms`.
pub spec fn spells_wait(words: [[u8]], ms: Int) -> Bool {
  if words.size == 2 { return words[0].parse_digits(10) == ms and words[1] == "ms" }
  if words.size != 1 { return false }
  word = words[0]
  (if word.ends_with("ms") { word[..word.size - 2] } else { word }).parse_digits(10) == ms
}

// A name from the dictionary, or a code such as `0x3a`.
pub spec fn spells_code(word: [u8], code: u8, dictionary: Dictionary) -> Bool {
  if dictionary.name_of(code) is some(name) and name == word { return true }
  (word.starts_with("0x") or word.starts_with("0X")) and word[2..].parse_digits(16) == Int(code)
}

// Two hex digits for each byte.
pub spec fn spells_bytes(words: [[u8]], bytes: [u8]) -> Bool {
  words.size == bytes.size and every i in 0..words.size {
    words[i].size == 2 and words[i].parse_digits(16) == Int(bytes[i])
  }
}

// The hex, if there is any, and then any settings.
pub spec fn spells_payload(words: [[u8]], payload: [u8], code: u8, dictionary: Dictionary) -> Bool {
  opaque

  any hex: Payload, settings: List<Setting> {
    spells_parts(words, hex, settings, code, dictionary) and are_applied(settings, hex, payload)
  }
}

pub spec fn spells_parts(
  words: [[u8]],
  hex: [u8],
  settings: [Setting],
  code: u8,
  dictionary: Dictionary,
) -> Bool {
  hex.size <= words.size
    and spells_bytes(words[..hex.size], hex)
    and spells_settings(words[hex.size..], settings, code, dictionary)
}

pub spec fn spells_settings(
  words: [[u8]],
  settings: [Setting],
  code: u8,
  dictionary: Dictionary,
) -> Bool {
  words.size == settings.size
    and every i in 0..words.size { dictionary.spells_setting(code, words[i], settings[i]) }
}

// True if `payload` is what the settings make of `hex`.
pub spec fn are_applied(settings: [Setting], hex: [u8], payload: [u8]) -> Bool {
  payload.size == size_after(settings, hex) and every at in 0..payload.size, bit in 0..8 {
    is_bit_set(payload, at, bit) == is_set_after(settings, hex, at, bit)
  }
}

// The payload grows only as far as some setting needs.
pub spec fn size_after(settings: [Setting], hex: [u8]) -> Int {
  claim result >= hex.size and every setting in settings { result >= setting.payload_size() }
  claim result == hex.size or any setting in settings { result == setting.payload_size() }

  last = settings.last() else return hex.size
  max(size_after(settings[..settings.size - 1], hex), last.payload_size())
}

// The last setting that has a bit decides it.
pub spec fn is_set_after(settings: [Setting], hex: [u8], at: Int, bit: Int) -> Bool {
  last = settings.last() else return is_bit_set(hex, at, bit)
  if last.covers(at, bit) { return last.gives(at, bit) }
  is_set_after(settings[..settings.size - 1], hex, at, bit)
}

// ## Which lines are errors

// `original` has the entries that the text was disassembled from.
pub spec fn is_valid(
  line: [u8],
  dictionary: Dictionary,
  original: [Entry],
  loader: Loader,
) -> Bool {
  opaque

  is_blank_or_comment(line) or any entry: Entry {
    spells(line, entry, dictionary)
      and is_allowed(entry, loader)
      and has_valid_fields(line, entry, dictionary, original)
  }
}

// Fields are optional, and only a comment can follow them.
pub spec fn has_valid_fields(
  line: [u8],
  entry: Entry,
  dictionary: Dictionary,
  original: [Entry],
) -> Bool {
  bracketed = line.cut('#').0.cut('[').1 else return true
  (fields, some(after)) = bracketed.cut(']') else return false
  is_blank(after) and are_fields_of(fields.word_list().join(" "), entry, dictionary, original)
}

pub spec fn is_blank(text: [u8]) -> Bool {
  every char in utf8_chars(text) { is_blank_char(char) }
}

// They agree with the hex, or are left over from before that command's hex was edited.
pub spec fn are_fields_of(
  fields: [u8],
  entry: Entry,
  dictionary: Dictionary,
  original: [Entry],
) -> Bool {
  fields_shown(entry, dictionary) == fields
    or (entry is :command(code, payload)
      and were_shown_for(code, fields, original, dictionary)
      and not original.has(entry)
      and dictionary.are_values_in_hex(code, payload, fields))
}

pub spec fn were_shown_for(
  code: u8,
  fields: [u8],
  entries: [Entry],
  dictionary: Dictionary,
) -> Bool {
  any entry in entries {
    entry is :command(shown_code, _)
      and shown_code == code
      and fields_shown(entry, dictionary) == fields
  }
}

pub spec fn fields_shown(entry: Entry, dictionary: Dictionary) -> [u8] {
  match entry {
    :command(code, payload) => dictionary.decoded_fields(code, payload)
    :delay(_) => ""
  }
}
