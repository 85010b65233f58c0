// What a line of a table's text means, as README.md describes it. The assembler is proved to agree
// with this, which has its own numbers and shares no code with it.

pub module

import /src/codec/init_table { Entry }
import /src/dictionary/dictionary { Dictionary }

pub spec fn is_blank_or_comment(line: [u8]) -> Bool { line.cut('#').0.word_list().size == 0 }

// True if `entry` is what the line says, before any fields and comment.
pub spec fn spells(line: [u8], entry: Entry, names: Dictionary) -> Bool {
  words = line.cut('#').0.cut('[').0.word_list()
  if words.size == 0 { return false }
  match entry {
    :delay(ms) => words[0] == "delay" and spells_wait(words[1..], ms)
    :command(code, payload) => words[0] != "delay"
      and spells_code(words[0], code, names)
      and spells_bytes(words[1..], payload)
  }
}

// `120`, `120ms` or `120 ms`.
pub spec fn spells_wait(words: [[u8]], ms: Int) -> Bool {
  if words.size == 2 { return words[0].parse_digits(10) == ms and words[1] == "ms" }
  if words.size != 1 { return false }
  word = words[0]
  (if word.ends_with("ms") { word[..word.size - 2] } else { word }).parse_digits(10) == ms
}

// A name from the dictionary, or a code such as `0x3a`.
pub spec fn spells_code(word: [u8], code: u8, names: Dictionary) -> Bool {
  if names.name_of(code) is some(name) and name == word { return true }
  (word.starts_with("0x") or word.starts_with("0X")) and word[2..].parse_digits(16) == Int(code)
}

// Two hex digits for each byte.
pub spec fn spells_bytes(words: [[u8]], bytes: [u8]) -> Bool {
  words.size == bytes.size and every i in 0..words.size {
    words[i].size == 2 and words[i].parse_digits(16) == Int(bytes[i])
  }
}
