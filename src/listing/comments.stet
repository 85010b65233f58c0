// A binary table has no room for comments, so they're kept in a text of the table beside it.

pub module

import /src/codec/init_table { Entry }
import /src/dictionary/dictionary { Dictionary }
import ./assembler { InvalidText, has_entry }
import ./disassembler
import ./grammar { comment_of, entry_lines, has_comment }

// A comments file, and the entries that its comments were written for.
pub type Kept { pub readonly text: Text, pub readonly entries: List<Entry> }
  claim entry_lines(@text.lines()).size == @entries.size

// Returns what to keep of a text that assembles to `entries`. It has codes and not names, so that
// it can still be read after the dictionary changes.
pub fn to_keep(text: Str, entries: [Entry]) -> Text {
  require text.lines().count(has_entry) == entries.size
  proved require entry_lines(text.lines()).size == entries.size

  relist(text, entries, Dictionary.new(), keeps_help: false)
}

// The usual loader has the widest limits, so a file that breaks another's is still read.
pub fn read(text: Str, dictionary: Dictionary) -> Kept fails InvalidText {
  claim if succeeds {
    result.text == text and assembler.assemble(text, dictionary) == result.entries
  }

  Kept { text, entries: assembler.assemble(text, dictionary) }
}

// True for a draft, another table's comments, or those of a table that has changed without them.
pub fn Kept.is_mismatched(self, entries: [Entry]) -> Bool {
  not @text.is_blank() and @entries != entries
}

// Each of these comments is on one of the lines, unless it's empty or is the editor's help.
pub spec fn Kept.are_all_in(self, lines: [[u8]]) -> Bool {
  every line in @text.lines() {
    comment_of(line).size == 0
      or has_comment(disassembler.header.lines(), comment_of(line))
      or has_comment(lines, comment_of(line))
  }
}

// Returns the text of `entries`, with these comments.
pub fn Kept.restore(self, entries: [Entry], dictionary: Dictionary) -> Text {
  if @entries == entries {
    return relist(@text, @entries, dictionary, keeps_help: false)
  }

  var text = disassembler.disassemble(entries, dictionary)
  if not @is_mismatched(entries) { return text }

  // A guess could put a comment beside the wrong entry, so the whole file goes at the end.
  text.add("\n# These comments were written for an earlier version of the table:\n")
  for line in relist(@text, @entries, dictionary, keeps_help: true).lines() {
    if has_entry(line) {
      text.add("# {line}\n")
    } else if not line.is_blank() {
      text.add("{line}\n")
    }
  }

  text
}

// Writes each entry afresh, and keeps the comments and blank lines.
fn relist(text: Str, entries: [Entry], dictionary: Dictionary, keeps_help: Bool) -> Text {
  proved require entry_lines(text.lines()).size == entries.size

  help_lines = disassembler.header.lines()
  var relisted = "", next = 0
  lines = text.lines()
  for at, line in lines {
    invariant 0 <= next <= entry_lines(lines[..at]).size

    if not keeps_help and help_lines.has(line) { continue }
    if not has_entry(line) {
      relisted.add(line)
    } else {
      relisted.add(disassembler.entry_line(entries[next], dictionary))
      if line.cut('#').1 is some(words) { relisted.add("  #{words}") }
      next += 1
    }

    relisted.push('\n')
  }

  relisted
}
