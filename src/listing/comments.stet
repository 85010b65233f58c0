// A binary table has no room for comments, so they're kept in a text of the table beside it.

pub module

import /src/codec/init_table { Entry }
import /src/dictionary/dictionary { Dictionary }
import ./assembler { InvalidText }
import ./disassembler
import ./grammar { entry_lines, is_blank_or_comment }

// Returns what to keep of a text that assembles to `entries`. It has codes and not names, so that
// it can still be read after the dictionary changes.
pub fn to_keep(text: Str, entries: [Entry]) -> Text {
  require text.lines().count(has_entry) == entries.size
  proved require entry_lines(text.lines()).size == entries.size

  relist(text, entries, Dictionary.new())
}

// Returns the text of `entries`, with the comments from `kept`.
pub fn restore(kept: Str, entries: [Entry], dictionary: Dictionary) -> Text fails InvalidText {
  kept_entries = assembler.assemble(kept, dictionary)
  kept_text = relist(kept, kept_entries, dictionary)
  if kept_entries == entries { return kept_text }

  // The table has changed without its comments. A guess could put one beside the wrong entry.
  var text = disassembler.disassemble(entries, dictionary)
  commented = kept_text.lines().filter(line => line.has('#'))
  if not commented.is_empty() {
    text.add("\n# These comments were written for an earlier version of the table:\n")
  }

  for line in commented {
    text.add(if line.trim_start().starts_with("#") { "{line}\n" } else { "# {line}\n" })
  }

  text
}

// Writes each entry afresh, keeps the comments and blank lines, and leaves out the editor's help.
fn relist(text: Str, entries: [Entry], dictionary: Dictionary) -> Text {
  proved require entry_lines(text.lines()).size == entries.size

  help_lines = disassembler.header.lines()
  var relisted = "", next = 0
  lines = text.lines()
  for at, line in lines {
    invariant 0 <= next <= entry_lines(lines[..at]).size

    if help_lines.has(line) { continue }
    if not has_entry(line) {
      relisted.add(line)
    } else {
      relisted.add(disassembler.entry_line(entries[next], dictionary))
      if line.cut('#').1 is some(words) { relisted.add("  #{words}") }
      next += 1
    }

    relisted.push('\n')
  }

  relisted
}

fn has_entry(line: Str) -> Bool {
  claim result != is_blank_or_comment(line)

  not line.cut('#').0.words().list().is_empty()
}
