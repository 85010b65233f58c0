// A binary table has no room for comments, so they're kept in a text of the table beside it.

pub module

import /src/codec/init_table { Entry }
import /src/dictionary/dictionary { Dictionary }
import /src/text/line_endings { as_text }
import ./assembler { has_entry }
import ./disassembler
import ./editor_help { help }
import ./grammar { comment_of, entry_lines, has_comment }
import ./line_errors { InvalidText }

// A comments file, and the entries that its comments were written for.
pub type Kept { pub readonly text: Text, pub readonly entries: List<Entry> }
  claim entry_lines(@text.lines()).size == @entries.size

// Returns what to keep of a text that assembles to `entries`. It has codes and not names, so that
// it can still be read after the dictionary changes.
pub fn to_keep(text: Str, entries: [Entry]) -> Text {
  require text.lines().count(has_entry) == entries.size
  claim has_comments_of(result.line_list(), text.lines())

  prove text.lines().count(has_entry) == entry_lines(text.lines()).size
  relist(lines_without_help(text), entries, Dictionary.new())
}

// The usual loader has the widest limits, so a file that breaks another's is still read.
pub fn read(text: Str, dictionary: Dictionary) -> Kept fails InvalidText {
  claim if succeeds {
    result.text == text and assembler.assemble(text, dictionary) == result.entries
  }

  Kept { text, entries: assembler.assemble(text, dictionary) }
}

// True for a draft, another table's comments, or those of a table that has changed without them.
pub fn Kept.is_mismatched(self, entries: [Entry]) -> Bool {
  not @text.is_blank() and @entries != entries
}

// Each of these comments is on one of the lines, unless it's empty or is the editor's help.
pub spec fn Kept.are_all_in(self, lines: [[u8]]) -> Bool { has_comments_of(lines, @text.lines()) }

spec fn has_comments_of(lines: [[u8]], earlier: [[u8]]) -> Bool {
  every line in earlier {
    comment_of(line).size == 0
      or has_comment(help.lines(), comment_of(line))
      or has_comment(lines, comment_of(line))
  }
}

// Returns the first of these comments that would be lost if `text` took their place.
pub fn Kept.first_missing_from(self, text: Str) -> Text? {
  claim (result is none) == @are_all_in(text.lines())

  in_help = comments_like_help()
  present = comments_in(text)
  for line in @text.lines() {
    comment = comment_on(line)
    if not (comment.is_empty() or in_help.has(comment) or present.has(comment)) { return comment }
  }

  none
}

fn comments_in(text: Str) -> Set<Text> {
  claim every comment: Text { result.has(comment) == has_comment(text.lines(), comment) }

  var found = Set<Text>()
  lines = text.lines()
  for at, line in lines {
    invariant every comment: Text { found.has(comment) == has_comment(lines[..at], comment) }

    found.add(comment_on(line))
  }

  found
}

fn comment_on(line: Str) -> Str {
  claim result == comment_of(line)

  (line.cut('#').1 else "").trim()
}

// Returns the text of `entries`, with these comments.
pub fn Kept.restore(self, entries: [Entry], dictionary: Dictionary) -> Text {
  if @entries == entries {
    return relist(lines_without_help(@text), @entries, dictionary)
  }

  var text = disassembler.disassemble(entries, dictionary)
  if not @is_mismatched(entries) { return text }

  // A guess could put a comment beside the wrong entry, so the whole file goes at the end, with
  // any help that it has.
  text.add("\n# These comments were written for an earlier version of the table:\n")
  for line in relist(@text.lines(), @entries, dictionary).lines() {
    if has_entry(line) {
      text.add("# {line}\n")
    } else if not line.is_blank() {
      text.add("{line}\n")
    }
  }

  text
}

// Writes each entry afresh, and keeps the comments and blank lines.
fn relist(lines: [Str], entries: [Entry], dictionary: Dictionary) -> Text {
  proved require entry_lines(lines).size <= entries.size
  proved require every line in lines { not line.has('\n') }
  claim has_comments_of(result.line_list(), lines)

  var relisted = "", next = 0
  spec var written: [[u8]] = []
  for at, line in lines {
    invariant 0 <= next <= entry_lines(lines[..at]).size
    invariant relisted == as_text(written) and every done in written { not done.has('\n') }
    invariant has_comments_of(written, lines[..at])

    if not has_entry(line) {
      relisted.add(line)
      spec written = written + [line.bytes]
    } else {
      fresh = with_comment_of(line, disassembler.entry_line(entries[next], dictionary))
      relisted.add(fresh)
      spec written = written + [fresh.bytes]
      next += 1
    }

    relisted.push('\n')
  }

  proof comments_read_back(written)
  relisted
}

fn with_comment_of(line: Str, take fresh: Text) -> Text {
  proved require not fresh.has('#') and not fresh.has('\n') and not line.has('\n')
  claim comment_of(result) == comment_of(line) and not result.has('\n')

  if line.cut('#').1 is some(words) { fresh.add("  #{words}") }

  fresh
}

// ## Two ways to know the editor's help

// Every edit starts with the help, so it isn't kept. Dropping a line can't be undone, so this takes
// only a line that's exactly the help's. One that's indented, or follows an entry, is the
// engineer's own.
fn lines_without_help(text: Str) -> List<Str> {
  claim entry_lines(result).size <= entry_lines(text.lines()).size
  claim every line in result { not line.has('\n') }
  claim has_comments_of(result, text.lines())

  help_lines = help.lines()
  var lines = text.lines()
  proof dropping_lines_adds_no_entry(lines, help_lines)
  lines.retain(line => not help_lines.has(line))
  lines
}

// The check for lost comments lets a comment move and change its spacing, so it lets off whatever
// reads like the help, wherever that stands. It couldn't promise to keep such a comment, since the
// draft's copy may be a whole line of the help, which is then dropped.
fn comments_like_help() -> Set<Text> { comments_in(help) }

// ## Lemmas

proof fn dropping_lines_adds_no_entry(lines: [Str], dropped: [Str]) {
  claim entry_lines(lines.filter(line => not dropped.has(line))).size <= entry_lines(lines).size

  if lines.size > 0 {
    dropping_lines_adds_no_entry(lines[..lines.size - 1], dropped)
  }
}

// A line that ends with CR loses it when it's read back, but that's only a space to its comment.
proof fn comments_read_back(lines: [[u8]]) {
  require every line in lines { not line.has('\n') }
  decreases lines.size

  claim as_text(lines).line_list().size == lines.size
  claim every at, line in lines {
    comment_of(as_text(lines).line_list()[at]) == comment_of(line)
  }

  if lines.first() is some(line) {
    prove as_text(lines) == line + "\n" + as_text(lines[1..])
    comments_read_back(lines[1..])
    if line.last() == '\r' { return_ends_no_comment(line[..line.size - 1]) }
  }
}

proof fn return_ends_no_comment(line: [u8]) { claim comment_of(line + "\r") == comment_of(line) }
