// Writes errors into the text for the editor, and takes them out again afterward.

pub module

import ./assembler { LineError }

const mark = "!!"

// Puts each error under its line, and their number at the top, where the editor opens.
pub fn add(text: Str, errors: [LineError]) -> Text {
  var marked =
    "{mark} Nothing is saved yet. Fix the {errors.size.with_noun("error", "errors")} below.\n"
  var unwritten = errors
  for line_index, line in text.lines() {
    marked.add("{line}\n")
    while unwritten.first() is some(error) and error.line_index == line_index {
      marked.add("{mark} error: {error.message}\n")
      unwritten = unwritten[1..]
    }
  }

  marked
}

pub fn remove(text: Str) -> Text {
  var unmarked = ""
  for line in text.lines() {
    if not line.trim_start().starts_with(mark) { unmarked.add("{line}\n") }
  }

  unmarked
}
