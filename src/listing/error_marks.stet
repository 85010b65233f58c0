// The `!!` lines, which are the program's own in a table's text. It writes errors on them for the
// editor, and takes those out again afterward. With no editor, it lists the errors.

pub module

import /src/text/line_endings { as_text, with_even_endings, with_line_feeds }
import ./line_errors { LineError, are_in_order }

const mark = "!!"

// Starts a draft that would undo someone's change. It's never taken out, so it's an error until the
// engineer deletes it.
pub const merge_line: Text = "{mark} The table changed while you were editing it. "
  + "Merge that change, and then delete this line.\n"

// The error for a marked line that's still there when the text is assembled.
pub const stray_mark_error =
  "this `{mark}` line was changed, or isn't from this run: move any entry off it, and delete it"

pub fn is_marked(first_word: Str) -> Bool { first_word.starts_with(mark) }

// The lines that `add` has written. A line that only looks like one may have an entry on it.
pub type Marks { pub readonly written: Set<Text> = Set() }
  claim every line in @written { line.starts_with("!!") }

pub fn Marks.new() -> Marks { Marks {} }

spec fn heading(error_count: Int) -> [u8] {
  "!! Nothing is saved yet. Fix the "
    + decimal_with_commas(error_count)
    + (if error_count == 1 { " error" } else { " errors" })
    + " below."
}

spec fn error_line(error: LineError) -> [u8] { "!! error: " + error.message }

// Each line, and then the errors that are its own.
spec fn with_errors(lines: [[u8]], errors: [LineError]) -> [[u8]] {
  last = lines.last() else return []
  at = lines.size - 1
  own = errors.filter(error => error.line_index == at)
  with_errors(lines[..at], errors) + [last] + own.map(error_line)
}

spec fn Marks.has_only_gained(self, before: Marks, errors: [LineError]) -> Bool {
  every line in @written {
    before.written.has(line)
      or line == heading(errors.size)
      or any error in errors { line == error_line(error) }
  }
}

// Puts each error under its line, and their number at the top, where the editor opens.
pub fn add(text: Str, errors: [LineError], edit marks: Marks) -> Text {
  proved require are_in_order(errors, text.lines().size)
  claim result == heading(errors.size) + "\n" + as_text(with_errors(text.lines(), errors))
  claim marks.has_only_gained(old marks, errors)

  top = "{mark} Nothing is saved yet. Fix the {errors.size.with_noun("error", "errors")} below."
  var marked = "{top}\n", next = 0
  marks.written.add(top)
  lines = text.lines()
  for line_index, line in lines {
    invariant marked
      == heading(errors.size) + "\n" + as_text(with_errors(lines[..line_index], errors))
    invariant marks.has_only_gained(old marks, errors)
    invariant 0 <= next <= errors.size
    invariant every at, error in errors { (at < next) == (error.line_index < line_index) }

    marked.add("{line}\n")
    spec first = next
    spec above = marked
    while errors.get(next) is some(error) and error.line_index == line_index {
      invariant first <= next <= errors.size
      invariant every at in first..next { errors[at].line_index == line_index }
      invariant marked == above + as_text(errors[first..next].map(error_line))
      invariant marks.has_only_gained(old marks, errors)

      under = "{mark} error: {error.message}"
      marked.add("{under}\n")
      marks.written.add(under)
      next += 1
    }

    proof errors_of_a_line(errors, line_index, first, next)
  }

  marked
}

// Drops the lines that `add` wrote, and no others, and evens out the line endings.
pub fn remove(text: Str, marks: Marks) -> Text {
  claim result
    == as_text(with_line_feeds(text).lines().filter(line => not marks.written.has(line.trim_end())))
  claim if marks.written.is_empty() { result == with_even_endings(text) }

  var unmarked = ""
  for line in with_line_feeds(text).lines() {
    if not marks.written.has(line.trim_end()) { unmarked.add("{line}\n") }
  }

  unmarked
}

// Lists each wrong line of a file with its number, and its errors under it.
pub fn report(file_name: Str, text: Str, errors: [LineError]) -> Text {
  proved require are_in_order(errors, text.lines().size)

  lines = text.lines()
  var listed = List<Text>()
  for at, error in errors {
    if at == 0 or errors[at - 1].line_index != error.line_index {
      listed.push("{file_name}:{error.line_index + 1}: {lines[error.line_index]}")
    }

    listed.push("  error: {error.message}")
  }

  listed.join("\n")
}

// ## Lemmas

proof fn errors_of_a_line(errors: [LineError], line_index: Int, first: Int, end: Int) {
  require 0 <= first <= end <= errors.size
  require every at, error in errors { (error.line_index == line_index) == (first <= at < end) }

  claim errors.filter(error => error.line_index == line_index) == errors[first..end]

  prove errors[..first].filter(error => error.line_index == line_index).size == 0
  prove errors[end..].filter(error => error.line_index == line_index).size == 0

  // The filter drops those before and after the line's own, and keeps all that are between.
  prove errors[first..end].filter(error => error.line_index == line_index) == errors[first..end]
}
