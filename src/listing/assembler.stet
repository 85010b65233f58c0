// Turns the whole text into entries, a line at a time, and checks that they fit the loader's slot.

pub module

import /src/codec/init_table { Entry, are_allowed, can_store }
import /src/codec/loader { Loader, standard_loader }
import /src/dictionary/dictionary { Dictionary }
import ./grammar { is_blank_or_comment, is_valid, spells }
import ./left_over { Original }
import ./line_errors { InvalidText, LineError, are_in_order }
import ./line_reader { read_line }

// The lines that have errors are just those that aren't valid.
pub spec fn are_errors_of(
  lines: [Str],
  errors: [LineError],
  dictionary: Dictionary,
  original: [Entry],
  loader: Loader,
) -> Bool {
  are_in_order(errors, lines.size) and every at, line in lines {
    is_valid(line, dictionary, original, loader) != errors.any(error => error.line_index == at)
  }
}

// `original` has the entries that the text was disassembled from.
pub fn assemble(
  text: Str,
  dictionary: Dictionary,
  original: [Entry] = [],
  loader: Loader = standard_loader,
) -> List<Entry> fails InvalidText {
  // Nothing is cut to fit: the entries are all those of the lines, and the loader can store them.
  claim if succeeds {
    assemble_lines(text, dictionary, original, loader) == result
      and result.size == grammar.entry_lines(text.lines()).size
      and (result.is_empty() or can_store(result, loader))
  }

  // Wrong lines are reported first. Valid ones are only refused if they're too long for the slot.
  claim if fails invalid {
    (assemble_lines(text, dictionary, original, loader) fails wrong and invalid == wrong)
      or (assemble_lines(text, dictionary, original, loader) returns entries
        and not can_store(entries, loader)
        and invalid.errors is [error]
        and is_last_entry(text.lines(), error.line_index))
  }

  entries = assemble_lines(text, dictionary, original, loader)
  if slot_error(text, entries, loader) is some(error) { fail InvalidText { errors: [error] } }
  entries
}

// A table that's too long for its slot gets one error, under its last entry.
fn slot_error(text: Str, entries: [Entry], loader: Loader) -> LineError? {
  slot = try loader.slot
  over = init_table.bytes_over(entries, loader)

  // A text with no entries is never written, so it needs no room.
  if over == 0 or entries.is_empty() { return none }

  line_index = text.lines().find_last_where(has_entry) else panic("each entry came from a line")
  message = "with its escapes, end byte and checksum, the table is "
    + "{over.with_noun("byte", "bytes")} over its slot of {slot.size}"
  LineError { line_index, message }
}

pub spec fn is_last_entry(lines: [Str], at: Int) -> Bool {
  0 <= at < lines.size
    and not is_blank_or_comment(lines[at])
    and every later in at + 1..lines.size { is_blank_or_comment(lines[later]) }
}

internal fn has_entry(line: Str) -> Bool {
  claim result != is_blank_or_comment(line)

  not line.cut('#').0.words().list().is_empty()
}

internal fn assemble_lines(
  text: Str,
  dictionary: Dictionary,
  original_entries: [Entry],
  loader: Loader,
) -> List<Entry> fails InvalidText {
  // Each line that isn't blank or a comment gives one entry, in order, and it's what the line says.
  spec written = grammar.entry_lines(text.lines())
  claim if succeeds {
    result.size == written.size
      and every i in 0..result.size { spells(written[i], result[i], dictionary) }
  }

  claim if succeeds { are_allowed(result, loader) }

  // A text is accepted if all its lines are valid. Otherwise, no wrong line goes unreported.
  claim succeeds
    == every line in text.lines() { is_valid(line, dictionary, original_entries, loader) }
  claim if fails invalid {
    are_errors_of(text.lines(), invalid.errors, dictionary, original_entries, loader)
  }

  original = Original(original_entries, dictionary)
  var entries = List<Entry>(), errors = List<LineError>()
  lines = text.lines()
  for line_index, line in lines {
    spec done = grammar.entry_lines(lines[..line_index])

    invariant if errors.is_empty() {
      entries.size == done.size
        and every i in 0..entries.size { spells(done[i], entries[i], dictionary) }
    }

    // The errors so far are those of the lines so far.
    invariant are_errors_of(lines[..line_index], errors, dictionary, original_entries, loader)

    var messages = List<Text>()
    if read_line(line, dictionary, original, loader, edit messages) is some(entry) {
      entries.push(entry)
    }

    found = messages.map(message => LineError { line_index, message })
    proof one_more_line(lines, line_index, errors, found, dictionary, original_entries, loader)
    errors.append(found)
  }

  prove errors.is_empty()
    or not is_valid(lines[errors[0].line_index], dictionary, original_entries, loader)
  if not errors.is_empty() { fail InvalidText { errors } }
  entries
}

// ## Lemmas

proof fn one_more_line(
  lines: [Str],
  at: Int,
  errors: [LineError],
  found: [LineError],
  dictionary: Dictionary,
  original: [Entry],
  loader: Loader,
) {
  require 0 <= at < lines.size and are_errors_of(lines[..at], errors, dictionary, original, loader)
  require every error in found { error.line_index == at }
  require found.is_empty() == is_valid(lines[at], dictionary, original, loader)

  claim are_errors_of(lines[..at + 1], errors + found, dictionary, original, loader)
}
