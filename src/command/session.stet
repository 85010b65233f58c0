// Edits a table in the engineer's editor, until its text is valid or they give up, or takes the
// text from a draft.

pub module

import exec
import io
import user
import /src/codec/init_table { Entry }
import /src/codec/loader { Loader }
import /src/dictionary/dictionary { Dictionary }
import /src/listing/assembler
import /src/listing/comments
import /src/listing/disassembler
import /src/listing/editor_help { help }
import /src/listing/error_marks { Marks, merge_line }
import /src/listing/grammar
import /src/text/line_endings { with_even_endings }
import ./storage { BadInput, NotSaved, OpenComments, OpenTable }

const no_entries = "the text has no entries"
const errors_untouched = "the editor closed with the errors untouched"

pub type Outcome = saved | unchanged

// Returns the table's text, with any comments that were kept for it.
pub fn text_of(opened: OpenTable, kept: OpenComments?, dictionary: Dictionary) -> Text {
  file = kept else return disassembler.disassemble(opened.entries, dictionary)
  file.contents.restore(opened.entries, dictionary)
}

// ## In the editor

// Saves what the engineer makes of the table's text, or else keeps that text in a draft.
pub fn edit_in_editor(opened: OpenTable, kept: OpenComments?, dictionary: Dictionary) -> Outcome
    fails NotSaved {
  // The editor first opens on a text that, if it's left alone, assembles to the table.
  claim before open_editor(shown, marks) {
    open_editor called
      or (marks.written.is_empty()
        and assembler.assemble(with_even_endings(shown), dictionary, opened.entries, opened.loader)
          == opened.entries)
  }

  // After that, it opens on the engineer's latest text with that text's errors written in.
  claim before open_editor(shown, _) {
    not open_editor called
      or (last open_editor returned typed
        and assembler.assemble(typed, dictionary, opened.entries, opened.loader) fails invalid
        and last error_marks.add(text, errors, _) returned marked
        and text == typed
        and errors == invalid.errors
        and shown == marked)
  }

  // A table is never written unless the engineer changed its text.
  claim before storage.OpenTable.save(_, _) { was_text_changed() }

  // Nor is a comments file that has other entries than the table's.
  claim before storage.OpenComments.save(file, _) {
    was_text_changed() or file.contents.text.is_blank() or file.contents.entries == opened.entries
  }

  // However the edit fails, the engineer is left with the last text that they saved in the editor,
  // unless it's blank or is the one that they started with.
  claim if fails stopped {
    after open_editor(_, _) returned text {
      is_rescued(if stopped.has_table_changed { merge_line + text } else { text }, stopped.draft)
        or was_more_typed()
        or text.is_blank()
        or text == opening_text(opened, kept, dictionary)
    }
  }

  claim if fails stopped { names_editors_draft(stopped) }

  opening = opening_text(opened, kept, dictionary)
  var text = copy opening
  {
    entries = edit_until_valid(edit text, opened.entries, dictionary, opened.loader)

    // A comments file that doesn't match the table is left alone, if the text was.
    is_mismatched = kept is some(file) and file.contents.is_mismatched(opened.entries)
    if is_mismatched and text == with_even_endings(opening) {
      save_table(opened, entries)
    } else {
      save_table_and_comments(opened, kept, entries, text)
    }
  } catch stopped {
    if text == opening { fail stopped }
    drafted = if stopped.has_table_changed { merge_line + text } else { text }
    fail NotSaved { ..stopped, draft: rescue(drafted) }
  }
}

// A table's own text is proved to stand for it, but not once comments have been put back in. So the
// text is checked before the engineer sees it, by the same steps that it takes when it comes back.
fn opening_text(opened: OpenTable, kept: OpenComments?, dictionary: Dictionary) -> Text {
  claim is_text_of(result, opened.entries, dictionary, opened.loader)
  claim if kept is none {
    result == help + disassembler.disassemble(opened.entries, dictionary)
  }

  text = help + text_of(opened, kept, dictionary)
  unedited = with_even_endings(text)
  reassembled = assembler.assemble(unedited, dictionary, opened.entries, opened.loader) catch _ {
    panic("a table's own text has errors")
  }

  if reassembled != opened.entries { panic("a table's own text assembles to another table") }
  text
}

// Leaves the engineer's latest text in `text`, without error marks, even if it fails.
fn edit_until_valid(
  edit text: Text,
  original: [Entry],
  dictionary: Dictionary,
  loader: Loader,
) -> List<Entry> fails NotSaved {
  proved require is_text_of(text, original, dictionary, loader)
  claim if succeeds {
    was_text_changed() or (result == original and text == with_even_endings(old text))
  }

  claim if succeeds {
    last open_editor returned typed
      and text == typed
      and assembler.assemble(text, dictionary, original, loader) == result
      and grammar.entry_lines(text.lines()).size == result.size
      and (result.is_empty() or init_table.can_store(result, loader))
  }

  claim is_last_typed(text)
  claim if succeeds { user.any_editor never returned :draft_left(_, _) }
  claim if fails stopped { names_editors_draft(stopped) }

  var shown = copy text, marks = Marks()
  loop {
    // Only a text that the engineer changed can have errors, and so a second round.
    invariant was_text_changed() or (shown == old text and marks.written.is_empty())

    edited = open_editor(shown, marks)
    if edited.is_blank() { fail NotSaved { reason: "the text was emptied" } }
    is_untouched = edited == text
    text = edited

    return assembler.assemble(text, dictionary, original, loader) catch invalid {
      // Without this way out, an editor that returns at once would be reopened forever.
      if is_untouched { fail NotSaved { reason: errors_untouched } }

      shown = error_marks.add(text, invalid.errors, edit marks)
      continue
    }
  }
}

// Returns the text that the editor saved, without this run's error marks.
fn open_editor(shown: Str, marks: Marks) -> Text fails NotSaved {
  claim before user.any_editor(text, _, _) { text == shown and not user.any_editor called }
  claim if succeeds {
    last user.any_editor returned :saved(edited) and result == error_marks.remove(edited, marks)
  }

  // A text that the engineer changed is always passed on.
  claim if fails { not was_text_changed() }

  claim if succeeds {
    was_text_changed() or result == error_marks.remove(shown, marks)
  }

  claim if succeeds and marks.written.is_empty() {
    was_text_changed() or result == with_even_endings(shown)
  }

  claim if succeeds { user.any_editor never returned :draft_left(_, _) }
  claim if fails stopped { names_editors_draft(stopped) }

  ending = user.any_editor(shown, io.temp_folder(), ".txt") catch e {
    fail NotSaved { reason: "the editor's file can't be used: {e.unquoted()}" }
  }

  match ending {
    // A `!!` line that was the only error may read just like one of the marks that it was given.
    // Dropping it mustn't turn giving up into a save.
    :saved(edited) if edited == shown and not marks.written.is_empty() => fail NotSaved {
      reason: errors_untouched,
    }
    :saved(edited) => error_marks.remove(edited, marks)
    :no_editor => fail NotSaved { reason: "no editor is set in VISUAL or EDITOR" }
    :failed(status) => fail NotSaved { reason: editor_failure(status) }
    :draft_left(path, status) => fail NotSaved {
      reason: editor_failure(status),
      editors_draft: path,
    }
  }
}

fn editor_failure(status: exec.ExitStatus) -> Text {
  match status {
    :exited(code) => "the editor exited with {code}"
    :killed(signal) => "the editor was killed by signal {signal}"
    else => "the editor couldn't be run"
  }
}

// Puts text that couldn't be used in a file, or prints it if even that fails.
fn rescue(text: Str) -> Path? {
  claim is_rescued(text, result)

  storage.save_draft(text) catch e {
    io.print_error("Your text couldn't be kept in a file ({e.unquoted()}), so here it is:\n{text}")
    none
  }
}

// ## From a draft

// Takes the file `draft` for the text that an editor saved.
pub fn resume(
  draft: Path,
  opened: OpenTable,
  kept: OpenComments?,
  dictionary: Dictionary,
) -> Outcome fails BadInput | NotSaved {
  // No editor is opened, and no draft is made.
  claim never uses programs
  claim never uses files except [files.read, OpenTable.save, OpenTable.keep, OpenComments.save]

  // Nothing is saved over the draft, or over a comments file that has other entries.
  claim before OpenTable.save(target, _) { io.is_same_file(draft, target.path) returned false }
  claim before OpenComments.save(file, _) {
    io.is_same_file(draft, file.path) returned false
      and (file.contents.text.is_blank() or file.contents.entries == opened.entries)
  }

  // The comments file loses no comment.
  claim before OpenComments.save(file, saved) { file.contents.are_all_in(saved.line_list()) }

  claim if fails BadInput(_) {
    OpenTable.save never called and OpenComments.save never called
  }

  text = with_even_endings(storage.read_draft(draft))
  storage.check_apart(draft, opened.path, "the table")
  if kept is some(file) {
    storage.check_apart(draft, file.path, "the comments file")
    check_nothing_is_lost(file, opened.entries, draft, text)
  }

  if text.is_blank() { fail NotSaved { reason: no_entries } }
  entries = assembler.assemble(text, dictionary, opened.entries, opened.loader) catch invalid {
    io.print_error(error_marks.report("{draft}", text, invalid.errors))
    fail NotSaved { reason: "{draft} has {invalid.errors.size.with_noun("error", "errors")}" }
  }

  save_table_and_comments(opened, kept, entries, text)
}

// With no editor to show a comments file's lines in, they'd be lost unseen.
fn check_nothing_is_lost(file: OpenComments, entries: [Entry], draft: Path, text: Str)
    fails BadInput {
  var reasons = List<Text>()
  if file.contents.is_mismatched(entries) {
    reasons.push("{file.path} doesn't match the table, and would be overwritten")
  }

  if file.contents.first_missing_from(text) is some(comment) {
    reasons.push("{file.path} has a comment that isn't in {draft}, and would be lost: `{comment}`")
  }

  if not reasons.is_empty() { fail BadInput { message: reasons.join(". ") } }
}

// ## Saving

// `entries` are what `text` assembles to. The table goes first, so that comments are never kept for
// entries that weren't saved.
fn save_table_and_comments(
  opened: OpenTable,
  kept: OpenComments?,
  entries: [Entry],
  text: Str,
) -> Outcome fails NotSaved {
  proved require entries.is_empty() or init_table.can_store(entries, opened.loader)
  proved require grammar.entry_lines(text.lines()).size == entries.size

  outcome = save_table(opened, entries)
  if kept is some(file) { file.save(comments.to_keep(text, entries)) }
  outcome
}

// A table that already has these entries isn't rewritten.
fn save_table(opened: OpenTable, entries: [Entry]) -> Outcome fails NotSaved {
  proved require entries.is_empty() or init_table.can_store(entries, opened.loader)

  if opened.holds(entries) {
    opened.keep()
    return :unchanged
  }

  if entries.is_empty() { fail NotSaved { reason: no_entries } }
  opened.save(entries)
  :saved
}

// ## Terms for the claims

// If the editor leaves this text alone, it assembles to `entries`.
spec fn is_text_of(text: Str, entries: [Entry], dictionary: Dictionary, loader: Loader) -> Bool {
  with_even_endings(text) returns _
    and assembler.assemble(with_even_endings(text), dictionary, entries, loader) returns assembled
    and assembled == entries
}

spec fn was_text_changed() -> Bool {
  any user.any_editor(shown, _, _) returned :saved(edited) { edited != shown }
}

// The editor saved a text that isn't blank. Inside an `after`, that's a later text. What a failed
// editor left doesn't count, since it may have been cut short.
spec fn was_more_typed() -> Bool {
  any open_editor(_, _) returned typed { not typed.is_blank() }
}

// No text that the editor saved is newer than this one, unless it's blank.
spec fn is_last_typed(text: Str) -> Bool {
  after open_editor(_, _) returned typed { typed == text or typed.is_blank() or was_more_typed() }
}

// An editor that fails after it has saved a change leaves that in a file of its own.
spec fn names_editors_draft(stopped: NotSaved) -> Bool {
  every user.any_editor(_, _, _) returned ending {
    if ending is :draft_left(path, _) { stopped.editors_draft == path }
  }
}

// The text is in the file `draft`, or that couldn't be written and it was printed.
spec fn is_rescued(text: [u8], draft: Path?) -> Bool {
  (any storage.save_draft(drafted) returned path { drafted == text and draft == path })
    or any io.print_error(printed) returned _ { printed.ends_with(text) }
}
