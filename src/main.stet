// A panic after the editor has closed would lose the engineer's text.
must only panic explicitly

import cli
import io
import system
import user
import ./codec/init_table { Entry }
import ./command/session
import ./command/storage { BadInput, NotSaved, OpenComments, OpenTable }
import ./dictionary/dictionary { Dictionary }
import ./listing/assembler
import ./text/line_endings { with_even_endings }

// The editor's latest text, or else the draft that the command line names, assembles to `entries`
// without any error, by the dictionary that it names.
spec fn is_what_was_typed(opened: OpenTable, entries: [Entry]) -> Bool {
  last cli.read<Options>(_, _, _, _, _) returned options
    and last storage.read_dictionary(file) returned dictionary
    and file == options.dictionary?.path()
    and if options.draft is some(named) {
      last storage.read_draft(path) returned draft
        and path == named.path()
        and assembler.assemble(
          with_even_endings(draft),
          dictionary,
          opened.entries,
          opened.loader,
        ) returns assembled
        and assembled == entries
    } else {
      last session.open_editor returned typed
        and assembler.assemble(typed, dictionary, opened.entries, opened.loader) returns assembled
        and assembled == entries
    }
}

// A table is only saved with what was typed, and only left as it is if that's what it has.
claim before storage.OpenTable.save(opened, entries) { is_what_was_typed(opened, entries) }
claim before storage.OpenTable.keep(opened) { is_what_was_typed(opened, opened.entries) }

// A table is only saved or left as it is for the loader that the command line names.
spec fn is_for_named_loader(opened: OpenTable) -> Bool {
  last cli.read<Options>(_, _, _, _, _) returned options
    and last storage.read_loader(file) returned loader
    and file == options.loader?.path()
    and opened.loader == loader
}

claim before storage.OpenTable.save(opened, _) { is_for_named_loader(opened) }
claim before storage.OpenTable.keep(opened) { is_for_named_loader(opened) }

// A table with no entries is never written.
claim before storage.OpenTable.save(_, entries) { not entries.is_empty() }

// Comments are only saved for a text with no errors.
claim before storage.OpenComments.save(_, _) {
  storage.OpenTable.save returned _ or storage.OpenTable.keep returned _
}

claim never uses files except [
  files.read,
  storage.OpenTable.save,
  storage.OpenTable.keep,
  storage.OpenComments.save,
  storage.save_draft,
  user.any_editor,
]

claim never uses user.any_editor except [session.open_editor]

// Edits a display panel's binary init table as text.
data Options {
  dictionary: cli.File?,  // the names of the panel's commands, and their fields
  loader: cli.File?,      // your loader's bytes and limits, if they aren't the usual ones
  comments: cli.File?,    // keep your comments in this file, since a table can't hold them
  draft: cli.File?,       // take the text from this file, and don't open an editor
  command: Command,
} where draft is none or command is not :show(_), "--from is only for edit and new"

type Command =
  | edit(table_file: cli.File)  // open a table in your editor, and save it when that closes
  | new(table_file: cli.File)   // write a new table in your editor
  | show(table_file: cli.File)  // print a table as text

Options is cli.Cli {
  dictionary as "-d --dictionary FILE",
  loader as "-l --loader FILE",
  comments as "-c --comments FILE",
  draft as "--from FILE",
  command as "COMMAND"
}

fn run(options: Options) {
  dictionary = storage.read_dictionary(options.dictionary?.path())
  loader = storage.read_loader(options.loader?.path())
  kept = if options.comments is some(file) {
    some(storage.open_comments(file.path(), dictionary))
  } else {
    none
  }

  draft = options.draft?.path()
  match options.command {
    :edit(file) => edit_or_resume(storage.open_table(file.path(), loader), kept, dictionary, draft)
    :new(file) => edit_or_resume(storage.new_table(file.path(), loader), kept, dictionary, draft)
    :show(file) => {
      text = session.text_of(storage.open_table(file.path(), loader), kept, dictionary)
      io.with_stdout(add => add(text))
    }
  }
}

fn edit_or_resume(opened: OpenTable, kept: OpenComments?, dictionary: Dictionary, draft: Path?) {
  // The engineer is told what happened to the file, once it has happened.
  claim before Console.print(line) {
    (line == "saved {opened.path}" and storage.OpenTable.save(opened) returned _)
      or (line == "{opened.path} is unchanged" and storage.OpenTable.keep(opened) returned _)
  }

  outcome = if draft is some(path) {
    session.resume(path, opened, kept, dictionary)
  } else {
    session.edit_in_editor(opened, kept, dictionary)
  }

  match outcome {
    :saved => Console.print("saved {opened.path}")
    :unchanged => Console.print("{opened.path} is unchanged")
  }
}

fn where_text_is(stopped: NotSaved) -> Text {
  match (stopped.editors_draft, stopped.draft) {
    (some(newer), some(older)) => ". Your text is in {newer}, and the version before it in {older}"
    (some(draft), none) | (none, some(draft)) => ". Your text is in {draft}"
    (none, none) => ""
  }
}

fn report(exit_code: u8, message: Str) -> u8 {
  io.report(exit_code, "init-table: {system.unquoted_line(message)}")
}

fn main() -> u8 {
  options = cli.read<Options>("init-table") catch e { return cli.report(e) }
  run(options) catch failure {
    return match failure {
      BadInput(bad) => report(2, bad.message)
      NotSaved(stopped) => report(1, "not saved: {stopped.reason}{where_text_is(stopped)}")
      io.Error(e) => report(1, "the output is incomplete: {e}")
    }
  }

  0
}
