// Reads and saves the engineer's files.

pub module

import codec
import file_changes
import io
import /src/codec/init_table { Entry }
import /src/codec/loader { Loader, standard_loader }
import /src/dictionary/dictionary { Dictionary }
import /src/listing/comments
import /src/text/line_endings { with_line_feeds }
import ./loader_file

const new_file_mode = 0o666  // The umask applies, as it does to any file that an editor creates.

// A file is missing, unreadable or not what it should be.
pub data BadInput { message: Text }

// `draft` is the file that has the engineer's text, if they had changed it. `editors_draft` has
// what an editor wrote before it failed, which is newer but may be cut short.
pub data NotSaved {
  reason: Text,
  draft: Path? = none,
  editors_draft: Path? = none,
  has_table_changed: Bool = false,  // or appeared, or been removed, since it was read
}

// A table as it was when it was read.
pub type OpenTable {
  pub readonly path: Path,
  snapshot: file_changes.Snapshot,
  pub readonly loader: Loader,
  pub readonly entries: List<Entry>,
}
  claim if @snapshot.bytes is some(bytes) { init_table.is_table_of(bytes, @entries, @loader) }
  claim if @snapshot.bytes is none { @entries.is_empty() }

// The file that keeps a table's comments, as it was when it was read. A missing one is empty.
pub type OpenComments {
  pub readonly path: Path,
  snapshot: file_changes.Snapshot,
  pub readonly contents: comments.Kept,
}

// With no file, every command is shown by its code.
pub fn read_dictionary(file: Path?) -> Dictionary fails BadInput {
  claim if succeeds and file is some(named) {
    last io.read_text(path, _) returned text
      and path == named
      and identical(result, dictionary.parse(text))
  }

  path = file else return Dictionary.new()
  text = io.read_text(path) catch e { fail BadInput { message: "{e.unquoted()}" } }
  dictionary.parse(text) catch e {
    fail BadInput { message: "{path}:{e.line_number}: {e.message}" }
  }
}

pub fn read_loader(file: Path?) -> Loader fails BadInput {
  claim if file is none { succeeds and result == standard_loader }
  claim if succeeds and file is some(named) {
    last io.read_text(path, _) returned text and path == named and result == loader_file.parse(text)
  }

  path = file else return standard_loader
  text = io.read_text(path) catch e { fail BadInput { message: "{e.unquoted()}" } }
  loader_file.parse(text) catch e {
    line = if e.line_number is some(number) { ":{number}" } else { "" }
    fail BadInput { message: "{path}{line}: {e.message}" }
  }
}

pub fn open_table(path: Path, loader: Loader) -> OpenTable fails BadInput {
  // Otherwise a table that's already empty couldn't be left so.
  claim if succeeds { not result.is_new() }

  snapshot = read_snapshot(path)
  bytes = snapshot.bytes else fail BadInput { message: "{path}: no such file or folder" }
  entries = init_table.decode(bytes, loader) catch e {
    fail BadInput { message: "{path} isn't a valid table: {e}" }
  }

  OpenTable { path, snapshot, loader, entries }
}

// Nothing is created until the table is saved.
pub fn new_table(path: Path, loader: Loader) -> OpenTable fails BadInput {
  snapshot = read_snapshot(path)
  if snapshot.bytes is not none { fail BadInput { message: "{path} already exists" } }
  OpenTable { path, snapshot, loader, entries: [] }
}

fn read_snapshot(path: Path) -> file_changes.Snapshot fails BadInput {
  file_changes.snapshot(path) catch e { fail BadInput { message: "{e.unquoted()}" } }
}

pub fn OpenTable.is_new(self) -> Bool { @snapshot.bytes is none }

pub fn OpenTable.holds(self, entries: [Entry]) -> Bool { not @is_new() and @entries == entries }

// An editor can stay open for hours, so this refuses to overwrite a change made meanwhile.
pub fn OpenTable.save(self, entries: [Entry]) fails NotSaved {
  proved require init_table.can_store(entries, @loader)
  claim before file_changes.Snapshot.replace_if_unchanged(seen, path, written) {
    seen == @snapshot and path == @path and written == init_table.table_bytes(entries, @loader)
  }

  claim if succeeds { file_changes.Snapshot.replace_if_unchanged returned _ }
  claim never uses files except [files.read, file_changes.Snapshot.replace_if_unchanged]

  bytes = init_table.encode(entries, @loader)
  @snapshot.replace_if_unchanged(@path, bytes, new_file_mode) catch e {
    if @is_change(e) { fail @changed_meanwhile() }

    // The last step of a save, which is a sync, can fail with the new file already in place.
    is_in_place = (io.read(@path) == bytes) catch _ { false }
    doubt = if is_in_place {
      " (the new table is in place, but may not be on the disk)"
    } else {
      ""
    }

    fail NotSaved { reason: "{e.unquoted()}{doubt}" }
  }
}

// Checks that the file still holds this table, and leaves it alone. It's synced, in case an earlier
// run failed to.
pub fn OpenTable.keep(self) fails NotSaved {
  claim if succeeds {
    last io.read(path, _) returned bytes
      and path == @path
      and bytes == init_table.table_bytes(@entries, @loader)
  }

  claim never uses files except [files.read, io.sync, io.sync_parent]

  is_same = {
    io.sync(@path)
    io.sync_parent(@path)
    io.read(@path) == @snapshot.bytes
  } catch e {
    if @is_change(e) { false } else { fail NotSaved { reason: "{e.unquoted()}" } }
  }

  if not is_same { fail @changed_meanwhile() }
}

// True if the error shows that the path no longer has what was read there. A new table's folder may
// have been missing all along.
fn OpenTable.is_change(self, error: io.Error) -> Bool {
  match error.reason {
    :changed | :is_folder => true
    :missing | :not_folder => not @is_new()
    else => false
  }
}

fn OpenTable.changed_meanwhile(self) -> NotSaved {
  NotSaved { reason: "{@path} changed while you were editing it", has_table_changed: true }
}

pub fn open_comments(path: Path, dictionary: Dictionary) -> OpenComments fails BadInput {
  snapshot = read_snapshot(path)
  bytes = snapshot.bytes else []
  text = bytes.utf8() else fail BadInput { message: "{path} isn't a file of comments" }
  contents = comments.read(with_line_feeds(text), dictionary) catch invalid {
    error = invalid.errors[0]
    fail BadInput {
      message: "{path} isn't a file of comments: on line {error.line_index + 1}, {error.message}",
    }
  }

  OpenComments { path, snapshot, contents }
}

// This comes after the table's own save.
pub fn OpenComments.save(self, text: Str) fails NotSaved {
  claim before file_changes.Snapshot.replace_if_unchanged(seen, path, written) {
    seen == @snapshot and path == @path and written == text
  }

  claim if succeeds { file_changes.Snapshot.replace_if_unchanged returned _ }
  claim never uses files except [file_changes.Snapshot.replace_if_unchanged]

  @snapshot.replace_if_unchanged(@path, text, new_file_mode) catch e {
    fail NotSaved { reason: "the comments, though the table is up to date ({e.unquoted()})" }
  }
}

// Bytes that aren't UTF-8 are replaced, as they are in what an editor saves.
pub fn read_draft(path: Path) -> Text fails BadInput {
  claim if succeeds {
    last io.read(file, _) returned bytes and file == path and result == bytes.utf8_lossy()
  }

  bytes = io.read(path) catch e { fail BadInput { message: "{e.unquoted()}" } }
  bytes.utf8_lossy()
}

// Refuses a draft that saving `output` would overwrite.
pub fn check_apart(draft: Path, output: Path, role: Str) fails BadInput {
  is_same = io.is_same_file(draft, output) catch e { fail BadInput { message: "{e.unquoted()}" } }
  if is_same {
    fail BadInput { message: "{draft} can't be both the draft and {role}" }
  }
}

// Others may share the temporary folder, so the file is private and its name can't be guessed.
pub fn save_draft(text: Str) -> Path fails io.Error {
  claim if succeeds { io.save_private(result, text) returned _ }
  claim never uses files except [io.save_private]

  path: Path = "{io.temp_folder()}/init-table-{codec.hex(Random.bytes(8))}.txt"
  io.save_private(path, text)
  path
}
