// Reads and saves the engineer's files.

pub module

import file_changes
import io
import /src/codec/init_table { Entry }
import /src/dictionary/dictionary { Dictionary }

// A file is missing, unreadable or not what it should be.
pub data BadInput { message: Text }

// The table is as it was before the command.
pub data NotSaved { reason: Text }

// A table as it was when it was read.
pub type OpenTable {
  path: Path,
  snapshot: file_changes.Snapshot,
  pub readonly entries: List<Entry>,
}

// With no file, every command is shown by its code.
pub fn read_dictionary(file: Path?) -> Dictionary fails BadInput {
  path = file else return Dictionary.new()
  text = io.read_text(path) catch e { fail BadInput { message: "{e.unquoted()}" } }
  dictionary.parse(text) catch e {
    fail BadInput { message: "{path}:{e.line_number}: {e.message}" }
  }
}

pub fn open_table(path: Path) -> OpenTable fails BadInput {
  snapshot = file_changes.snapshot(path) catch e { fail BadInput { message: "{e.unquoted()}" } }
  bytes = snapshot.bytes else fail BadInput { message: "{path}: no such file or folder" }
  entries = init_table.decode(bytes) catch e {
    fail BadInput { message: "{path} isn't a valid table: {e}" }
  }

  OpenTable { path, snapshot, entries }
}

// An editor can stay open for hours, so this refuses to overwrite a change made meanwhile.
pub fn OpenTable.save(self, entries: [Entry]) fails NotSaved {
  @snapshot.replace_if_unchanged(@path, init_table.encode(entries)) catch e {
    if e.reason is :changed {
      fail NotSaved { reason: "{@path} changed while you were editing it" }
    }

    fail NotSaved { reason: "{e.unquoted()}" }
  }
}
