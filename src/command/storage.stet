// Reads the engineer's files.

pub module

import io
import /src/codec/init_table { Entry }
import /src/dictionary/dictionary { Dictionary }

// A file is missing, unreadable or not what it should be.
pub data BadInput { message: Text }

// With no file, every command is shown by its code.
pub fn read_dictionary(file: Path?) -> Dictionary fails BadInput {
  path = file else return Dictionary.new()
  text = io.read_text(path) catch e { fail BadInput { message: "{e.unquoted()}" } }
  dictionary.parse(text) catch e {
    fail BadInput { message: "{path}:{e.line_number}: {e.message}" }
  }
}

pub fn read_table(path: Path) -> List<Entry> fails BadInput {
  bytes = io.read(path) catch e { fail BadInput { message: "{e.unquoted()}" } }
  init_table.decode(bytes) catch e { fail BadInput { message: "{path} isn't a valid table: {e}" } }
}
