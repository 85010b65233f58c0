import cli
import io
import system
import ./command/storage { BadInput }
import ./listing/disassembler

// Shows a display panel's binary init table as text.
data Options {
  dictionary: cli.File?,  // the names of the panel's commands, and their fields
  command: Command,
}

type Command =
  | show(table_file: cli.File)  // print a table as text

Options is cli.Cli { dictionary as "-d --dictionary FILE", command as "COMMAND" }

fn run(options: Options) {
  dictionary = storage.read_dictionary(options.dictionary?.path())
  match options.command {
    :show(file) => {
      text = disassembler.disassemble(storage.read_table(file.path()), dictionary)
      io.with_stdout(add => add(text))
    }
  }
}

fn report(exit_code: u8, message: Str) -> u8 {
  io.report(exit_code, "init-table: {system.unquoted_line(message)}")
}

fn main() -> u8 {
  options = cli.read<Options>("init-table") catch e { return cli.report(e) }
  run(options) catch failure {
    return match failure {
      BadInput(bad) => report(2, bad.message)
      io.Error(e) => report(1, "the output is incomplete: {e}")
    }
  }

  0
}
