// These tests run the real main on a simulated machine.
import tasks
import server/scenarios {
  CommandResult, becomes_true, read_file, read_file_bytes, run_command, start_command, write_file,
}
import ./codec/init_table
import ./listing/disassembler

pub const example_table: [u8] = embed "../example/panel.bin"
pub const example_dictionary: [u8] = embed "../example/panel.dict"

// The editor notes the name of its file, and waits for the test to edit it and choose an exit code.
pub fn fake_editor(_program: Str) -> u8 {
  {
    file = Env.get("APP_FILE") else panic("`user` passes the file in this variable")
    io.save("editor.file", "{file}")
    while not io.exists("editor.exit") { _ = tasks.sleep(1s) }
    exit_code = io.read("editor.exit")[0]
    io.remove("editor.exit")
    exit_code
  } catch e {
    panic("the fake editor failed: {e}")
  }
}

// Runs the scene on a machine that has the example's files, and then these, which may replace them.
pub fn with_tool(
  files: [(Str, Str)] = [],
  editor: concurrent fn(Str) -> u8 = fake_editor,
  scene: fn(),
) {
  example: [(Str, [u8])] = [
    ("panel.bin", example_table),
    ("panel.dict", example_dictionary),
    ("drafts/keep", ""),
  ]
  settings: [Str] = ["EDITOR=fake", "TMPDIR=drafts"]
  scenarios.run(
    main,
    autostart: false,
    settings: settings,
    files: example,
    other_programs: editor,
    () => {
      for (name, contents) in files { write_file(name, contents) }
      scene()
    },
  )
}

// Waits for the editor to open, and returns the name of its file.
pub fn editor_file() -> Text {
  expect becomes_true(10s, () => read_file("editor.file") is not none)
  read_file("editor.file") else panic("it's there")
}

pub fn editor_text() -> Text { read_file(editor_file()) else panic("the editor has a file") }

pub fn close_editor(text: Str, exit_code: u8 = 0) {
  write_file(editor_file(), text)
  scenarios.remove_file("editor.file")
  write_file("editor.exit", [exit_code])
}

pub fn outcome(process: scenarios.HostProcess) -> CommandResult {
  exit_code = process.wait_for_exit(10s) else panic("the command is still running")
  CommandResult { exit_code, stdout: process.stdout(), stderr: process.stderr() }
}

pub fn start_edit() -> scenarios.HostProcess { start_command("edit panel.bin -d panel.dict") }

pub fn table_is(bytes: [u8]) -> Bool {
  read_file_bytes("panel.bin") is some(saved) and saved == bytes
}

pub fn not_saved(reason: Str) -> CommandResult {
  CommandResult { exit_code: 1, stderr: "init-table: not saved: {reason}\n" }
}

pub fn refusal(message: Str) -> CommandResult {
  CommandResult { exit_code: 2, stderr: "init-table: {message}\n" }
}

// Checks that the command gave up for this reason, and returns the name of its draft.
pub fn draft_name(process: scenarios.HostProcess, reason: Str) -> Text {
  ended = outcome(process)
  expect ended.exit_code == 1 and ended.stdout == ""
  (message, draft) = cut_at_draft(ended)
  expect message == "init-table: not saved: {reason}"
  draft else panic("the text was kept")
}

pub fn draft_text(process: scenarios.HostProcess, reason: Str) -> Text? {
  read_file(draft_name(process, reason))
}

// Returns why the command gave up, and where it says that the text is.
pub fn cut_at_draft(ended: CommandResult) -> (Str, Str?) {
  ended.stderr.trim().cut_text(". Your text is in ")
}

test "show prints a line for each entry, with names and fields" with scenarios {
  expected = """
    SWRESET
    delay     150 ms
    SLPOUT
    delay     120 ms
    COLMOD    55  [pixel=16-bit]
    MADCTL    08  [flip_y=0 flip_x=0 swap_xy=0 order=BGR]
    CASET     00 00 01 3f  [start=0 end=319]
    0xb1      01 2c 2d
    WRDISBV   ff  [brightness=255]
    DISPON

    """
  with_tool(() => {
    expect run_command("show panel.bin -d panel.dict") == CommandResult { stdout: expected }
    expect run_command("show panel.bin").stdout.starts_with("0x01\ndelay     150 ms\n0x11\n")
  })
}

test "a missing or damaged file is refused" with scenarios {
  with_tool(() => {
    write_file("bad.bin", [0xfe, 0x03])
    write_file("bad.dict", "command 0x11 A\ncommand 0x11 B\n")
    expect run_command("show none.bin") == refusal("none.bin: no such file or folder")
    expect run_command("show panel.bin -d none") == refusal("none: no such file or folder")
    expect run_command("show panel.bin -d bad.dict")
      == refusal("bad.dict:2: 0x11 is already named A")
    expect run_command("show bad.bin") == refusal(
      "bad.bin isn't a valid table: at offset 1, the checksum is 03, but the bytes call for 02"
    )
  })
}

test "edit needs an editor" with scenarios {
  scenarios.run(main, autostart: false, files: [("panel.bin", example_table)], () => {
    expect run_command("edit panel.bin") == not_saved("no editor is set in VISUAL or EDITOR")
  })
}

test "a table whose text isn't changed keeps its bytes" (entries: List<init_table.Entry>)
    with scenarios {
  with_tool(() => {
    write_file("panel.bin", init_table.encode(entries))
    tool = start_edit()
    close_editor(editor_text())
    expect outcome(tool) == CommandResult { stdout: "panel.bin is unchanged\n" }
    expect table_is(init_table.encode(entries))
  })
}

test "entries can be added, removed and reordered" with scenarios {
  with_tool(() => {
    tool = start_edit()
    expect editor_text() == disassembler.header + run_command("show panel.bin -d panel.dict").stdout
    close_editor("DISPON\n# SWRESET\n0xb2 ff 01\ndelay 20 ms\nSLPOUT\n")
    expect outcome(tool) == CommandResult { stdout: "saved panel.bin\n" }
    expect table_is([0x29, 0, 0xb2, 2, 0xfd, 0xdf, 0x01, 0xff, 0, 20, 0x11, 0, 0xfe, 0x24])
  })
}

test "an editor that ends its lines with CR doesn't empty the table" with scenarios {
  with_tool(() => {
    tool = start_edit()
    close_editor(editor_text().replace("\n", "\r"))
    expect outcome(tool) == CommandResult { stdout: "panel.bin is unchanged\n" }
    expect table_is(example_table)
  })
}

// The ways in which editors save the same lines.
pub fn as_saved(text: Str, ending: Str, has_byte_mark: Bool, has_last_ending: Bool) -> Text {
  start = if has_byte_mark { "\u{feff}" } else { "" }
  end = if has_last_ending { ending } else { "" }
  "{start}{text.lines().join(ending)}{end}"
}

test "however an editor saves its lines, the text, dictionary and comments mean the same" (
  entries: List<init_table.Entry>,
  has_byte_mark: Bool,
  has_last_ending: Bool,
) with scenarios {
  ending = each("\n", "\r\n", "\r")
  names = dictionary.parse(example_dictionary.utf8_lossy())
  listed = disassembler.disassemble([:command(0x11, [])] + entries, names)
  wanted = "# mine\n{listed.replace("\n", "  # note\n")}"
  with_tool(() => {
    write_file(
      "panel.dict",
      as_saved(example_dictionary.utf8_lossy(), ending, has_byte_mark, has_last_ending),
    )
    tool = start_command("edit panel.bin -d panel.dict -c panel.txt")
    close_editor(as_saved("{wanted}OOPS\n", ending, has_byte_mark, has_last_ending))
    expect editor_text().contains("{wanted}OOPS\n!! error: ")

    mended = editor_text().replace("\nOOPS\n", "\n")
    close_editor(as_saved(mended, ending, has_byte_mark, has_last_ending))
    expect outcome(tool) == CommandResult { stdout: "saved panel.bin\n" }
    expect table_is(init_table.encode([:command(0x11, [])] + entries))

    kept = read_file("panel.txt") else panic("the comments were saved")
    write_file("panel.txt", as_saved(kept, ending, has_byte_mark, has_last_ending))
    expect run_command("show panel.bin -d panel.dict -c panel.txt").stdout == wanted
  })
}

test "new creates a table once its text is valid, and never replaces one" with scenarios {
  with_tool(() => {
    tool = start_command("new other.bin")
    close_editor("{editor_text()}0x11\ndelay 0\n")
    expect editor_text().contains("delay 0\n!! error: ") and read_file_bytes("other.bin") is none

    close_editor(editor_text().replace("delay 0", "delay 5"))
    expect outcome(tool) == CommandResult { stdout: "saved other.bin\n" }
    expect run_command("show other.bin").stdout == "0x11\ndelay     5 ms\n"
    expect run_command("new other.bin") == refusal("other.bin already exists")
  })
}

test "a text with no entries gives up" with scenarios {
  with_tool(() => {
    erased = start_command("edit panel.bin -c panel.txt")
    close_editor("{disassembler.header}# start again\n")
    expect draft_text(erased, "the text has no entries") == "{disassembler.header}# start again\n"
    expect table_is(example_table)

    untouched = start_command("new other.bin -c panel.txt")
    close_editor(editor_text())
    expect outcome(untouched) == not_saved("the text has no entries")
    expect read_file_bytes("other.bin") is none and read_file("panel.txt") is none
  })
}

test "a table that's already empty can be left empty" with scenarios {
  with_tool(() => {
    write_file("panel.bin", [0xfe, 0x02])
    tool = start_command("edit panel.bin -c panel.txt")
    close_editor("{editor_text()}# to do\n")
    expect outcome(tool) == CommandResult { stdout: "panel.bin is unchanged\n" }
    expect table_is([0xfe, 0x02]) and read_file("panel.txt") == "# to do\n"
  })
}

// An editor that needs no help from the test. It adds a command, unless an earlier run has.
pub fn appending_editor(_program: Str) -> u8 {
  file = Env.get("APP_FILE") else panic("`user` passes the file in this variable")
  {
    text = io.read_text("{file}")
    if not text.ends_with("0x13\n") { io.save("{file}", "{text}0x13\n", durable: false) }
    0
  } catch _ {
    1
  }
}

pub const typed_line = "0x13  # typed\n"

// ## Resuming a draft

pub fn run_with_dictionary(command: Str) -> CommandResult { run_command("{command} -d panel.dict") }

// Every file on the machine, so that a test can see that none was changed or made.
pub fn all_files() -> Map<Text, List<u8>> {
  var files = Map<Text, List<u8>>()
  scenarios.main_host().edit_disk((edit disk) => files = copy disk.files)
  files
}

// ## Settings

// Makes `dictionary` the dictionary, and creates t.bin from `text`, which is left in first.txt.
pub fn create_table(dictionary: Str, text: Str, options: Str = "") {
  write_file("panel.dict", dictionary)
  write_file("first.txt", text)
  expect run_with_dictionary("new t.bin --from first.txt {options}")
    == CommandResult { stdout: "saved t.bin\n" }
}

// ## Comments and --from

pub fn would_lose(comment: Str, kept: Str = "c.txt", draft: Str = "d.txt") -> Text {
  "{kept} has a comment that isn't in {draft}, and would be lost: `{comment}`"
}

// ## Odd but valid input

pub const plain_text = "0x11\ndelay 6\n0xff fd fe ff\n0x10\n0x10 03\n"
