// What the tests in scenes/ share. Each of them runs the real main on a simulated machine.
import tasks
import server/scenarios {
  CommandResult, becomes_true, read_file, read_file_bytes, run_command, start_command, write_file,
}

pub const example_table: [u8] = embed "../example/panel.bin"
pub const example_dictionary: [u8] = embed "../example/panel.dict"

pub const typed_line = "0x13  # typed\n"

pub const plain_text = "0x11\ndelay 6\n0xff fd fe ff\n0x10\n0x10 03\n"

// ## Running the command

// Runs the scene on a machine that has the example's files, and then these, which may replace them.
pub fn with_tool(
  files: [(Str, Str)] = [],
  editor: concurrent fn(Str) -> u8 = fake_editor,
  scene: fn(),
) {
  example: [(Str, [u8])] = [
    ("panel.bin", example_table),
    ("panel.dict", example_dictionary),
    ("drafts/keep", ""),
  ]
  settings: [Str] = ["EDITOR=fake", "TMPDIR=drafts"]
  scenarios.run(
    main,
    autostart: false,
    settings: settings,
    files: example,
    other_programs: editor,
    () => {
      for (name, contents) in files { write_file(name, contents) }
      scene()
    },
  )
}

// This is the one scene that `with_tool` can't set up, since that names an editor.
test "edit needs an editor" with scenarios {
  scenarios.run(main, autostart: false, files: [("panel.bin", example_table)], () => {
    expect run_command("edit panel.bin") == not_saved("no editor is set in VISUAL or EDITOR")
  })
}

pub fn start_edit() -> scenarios.HostProcess { start_command("edit panel.bin -d panel.dict") }

pub fn run_with_dictionary(command: Str) -> CommandResult { run_command("{command} -d panel.dict") }

// Makes `dictionary` the dictionary, and creates t.bin from `text`, which is left in first.txt.
pub fn create_table(dictionary: Str, text: Str, options: Str = "") {
  write_file("panel.dict", dictionary)
  write_file("first.txt", text)
  expect run_with_dictionary("new t.bin --from first.txt {options}")
    == CommandResult { stdout: "saved t.bin\n" }
}

// ## Playing the editor

// The editor notes the name of its file, and waits for the test to edit it and choose an exit code.
pub fn fake_editor(_program: Str) -> u8 {
  {
    file = Env.get("APP_FILE") else panic("`user` passes the file in this variable")
    io.save("editor.file", "{file}")
    while not io.exists("editor.exit") { _ = tasks.sleep(1s) }
    exit_code = io.read("editor.exit")[0]
    io.remove("editor.exit")
    exit_code
  } catch e {
    panic("the fake editor failed: {e}")
  }
}

// Waits for the editor to open, and returns the name of its file.
pub fn editor_file() -> Text {
  expect becomes_true(10s, () => read_file("editor.file") is not none)
  read_file("editor.file") else panic("it's there")
}

pub fn editor_text() -> Text { read_file(editor_file()) else panic("the editor has a file") }

pub fn close_editor(text: Str, exit_code: u8 = 0) {
  write_file(editor_file(), text)
  scenarios.remove_file("editor.file")
  write_file("editor.exit", [exit_code])
}

// An editor that needs no help from the test. It adds a command, unless an earlier run has.
pub fn appending_editor(_program: Str) -> u8 {
  file = Env.get("APP_FILE") else panic("`user` passes the file in this variable")
  {
    text = io.read_text("{file}")
    if not text.ends_with("0x13\n") { io.save("{file}", "{text}0x13\n", durable: false) }
    0
  } catch _ {
    1
  }
}

// The ways in which editors save the same lines.
pub fn as_saved(text: Str, ending: Str, has_byte_mark: Bool, has_last_ending: Bool) -> Text {
  start = if has_byte_mark { "\u{feff}" } else { "" }
  end = if has_last_ending { ending } else { "" }
  "{start}{text.lines().join(ending)}{end}"
}

// ## What the command said

pub fn outcome(process: scenarios.HostProcess) -> CommandResult {
  exit_code = process.wait_for_exit(10s) else panic("the command is still running")
  CommandResult { exit_code, stdout: process.stdout(), stderr: process.stderr() }
}

pub fn not_saved(reason: Str) -> CommandResult {
  CommandResult { exit_code: 1, stderr: "init-table: not saved: {reason}\n" }
}

pub fn refusal(message: Str) -> CommandResult {
  CommandResult { exit_code: 2, stderr: "init-table: {message}\n" }
}

pub fn would_lose(comment: Str, kept: Str = "c.txt", draft: Str = "d.txt") -> Text {
  "{kept} has a comment that isn't in {draft}, and would be lost: `{comment}`"
}

// Checks that the command gave up for this reason, and returns the name of its draft.
pub fn draft_name(process: scenarios.HostProcess, reason: Str) -> Text {
  ended = outcome(process)
  expect ended.exit_code == 1 and ended.stdout == ""
  (message, draft) = cut_at_draft(ended)
  expect message == "init-table: not saved: {reason}"
  draft else panic("the text was kept")
}

pub fn draft_text(process: scenarios.HostProcess, reason: Str) -> Text? {
  read_file(draft_name(process, reason))
}

// Returns why the command gave up, and where it says that the text is.
pub fn cut_at_draft(ended: CommandResult) -> (Str, Str?) {
  ended.stderr.trim().cut_text(". Your text is in ")
}

// ## What it left on the disk

pub fn table_is(bytes: [u8]) -> Bool {
  read_file_bytes("panel.bin") is some(saved) and saved == bytes
}

// Every file on the machine, so that a test can see that none was changed or made.
pub fn all_files() -> Map<Text, List<u8>> {
  var files = Map<Text, List<u8>>()
  scenarios.main_host().edit_disk((edit disk) => files = copy disk.files)
  files
}
