// These tests run the real main on a simulated machine.
import tasks
import server/scenarios {
  CommandResult, becomes_true, read_file, read_file_bytes, run_command, start_command, write_file,
}
import ./codec/init_table
import ./listing/disassembler

pub const example_table: [u8] = embed "../example/panel.bin"
pub const example_dictionary: [u8] = embed "../example/panel.dict"

// The editor notes the name of its file, and waits for the test to edit it and choose an exit code.
pub fn fake_editor(_program: Str) -> u8 {
  {
    file = Env.get("APP_FILE") else panic("`user` passes the file in this variable")
    io.save("editor.file", "{file}")
    while not io.exists("editor.exit") { _ = tasks.sleep(1s) }
    exit_code = io.read("editor.exit")[0]
    io.remove("editor.exit")
    exit_code
  } catch e {
    panic("the fake editor failed: {e}")
  }
}

// Runs the scene on a machine that has the example's files, and then these, which may replace them.
pub fn with_tool(
  files: [(Str, Str)] = [],
  editor: concurrent fn(Str) -> u8 = fake_editor,
  scene: fn(),
) {
  example: [(Str, [u8])] = [
    ("panel.bin", example_table),
    ("panel.dict", example_dictionary),
    ("drafts/keep", ""),
  ]
  settings: [Str] = ["EDITOR=fake", "TMPDIR=drafts"]
  scenarios.run(
    main,
    autostart: false,
    settings: settings,
    files: example,
    other_programs: editor,
    () => {
      for (name, contents) in files { write_file(name, contents) }
      scene()
    },
  )
}

// Waits for the editor to open, and returns the name of its file.
pub fn editor_file() -> Text {
  expect becomes_true(10s, () => read_file("editor.file") is not none)
  read_file("editor.file") else panic("it's there")
}

pub fn editor_text() -> Text { read_file(editor_file()) else panic("the editor has a file") }

pub fn close_editor(text: Str, exit_code: u8 = 0) {
  write_file(editor_file(), text)
  scenarios.remove_file("editor.file")
  write_file("editor.exit", [exit_code])
}

pub fn outcome(process: scenarios.HostProcess) -> CommandResult {
  exit_code = process.wait_for_exit(10s) else panic("the command is still running")
  CommandResult { exit_code, stdout: process.stdout(), stderr: process.stderr() }
}

pub fn start_edit() -> scenarios.HostProcess { start_command("edit panel.bin -d panel.dict") }

pub fn table_is(bytes: [u8]) -> Bool {
  read_file_bytes("panel.bin") is some(saved) and saved == bytes
}

pub fn not_saved(reason: Str) -> CommandResult {
  CommandResult { exit_code: 1, stderr: "init-table: not saved: {reason}\n" }
}

pub fn refusal(message: Str) -> CommandResult {
  CommandResult { exit_code: 2, stderr: "init-table: {message}\n" }
}

// Checks that the command gave up for this reason, and returns the name of its draft.
pub fn draft_name(process: scenarios.HostProcess, reason: Str) -> Text {
  ended = outcome(process)
  expect ended.exit_code == 1 and ended.stdout == ""
  (message, draft) = cut_at_draft(ended)
  expect message == "init-table: not saved: {reason}"
  draft else panic("the text was kept")
}

pub fn draft_text(process: scenarios.HostProcess, reason: Str) -> Text? {
  read_file(draft_name(process, reason))
}

// Returns why the command gave up, and where it says that the text is.
pub fn cut_at_draft(ended: CommandResult) -> (Str, Str?) {
  ended.stderr.trim().cut_text(". Your text is in ")
}

test "show prints a line for each entry, with names and fields" with scenarios {
  expected = """
    SWRESET
    delay     150 ms
    SLPOUT
    delay     120 ms
    COLMOD    55  [pixel=16-bit]
    MADCTL    08  [flip_y=0 flip_x=0 swap_xy=0 order=BGR]
    CASET     00 00 01 3f  [start=0 end=319]
    0xb1      01 2c 2d
    WRDISBV   ff  [brightness=255]
    DISPON

    """
  with_tool(() => {
    expect run_command("show panel.bin -d panel.dict") == CommandResult { stdout: expected }
    expect run_command("show panel.bin").stdout.starts_with("0x01\ndelay     150 ms\n0x11\n")
  })
}

test "a missing or damaged file is refused" with scenarios {
  with_tool(() => {
    write_file("bad.bin", [0xfe, 0x03])
    write_file("bad.dict", "command 0x11 A\ncommand 0x11 B\n")
    expect run_command("show none.bin") == refusal("none.bin: no such file or folder")
    expect run_command("show panel.bin -d none") == refusal("none: no such file or folder")
    expect run_command("show panel.bin -d bad.dict")
      == refusal("bad.dict:2: 0x11 is already named A")
    expect run_command("show bad.bin") == refusal(
      "bad.bin isn't a valid table: at offset 1, the checksum is 03, but the bytes call for 02"
    )
  })
}

test "edit needs an editor" with scenarios {
  scenarios.run(main, autostart: false, files: [("panel.bin", example_table)], () => {
    expect run_command("edit panel.bin") == not_saved("no editor is set in VISUAL or EDITOR")
  })
}

test "a table whose text isn't changed keeps its bytes" (entries: List<init_table.Entry>)
    with scenarios {
  with_tool(() => {
    write_file("panel.bin", init_table.encode(entries))
    tool = start_edit()
    close_editor(editor_text())
    expect outcome(tool) == CommandResult { stdout: "panel.bin is unchanged\n" }
    expect table_is(init_table.encode(entries))
  })
}

test "entries can be added, removed and reordered" with scenarios {
  with_tool(() => {
    tool = start_edit()
    expect editor_text() == disassembler.header + run_command("show panel.bin -d panel.dict").stdout
    close_editor("DISPON\n# SWRESET\n0xb2 ff 01\ndelay 20 ms\nSLPOUT\n")
    expect outcome(tool) == CommandResult { stdout: "saved panel.bin\n" }
    expect table_is([0x29, 0, 0xb2, 2, 0xfd, 0xdf, 0x01, 0xff, 0, 20, 0x11, 0, 0xfe, 0x24])
  })
}

test "an editor that ends its lines with CR doesn't empty the table" with scenarios {
  with_tool(() => {
    tool = start_edit()
    close_editor(editor_text().replace("\n", "\r"))
    expect outcome(tool) == CommandResult { stdout: "panel.bin is unchanged\n" }
    expect table_is(example_table)
  })
}

// The ways in which editors save the same lines.
fn as_saved(text: Str, ending: Str, has_byte_mark: Bool, has_last_ending: Bool) -> Text {
  start = if has_byte_mark { "\u{feff}" } else { "" }
  end = if has_last_ending { ending } else { "" }
  "{start}{text.lines().join(ending)}{end}"
}

test "however an editor saves its lines, the text, dictionary and comments mean the same" (
  entries: List<init_table.Entry>,
  has_byte_mark: Bool,
  has_last_ending: Bool,
) with scenarios {
  ending = each("\n", "\r\n", "\r")
  names = dictionary.parse(example_dictionary.utf8_lossy())
  listed = disassembler.disassemble([:command(0x11, [])] + entries, names)
  wanted = "# mine\n{listed.replace("\n", "  # note\n")}"
  with_tool(() => {
    write_file(
      "panel.dict",
      as_saved(example_dictionary.utf8_lossy(), ending, has_byte_mark, has_last_ending),
    )
    tool = start_command("edit panel.bin -d panel.dict -c panel.txt")
    close_editor(as_saved("{wanted}OOPS\n", ending, has_byte_mark, has_last_ending))
    expect editor_text().contains("{wanted}OOPS\n!! error: ")

    mended = editor_text().replace("\nOOPS\n", "\n")
    close_editor(as_saved(mended, ending, has_byte_mark, has_last_ending))
    expect outcome(tool) == CommandResult { stdout: "saved panel.bin\n" }
    expect table_is(init_table.encode([:command(0x11, [])] + entries))

    kept = read_file("panel.txt") else panic("the comments were saved")
    write_file("panel.txt", as_saved(kept, ending, has_byte_mark, has_last_ending))
    expect run_command("show panel.bin -d panel.dict -c panel.txt").stdout == wanted
  })
}

test "new creates a table once its text is valid, and never replaces one" with scenarios {
  with_tool(() => {
    tool = start_command("new other.bin")
    close_editor("{editor_text()}0x11\ndelay 0\n")
    expect editor_text().contains("delay 0\n!! error: ") and read_file_bytes("other.bin") is none

    close_editor(editor_text().replace("delay 0", "delay 5"))
    expect outcome(tool) == CommandResult { stdout: "saved other.bin\n" }
    expect run_command("show other.bin").stdout == "0x11\ndelay     5 ms\n"
    expect run_command("new other.bin") == refusal("other.bin already exists")
  })
}

test "a text with no entries gives up" with scenarios {
  with_tool(() => {
    erased = start_command("edit panel.bin -c panel.txt")
    close_editor("{disassembler.header}# start again\n")
    expect draft_text(erased, "the text has no entries") == "{disassembler.header}# start again\n"
    expect table_is(example_table)

    untouched = start_command("new other.bin -c panel.txt")
    close_editor(editor_text())
    expect outcome(untouched) == not_saved("the text has no entries")
    expect read_file_bytes("other.bin") is none and read_file("panel.txt") is none
  })
}

test "a table that's already empty can be left empty" with scenarios {
  with_tool(() => {
    write_file("panel.bin", [0xfe, 0x02])
    tool = start_command("edit panel.bin -c panel.txt")
    close_editor("{editor_text()}# to do\n")
    expect outcome(tool) == CommandResult { stdout: "panel.bin is unchanged\n" }
    expect table_is([0xfe, 0x02]) and read_file("panel.txt") == "# to do\n"
  })
}

// An editor that needs no help from the test. It adds a command, unless an earlier run has.
pub fn appending_editor(_program: Str) -> u8 {
  file = Env.get("APP_FILE") else panic("`user` passes the file in this variable")
  {
    text = io.read_text("{file}")
    if not text.ends_with("0x13\n") { io.save("{file}", "{text}0x13\n", durable: false) }
    0
  } catch _ {
    1
  }
}

pub const typed_line = "0x13  # typed\n"

// ## Resuming a draft

const first_text = "SLPOUT\ndelay 120 ms\nCOLMOD 55\n"
const later_text = "SLPOUT\ndelay 120 ms\n\n# porch\n0xb2 0c ff\nCOLMOD 66 # more color\n"

pub fn run_with_dictionary(command: Str) -> CommandResult { run_command("{command} -d panel.dict") }

// Every file on the machine, so that a test can see that none was changed or made.
pub fn all_files() -> Map<Text, List<u8>> {
  var files = Map<Text, List<u8>>()
  scenarios.main_host().edit_disk((edit disk) => files = copy disk.files)
  files
}

test "a draft is saved or found unchanged, and its comments are kept" with scenarios {
  with_tool(() => {
    write_file("first.txt", first_text)
    write_file("draft.txt", later_text)
    expect run_with_dictionary("new t.bin --from first.txt")
      == CommandResult { stdout: "saved t.bin\n" }
    expect run_with_dictionary("show t.bin -c draft.txt").stdout == """
      SLPOUT
      delay     120 ms
      COLMOD    55  [pixel=16-bit]

      # These comments were written for an earlier version of the table:
      # SLPOUT
      # delay     120 ms
      # porch
      # 0xb2      0c ff
      # COLMOD    66  [pixel=18-bit]  # more color

      """

    expect run_with_dictionary("edit t.bin --from draft.txt -c notes.txt")
      == CommandResult { stdout: "saved t.bin\n" }
    expect run_with_dictionary("show t.bin -c notes.txt").stdout == """
      SLPOUT
      delay     120 ms

      # porch
      0xb2      0c ff
      COLMOD    66  [pixel=18-bit]  # more color

      """
    expect run_with_dictionary("edit t.bin --from draft.txt")
      == CommandResult { stdout: "t.bin is unchanged\n" }
    expect read_file("draft.txt") == later_text and read_file("editor.file") is none
  })
}

test "a draft saves what the same text would in the editor" (
  entries: List<init_table.Entry>,
  comment: List<u8>,
  has_byte_mark: Bool,
) with scenarios {
  ending = each("\n", "\r\n", "\r")
  listed = disassembler.disassemble(entries, Dictionary.new())
  text = "{disassembler.header}{listed}COLMOD 66  [pixel=16-bit]  # "
  saved = concat([
    as_saved(text, ending, has_byte_mark, false),
    comment.filter(byte => byte is not '\n' | '\r'),
  ])
  with_tool(() => {
    write_file("other.bin", example_table)
    write_file("draft.txt", saved)
    expect run_with_dictionary("edit other.bin --from draft.txt -c other.txt").exit_code == 0

    tool = start_command("edit panel.bin -d panel.dict -c panel.txt")
    write_file(editor_file(), saved)
    write_file("editor.exit", [0])
    expect outcome(tool).exit_code == 0
    expect table_is(init_table.encode(entries + [:command(0x3a, [0x66])]))
    expect read_file_bytes("other.bin") == read_file_bytes("panel.bin")
    expect read_file("other.txt") == read_file("panel.txt")
  })
}

test "a draft's wrong lines are shown with their numbers, and nothing is written" with scenarios {
  command = each("edit panel.bin", "new other.bin")
  with_tool(() => {
    write_file(
      "draft.txt",
      """
        SLPOUT
        !! error: `SLPOUTX` isn't a name in the dictionary, a code from 0x00 to 0xff, or `delay` delay 120 ms

        SLEEP 5  # wake
        !! Nothing is saved yet. Fix the 1 error below.
        COLMOD 55
        """,
    )
    before = all_files()
    expect run_with_dictionary("{command} --from draft.txt -c panel.txt") == CommandResult {
      exit_code: 1,
      stderr: """
        draft.txt:2: !! error: `SLPOUTX` isn't a name in the dictionary, a code from 0x00 to 0xff, or `delay` delay 120 ms
          error: this `!!` line was changed, or isn't from this run: move any entry off it, and delete it
        draft.txt:4: SLEEP 5  # wake
          error: `SLEEP` isn't a name in the dictionary, a code from 0x00 to 0xff, or `delay`
          error: `5` isn't a byte: write two hex digits, as in 0f
        draft.txt:5: !! Nothing is saved yet. Fix the 1 error below.
          error: this `!!` line was changed, or isn't from this run: move any entry off it, and delete it
        init-table: not saved: draft.txt has 4 errors

        """,
    }

    expect all_files() == before
  })
}

test "a draft with no entries gives up, and no draft is made of it" with scenarios {
  command = each("edit panel.bin", "new other.bin")
  text = each("# every entry is gone\n\n", "")
  with_tool(() => {
    write_file("empty.txt", text)
    before = all_files()
    expect run_with_dictionary("{command} --from empty.txt -c panel.txt")
      == not_saved("the text has no entries")
    expect all_files() == before
  })
}

test "--from is refused if it can't be read, or if something would be lost" with scenarios {
  mismatch = "draft.txt doesn't match the table, and would be overwritten"
  (command, message) = each(
    ("edit panel.bin --from none.txt", "none.txt: no such file or folder"),
    ("edit panel.bin --from panel.bin", "panel.bin can't be both the draft and the table"),
    (
      "edit panel.bin --from first.txt -c ./first.txt",
      "first.txt can't be both the draft and the comments file",
    ),
    (
      "edit panel.bin --from first.txt -c draft.txt",
      "{mismatch}. {would_lose("porch", "draft.txt", "first.txt")}",
    ),
    (
      "new other.bin --from first.txt -c draft.txt",
      "{mismatch}. {would_lose("porch", "draft.txt", "first.txt")}",
    ),
    ("edit panel.bin --from copy.txt -c draft.txt", mismatch),
    ("new other.bin --from copy.txt -c draft.txt", mismatch),
    ("new panel.bin --from first.txt", "panel.bin already exists"),
  )
  with_tool(() => {
    write_file("first.txt", first_text)
    write_file("draft.txt", later_text)
    write_file("copy.txt", later_text)
    before = all_files()
    expect run_with_dictionary(command) == refusal(message)
    expect all_files() == before
  })
}

test "show doesn't take --from" with scenarios {
  with_tool(() => {
    write_file("first.txt", first_text)
    refused = run_with_dictionary("show panel.bin --from first.txt")
    expect refused.exit_code == 2 and refused.stdout == ""
    expect refused.stderr.contains("--from is only for edit and new")
  })
}

// ## Other loaders

const framed_loader = "marker 0x7e\nend 0x7c\nescape 0x7d\nescape_by xor 0x20\n"

test "a table is made, shown and edited with its loader's bytes" with scenarios {
  with_tool(() => {
    write_file("rom.loader", framed_loader)
    write_file("draft.txt", "0x51 7e ff\n")
    expect run_command("new t.bin --from draft.txt -l rom.loader").stdout == "saved t.bin\n"
    expect read_file_bytes("t.bin") == [0x51, 0x02, 0x7d, 0x5e, 0xff, 0x7c, 0x57]
    expect run_command("show t.bin --loader rom.loader").stdout == "0x51      7e ff\n"
    expect run_command("show t.bin") == refusal(
      "t.bin isn't a valid table: at offset 7, the table stops before its end byte and checksum"
    )

    tool = start_command("edit t.bin -l rom.loader")
    close_editor("delay 5\n")
    expect outcome(tool) == CommandResult { stdout: "saved t.bin\n" }
    expect read_file_bytes("t.bin") == [0x7e, 0x00, 0x05, 0x7c, 0x01]
  })
}

test "a bad description is refused, with nothing written and no editor opened" with scenarios {
  command = each("show panel.bin", "edit panel.bin", "new n.bin", "new n.bin --from one.txt")
  (file, message) = each(
    ("none.loader", "none.loader: no such file or folder"),
    ("typo.loader", "typo.loader:2: `makrer` isn't a setting"),
    (
      "clash.loader",
      "clash.loader: by `escape_by`, the escaped form of `end` would end in the `marker` byte",
    ),
  )
  with_tool(() => {
    write_file("one.txt", "0x11\n")
    write_file("typo.loader", "# mine\nmakrer 0x7e\n")
    write_file("clash.loader", "marker 0xde\n")
    before = all_files()
    expect run_command("{command} -l {file} -c panel.txt") == refusal(message)
    expect all_files() == before
  })
}

const small_loader =
  "marker 0x5a\nend 0x5b\nescape 0x5c\ndelay_bytes 1\ndelay_unit 5\nchecksum xor\n"

test "a table is shown in milliseconds, unless it breaks the description" with scenarios {
  with_tool(() => {
    write_file("small.loader", small_loader)
    write_file("strict.loader", "{small_loader}max_delay 445\n")
    write_file("t.bin", "\u{11}\u{0}Z\\:\\;\u{2}\\<BZ\u{18})\u{0}[\\:")
    expect run_command("show t.bin --loader small.loader") == CommandResult {
      stdout: "0x11\ndelay     450 ms\n0x5b      5c 42\ndelay     120 ms\n0x29\n",
    }

    expect run_command("{each("show", "edit")} t.bin -l strict.loader") == refusal(
      "t.bin isn't a valid table: at offset 2, a delay is 450 ms, and the loader's maximum is 445"
    )
  })
}

test "a line that breaks the loader's limits reopens the editor" with scenarios {
  with_tool(() => {
    write_file("small.loader", "{small_loader}max_payload 1\n")
    tool = start_command("new t.bin -l small.loader")
    close_editor("delay 1280\n0x2a 00 01\n")
    expect editor_text() == """
      !! Nothing is saved yet. Fix the 2 errors below.
      delay 1280
      !! error: a delay is a multiple of 5 ms from 5 to 1275, as in `delay 120 ms`
      0x2a 00 01
      !! error: the payload has 2 bytes, and at most 1 fit

      """
    expect read_file_bytes("t.bin") is none

    close_editor(editor_text().replace("1280", "1275").replace("00 01", "01"))
    expect outcome(tool) == CommandResult { stdout: "saved t.bin\n" }
    expect read_file_bytes("t.bin") == [0x5a, 0xff, 0x2a, 0x01, 0x01, 0x5b, 0xd4]
  })
}

// ## Slots

const rom_loader = """
  # The boot ROM's loader.
  marker 0x7e
  end 0x7c
  escape 0x7d
  escape_by xor 0x20

  delay_bytes 2 little
  delay_unit 10   # one tick
  max_delay 5000
  max_payload 4
  checksum crc8
  slot 24 pad 0x7e

  """

const rom_dictionary = """
  command 0x11 SLPOUT
  command 0x29 DISPON
  command 0x3a COLMOD
    field pixel byte 0 bits 2-0  5=16-bit 6=18-bit
  """

const rom_table = "\u{11}\u{0}~}^\u{0}:\u{1}UQ\u{2}}^\u{1}|\u{7f}~~~~~~~~"
const fitting_text = "SLPOUT\ndelay 5000 ms\nCOLMOD 66\n0xb1 7e ff fe 7d\ndelay 10 ms\n0x51 01\n"
const one_over = "with its escapes, end byte and checksum, the table is 1 byte over its slot of 24"

const rom_files: List<(Str, Str)> = [
  ("rom.loader", rom_loader),
  ("panel.bin", rom_table),
  ("panel.dict", rom_dictionary),
]

fn run_for_rom(command: Str) -> CommandResult { run_with_dictionary("{command} -l rom.loader") }

test "a padded table is shown, and keeps its bytes if its text is left alone" with scenarios {
  with_tool(rom_files, () => {
    expect run_for_rom("show panel.bin") == CommandResult {
      stdout: "SLPOUT\ndelay     1260 ms\nCOLMOD    55  [pixel=16-bit]\n0x51      7e 01\n",
    }

    tool = start_command("edit panel.bin -l rom.loader")
    close_editor(editor_text())
    expect outcome(tool) == CommandResult { stdout: "panel.bin is unchanged\n" }
    expect table_is(rom_table)
  })
}

test "a draft is never rounded or cut to fit" with scenarios {
  (text, listed) = each(
    (
      "SLPOUT\ndelay 125 ms\n",
      "2: delay 125 ms\n  error: a delay is a multiple of 10 ms from 10 to 5000, as in `delay 120 ms`",
    ),
    (fitting_text.replace("0x51 01", "0x51 7c"), "6: 0x51 7c\n  error: {one_over}"),
  )
  with_tool(rom_files, () => {
    write_file("draft.txt", text)
    before = all_files()
    expect run_for_rom("edit panel.bin --from draft.txt") == CommandResult {
      exit_code: 1,
      stderr: "draft.txt:{listed}\ninit-table: not saved: draft.txt has 1 error\n",
    }

    expect all_files() == before
  })
}

test "an exact fit is saved, and comments that break the limits just don't match it"
    with scenarios {
  with_tool(rom_files, () => {
    write_file("fits.txt", fitting_text)
    write_file("old.txt", "SLPOUT # wake up\ndelay 6005 ms # for the old loader\n")
    write_file("long.txt", "0xb2{" 00".repeat(30)}\n")
    expect run_for_rom("edit panel.bin --from fits.txt")
      == CommandResult { stdout: "saved panel.bin\n" }
    expect run_for_rom("show panel.bin -c old.txt").stdout == """
      SLPOUT
      delay     5000 ms
      COLMOD    66  [pixel=18-bit]
      0xb1      7e ff fe 7d
      delay     10 ms
      0x51      01

      # These comments were written for an earlier version of the table:
      # SLPOUT  # wake up
      # delay     6005 ms  # for the old loader

      """

    tool =
      start_command("edit panel.bin -d panel.dict -l rom.loader -c {each("old.txt", "long.txt")}")
    close_editor(editor_text())
    expect outcome(tool) == CommandResult { stdout: "panel.bin is unchanged\n" }
  })
}

test "the slot's error reopens the editor, under the last entry" with scenarios {
  with_tool(rom_files, () => {
    tool = start_command("edit panel.bin -d panel.dict -l rom.loader")
    close_editor("{fitting_text.replace("0x51 01", "0x51 7c")}# done\n")
    expect editor_text().ends_with("0x51 7c\n!! error: {one_over}\n# done\n")
    expect table_is(rom_table)

    close_editor(editor_text().replace("0x51 7c", "0x51 01"))
    expect outcome(tool) == CommandResult { stdout: "saved panel.bin\n" }
    expect read_file_bytes("panel.bin")?.size == 24
  })
}

test "a slot that's too small for even an empty table doesn't stop the editor" with scenarios {
  with_tool(() => {
    write_file("tiny.loader", "checksum xor\nslot 2 pad 0\n")  // Its checksum would be escaped.
    tool = start_command("new t.bin -l tiny.loader")
    close_editor(editor_text())
    expect outcome(tool) == not_saved("the text has no entries")
  })
}

test "a table moves to another loader by show and new --from" with scenarios {
  with_tool(rom_files, () => {
    write_file("small.loader", small_loader)
    shown = run_for_rom("show panel.bin").stdout
    write_file("moved.txt", shown)
    expect run_with_dictionary("new moved.bin --from moved.txt -l small.loader").exit_code == 0
    expect run_with_dictionary("show moved.bin -l small.loader").stdout == shown
  })
}

// ## Settings

// Makes `dictionary` the dictionary, and creates t.bin from `text`, which is left in first.txt.
pub fn create_table(dictionary: Str, text: Str, options: Str = "") {
  write_file("panel.dict", dictionary)
  write_file("first.txt", text)
  expect run_with_dictionary("new t.bin --from first.txt {options}")
    == CommandResult { stdout: "saved t.bin\n" }
}

// ## Comments and --from

pub fn would_lose(comment: Str, kept: Str = "c.txt", draft: Str = "d.txt") -> Text {
  "{kept} has a comment that isn't in {draft}, and would be lost: `{comment}`"
}

// ## Odd but valid input

pub const plain_text = "0x11\ndelay 6\n0xff fd fe ff\n0x10\n0x10 03\n"
