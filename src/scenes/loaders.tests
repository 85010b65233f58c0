// Tables for a loader that -l describes.
import server/scenarios { CommandResult, read_file_bytes, run_command, start_command, write_file }
import /src/main {
  all_files, close_editor, editor_text, not_saved, outcome, refusal, run_with_dictionary, table_is,
  with_tool,
}

// ## A loader's bytes and limits

const framed_loader = "marker 0x7e\nend 0x7c\nescape 0x7d\nescape_by xor 0x20\n"

test "a table is made, shown and edited with its loader's bytes" with scenarios {
  with_tool(() => {
    write_file("rom.loader", framed_loader)
    write_file("draft.txt", "0x51 7e ff\n")
    expect run_command("new t.bin --from draft.txt -l rom.loader").stdout == "saved t.bin\n"
    expect read_file_bytes("t.bin") == [0x51, 0x02, 0x7d, 0x5e, 0xff, 0x7c, 0x57]
    expect run_command("show t.bin --loader rom.loader").stdout == "0x51      7e ff\n"
    expect run_command("show t.bin") == refusal(
      "t.bin isn't a valid table: at offset 7, the table stops before its end byte and checksum"
    )

    tool = start_command("edit t.bin -l rom.loader")
    close_editor("delay 5\n")
    expect outcome(tool) == CommandResult { stdout: "saved t.bin\n" }
    expect read_file_bytes("t.bin") == [0x7e, 0x00, 0x05, 0x7c, 0x01]
  })
}

test "a bad description is refused, with nothing written and no editor opened" with scenarios {
  command = each("show panel.bin", "edit panel.bin", "new n.bin", "new n.bin --from one.txt")
  (file, message) = each(
    ("none.loader", "none.loader: no such file or folder"),
    ("typo.loader", "typo.loader:2: `makrer` isn't a setting"),
    (
      "clash.loader",
      "clash.loader: by `escape_by`, the escaped form of `end` would end in the `marker` byte",
    ),
  )
  with_tool(() => {
    write_file("one.txt", "0x11\n")
    write_file("typo.loader", "# mine\nmakrer 0x7e\n")
    write_file("clash.loader", "marker 0xde\n")
    before = all_files()
    expect run_command("{command} -l {file} -c panel.txt") == refusal(message)
    expect all_files() == before
  })
}

const small_loader =
  "marker 0x5a\nend 0x5b\nescape 0x5c\ndelay_bytes 1\ndelay_unit 5\nchecksum xor\n"

test "a table is shown in milliseconds, unless it breaks the description" with scenarios {
  with_tool(() => {
    write_file("small.loader", small_loader)
    write_file("strict.loader", "{small_loader}max_delay 445\n")
    write_file("t.bin", "\u{11}\u{0}Z\\:\\;\u{2}\\<BZ\u{18})\u{0}[\\:")
    expect run_command("show t.bin --loader small.loader") == CommandResult {
      stdout: "0x11\ndelay     450 ms\n0x5b      5c 42\ndelay     120 ms\n0x29\n",
    }

    expect run_command("{each("show", "edit")} t.bin -l strict.loader") == refusal(
      "t.bin isn't a valid table: at offset 2, a delay is 450 ms, and the loader's maximum is 445"
    )
  })
}

test "a line that breaks the loader's limits reopens the editor" with scenarios {
  with_tool(() => {
    write_file("small.loader", "{small_loader}max_payload 1\n")
    tool = start_command("new t.bin -l small.loader")
    close_editor("delay 1280\n0x2a 00 01\n")
    expect editor_text() == """
      !! Nothing is saved yet. Fix the 2 errors below.
      delay 1280
      !! error: a delay is a multiple of 5 ms from 5 to 1275, as in `delay 120 ms`
      0x2a 00 01
      !! error: the payload has 2 bytes, and at most 1 fit

      """
    expect read_file_bytes("t.bin") is none

    close_editor(editor_text().replace("1280", "1275").replace("00 01", "01"))
    expect outcome(tool) == CommandResult { stdout: "saved t.bin\n" }
    expect read_file_bytes("t.bin") == [0x5a, 0xff, 0x2a, 0x01, 0x01, 0x5b, 0xd4]
  })
}

// ## Slots

const rom_loader = """
  # The boot ROM's loader.
  marker 0x7e
  end 0x7c
  escape 0x7d
  escape_by xor 0x20

  delay_bytes 2 little
  delay_unit 10   # one tick
  max_delay 5000
  max_payload 4
  checksum crc8
  slot 24 pad 0x7e

  """

const rom_dictionary = """
  command 0x11 SLPOUT
  command 0x29 DISPON
  command 0x3a COLMOD
    field pixel byte 0 bits 2-0  5=16-bit 6=18-bit
  """

const rom_table = "\u{11}\u{0}~}^\u{0}:\u{1}UQ\u{2}}^\u{1}|\u{7f}~~~~~~~~"
const fitting_text = "SLPOUT\ndelay 5000 ms\nCOLMOD 66\n0xb1 7e ff fe 7d\ndelay 10 ms\n0x51 01\n"
const one_over = "with its escapes, end byte and checksum, the table is 1 byte over its slot of 24"

const rom_files: List<(Str, Str)> = [
  ("rom.loader", rom_loader),
  ("panel.bin", rom_table),
  ("panel.dict", rom_dictionary),
]

fn run_for_rom(command: Str) -> CommandResult { run_with_dictionary("{command} -l rom.loader") }

test "a padded table is shown, and keeps its bytes if its text is left alone" with scenarios {
  with_tool(rom_files, () => {
    expect run_for_rom("show panel.bin") == CommandResult {
      stdout: "SLPOUT\ndelay     1260 ms\nCOLMOD    55  [pixel=16-bit]\n0x51      7e 01\n",
    }

    tool = start_command("edit panel.bin -l rom.loader")
    close_editor(editor_text())
    expect outcome(tool) == CommandResult { stdout: "panel.bin is unchanged\n" }
    expect table_is(rom_table)
  })
}

test "a draft is never rounded or cut to fit" with scenarios {
  (text, listed) = each(
    (
      "SLPOUT\ndelay 125 ms\n",
      "2: delay 125 ms\n  error: a delay is a multiple of 10 ms from 10 to 5000, as in `delay 120 ms`",
    ),
    (fitting_text.replace("0x51 01", "0x51 7c"), "6: 0x51 7c\n  error: {one_over}"),
  )
  with_tool(rom_files, () => {
    write_file("draft.txt", text)
    before = all_files()
    expect run_for_rom("edit panel.bin --from draft.txt") == CommandResult {
      exit_code: 1,
      stderr: "draft.txt:{listed}\ninit-table: not saved: draft.txt has 1 error\n",
    }

    expect all_files() == before
  })
}

test "an exact fit is saved, and comments that break the limits just don't match it"
    with scenarios {
  with_tool(rom_files, () => {
    write_file("fits.txt", fitting_text)
    write_file("old.txt", "SLPOUT # wake up\ndelay 6005 ms # for the old loader\n")
    write_file("long.txt", "0xb2{" 00".repeat(30)}\n")
    expect run_for_rom("edit panel.bin --from fits.txt")
      == CommandResult { stdout: "saved panel.bin\n" }
    expect run_for_rom("show panel.bin -c old.txt").stdout == """
      SLPOUT
      delay     5000 ms
      COLMOD    66  [pixel=18-bit]
      0xb1      7e ff fe 7d
      delay     10 ms
      0x51      01

      # These comments were written for an earlier version of the table:
      # SLPOUT  # wake up
      # delay     6005 ms  # for the old loader

      """

    tool =
      start_command("edit panel.bin -d panel.dict -l rom.loader -c {each("old.txt", "long.txt")}")
    close_editor(editor_text())
    expect outcome(tool) == CommandResult { stdout: "panel.bin is unchanged\n" }
  })
}

test "the slot's error reopens the editor, under the last entry" with scenarios {
  with_tool(rom_files, () => {
    tool = start_command("edit panel.bin -d panel.dict -l rom.loader")
    close_editor("{fitting_text.replace("0x51 01", "0x51 7c")}# done\n")
    expect editor_text().ends_with("0x51 7c\n!! error: {one_over}\n# done\n")
    expect table_is(rom_table)

    close_editor(editor_text().replace("0x51 7c", "0x51 01"))
    expect outcome(tool) == CommandResult { stdout: "saved panel.bin\n" }
    expect read_file_bytes("panel.bin")?.size == 24
  })
}

test "a slot that's too small for even an empty table doesn't stop the editor" with scenarios {
  with_tool(() => {
    write_file("tiny.loader", "checksum xor\nslot 2 pad 0\n")  // Its checksum would be escaped.
    tool = start_command("new t.bin -l tiny.loader")
    close_editor(editor_text())
    expect outcome(tool) == not_saved("the text has no entries")
  })
}

test "a table moves to another loader by show and new --from" with scenarios {
  with_tool(rom_files, () => {
    write_file("small.loader", small_loader)
    shown = run_for_rom("show panel.bin").stdout
    write_file("moved.txt", shown)
    expect run_with_dictionary("new moved.bin --from moved.txt -l small.loader").exit_code == 0
    expect run_with_dictionary("show moved.bin -l small.loader").stdout == shown
  })
}
