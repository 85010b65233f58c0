// With --from, the text comes from a draft, and no editor opens.
import server/scenarios { CommandResult, read_file, read_file_bytes, start_command, write_file }
import /src/codec/init_table
import /src/dictionary/dictionary { Dictionary }
import /src/listing/disassembler
import /src/listing/editor_help { help }
import /src/main {
  all_files, as_saved, editor_file, example_table, not_saved, outcome, refusal, run_with_dictionary,
  table_is, with_tool, would_lose,
}

const first_text = "SLPOUT\ndelay 120 ms\nCOLMOD 55\n"
const later_text = "SLPOUT\ndelay 120 ms\n\n# porch\n0xb2 0c ff\nCOLMOD 66 # more color\n"

// ## Saving a draft

test "a draft is saved or found unchanged, and its comments are kept" with scenarios {
  with_tool(() => {
    write_file("first.txt", first_text)
    write_file("draft.txt", later_text)
    expect run_with_dictionary("new t.bin --from first.txt")
      == CommandResult { stdout: "saved t.bin\n" }
    expect run_with_dictionary("show t.bin -c draft.txt").stdout == """
      SLPOUT
      delay     120 ms
      COLMOD    55  [pixel=16-bit]

      # These comments were written for an earlier version of the table:
      # SLPOUT
      # delay     120 ms
      # porch
      # 0xb2      0c ff
      # COLMOD    66  [pixel=18-bit]  # more color

      """

    expect run_with_dictionary("edit t.bin --from draft.txt -c notes.txt")
      == CommandResult { stdout: "saved t.bin\n" }
    expect run_with_dictionary("show t.bin -c notes.txt").stdout == """
      SLPOUT
      delay     120 ms

      # porch
      0xb2      0c ff
      COLMOD    66  [pixel=18-bit]  # more color

      """
    expect run_with_dictionary("edit t.bin --from draft.txt")
      == CommandResult { stdout: "t.bin is unchanged\n" }
    expect read_file("draft.txt") == later_text and read_file("editor.file") is none
  })
}

test "a draft saves what the same text would in the editor" (
  entries: List<init_table.Entry>,
  comment: List<u8>,
  has_byte_mark: Bool,
) with scenarios {
  ending = each("\n", "\r\n", "\r")
  listed = disassembler.disassemble(entries, Dictionary.new())
  text = "{help}{listed}COLMOD 66  [pixel=16-bit]  # "
  saved = concat([
    as_saved(text, ending, has_byte_mark, false),
    comment.filter(byte => byte is not '\n' | '\r'),
  ])
  with_tool(() => {
    write_file("other.bin", example_table)
    write_file("draft.txt", saved)
    expect run_with_dictionary("edit other.bin --from draft.txt -c other.txt").exit_code == 0

    tool = start_command("edit panel.bin -d panel.dict -c panel.txt")
    write_file(editor_file(), saved)
    write_file("editor.exit", [0])
    expect outcome(tool).exit_code == 0
    expect table_is(init_table.encode(entries + [:command(0x3a, [0x66])]))
    expect read_file_bytes("other.bin") == read_file_bytes("panel.bin")
    expect read_file("other.txt") == read_file("panel.txt")
  })
}

// ## Refusing one

test "a draft's wrong lines are shown with their numbers, and nothing is written" with scenarios {
  command = each("edit panel.bin", "new other.bin")
  with_tool(() => {
    write_file(
      "draft.txt",
      """
        SLPOUT
        !! error: `SLPOUTX` isn't a name in the dictionary, a code from 0x00 to 0xff, or `delay` delay 120 ms

        SLEEP 5  # wake
        !! Nothing is saved yet. Fix the 1 error below.
        COLMOD 55
        """,
    )
    before = all_files()
    expect run_with_dictionary("{command} --from draft.txt -c panel.txt") == CommandResult {
      exit_code: 1,
      stderr: """
        draft.txt:2: !! error: `SLPOUTX` isn't a name in the dictionary, a code from 0x00 to 0xff, or `delay` delay 120 ms
          error: this `!!` line was changed, or isn't from this run: move any entry off it, and delete it
        draft.txt:4: SLEEP 5  # wake
          error: `SLEEP` isn't a name in the dictionary, a code from 0x00 to 0xff, or `delay`
          error: `5` isn't a byte: write two hex digits, as in 0f
        draft.txt:5: !! Nothing is saved yet. Fix the 1 error below.
          error: this `!!` line was changed, or isn't from this run: move any entry off it, and delete it
        init-table: not saved: draft.txt has 4 errors

        """,
    }

    expect all_files() == before
  })
}

test "a draft with no entries gives up, and no draft is made of it" with scenarios {
  command = each("edit panel.bin", "new other.bin")
  text = each("# every entry is gone\n\n", "")
  with_tool(() => {
    write_file("empty.txt", text)
    before = all_files()
    expect run_with_dictionary("{command} --from empty.txt -c panel.txt")
      == not_saved("the text has no entries")
    expect all_files() == before
  })
}

test "--from is refused if it can't be read, or if something would be lost" with scenarios {
  mismatch = "draft.txt doesn't match the table, and would be overwritten"
  (command, message) = each(
    ("edit panel.bin --from none.txt", "none.txt: no such file or folder"),
    ("edit panel.bin --from panel.bin", "panel.bin can't be both the draft and the table"),
    (
      "edit panel.bin --from first.txt -c ./first.txt",
      "first.txt can't be both the draft and the comments file",
    ),
    (
      "edit panel.bin --from first.txt -c draft.txt",
      "{mismatch}. {would_lose("porch", "draft.txt", "first.txt")}",
    ),
    (
      "new other.bin --from first.txt -c draft.txt",
      "{mismatch}. {would_lose("porch", "draft.txt", "first.txt")}",
    ),
    ("edit panel.bin --from copy.txt -c draft.txt", mismatch),
    ("new other.bin --from copy.txt -c draft.txt", mismatch),
    ("new panel.bin --from first.txt", "panel.bin already exists"),
  )
  with_tool(() => {
    write_file("first.txt", first_text)
    write_file("draft.txt", later_text)
    write_file("copy.txt", later_text)
    before = all_files()
    expect run_with_dictionary(command) == refusal(message)
    expect all_files() == before
  })
}

test "show doesn't take --from" with scenarios {
  with_tool(() => {
    write_file("first.txt", first_text)
    refused = run_with_dictionary("show panel.bin --from first.txt")
    expect refused.exit_code == 2 and refused.stdout == ""
    expect refused.stderr.contains("--from is only for edit and new")
  })
}
