// The main job: showing a table, editing it and making a new one.
import server/scenarios {
  CommandResult, read_file, read_file_bytes, run_command, start_command, write_file,
}
import /src/codec/init_table
import /src/dictionary/dictionary { Dictionary }
import /src/listing/disassembler
import /src/listing/editor_help { help }
import /src/main {
  as_saved, close_editor, draft_text, editor_text, example_dictionary, example_table, not_saved,
  outcome, refusal, start_edit, table_is, with_tool,
}

// ## Showing

test "show prints a line for each entry, with names and fields" with scenarios {
  expected = """
    SWRESET
    delay     150 ms
    SLPOUT
    delay     120 ms
    COLMOD    55  [pixel=16-bit]
    MADCTL    08  [flip_y=0 flip_x=0 swap_xy=0 order=BGR]
    CASET     00 00 01 3f  [start=0 end=319]
    0xb1      01 2c 2d
    WRDISBV   ff  [brightness=255]
    DISPON

    """
  with_tool(() => {
    expect run_command("show panel.bin -d panel.dict") == CommandResult { stdout: expected }
    expect run_command("show panel.bin").stdout.starts_with("0x01\ndelay     150 ms\n0x11\n")
  })
}

test "a missing or damaged file is refused" with scenarios {
  with_tool(() => {
    write_file("bad.bin", [0xfe, 0x03])
    write_file("bad.dict", "command 0x11 A\ncommand 0x11 B\n")
    expect run_command("show none.bin") == refusal("none.bin: no such file or folder")
    expect run_command("show panel.bin -d none") == refusal("none: no such file or folder")
    expect run_command("show panel.bin -d bad.dict")
      == refusal("bad.dict:2: 0x11 is already named A")
    expect run_command("show bad.bin") == refusal(
      "bad.bin isn't a valid table: at offset 1, the checksum is 03, but the bytes call for 02"
    )
  })
}

// ## Editing

test "a table whose text isn't changed keeps its bytes" (entries: List<init_table.Entry>)
    with scenarios {
  with_tool(() => {
    write_file("panel.bin", init_table.encode(entries))
    tool = start_edit()
    close_editor(editor_text())
    expect outcome(tool) == CommandResult { stdout: "panel.bin is unchanged\n" }
    expect table_is(init_table.encode(entries))
  })
}

test "entries can be added, removed and reordered" with scenarios {
  with_tool(() => {
    tool = start_edit()
    expect editor_text() == help + run_command("show panel.bin -d panel.dict").stdout
    close_editor("DISPON\n# SWRESET\n0xb2 ff 01\ndelay 20 ms\nSLPOUT\n")
    expect outcome(tool) == CommandResult { stdout: "saved panel.bin\n" }
    expect table_is([0x29, 0, 0xb2, 2, 0xfd, 0xdf, 0x01, 0xff, 0, 20, 0x11, 0, 0xfe, 0x24])
  })
}

test "new creates a table once its text is valid, and never replaces one" with scenarios {
  with_tool(() => {
    tool = start_command("new other.bin")
    close_editor("{editor_text()}0x11\ndelay 0\n")
    expect editor_text().contains("delay 0\n!! error: ") and read_file_bytes("other.bin") is none

    close_editor(editor_text().replace("delay 0", "delay 5"))
    expect outcome(tool) == CommandResult { stdout: "saved other.bin\n" }
    expect run_command("show other.bin").stdout == "0x11\ndelay     5 ms\n"
    expect run_command("new other.bin") == refusal("other.bin already exists")
  })
}

// ## A text with no entries

test "a text with no entries gives up" with scenarios {
  with_tool(() => {
    erased = start_command("edit panel.bin -c panel.txt")
    close_editor("{help}# start again\n")
    expect draft_text(erased, "the text has no entries") == "{help}# start again\n"
    expect table_is(example_table)

    untouched = start_command("new other.bin -c panel.txt")
    close_editor(editor_text())
    expect outcome(untouched) == not_saved("the text has no entries")
    expect read_file_bytes("other.bin") is none and read_file("panel.txt") is none
  })
}

test "a table that's already empty can be left empty" with scenarios {
  with_tool(() => {
    write_file("panel.bin", [0xfe, 0x02])
    tool = start_command("edit panel.bin -c panel.txt")
    close_editor("{editor_text()}# to do\n")
    expect outcome(tool) == CommandResult { stdout: "panel.bin is unchanged\n" }
    expect table_is([0xfe, 0x02]) and read_file("panel.txt") == "# to do\n"
  })
}

// ## Line endings

test "an editor that ends its lines with CR doesn't empty the table" with scenarios {
  with_tool(() => {
    tool = start_edit()
    close_editor(editor_text().replace("\n", "\r"))
    expect outcome(tool) == CommandResult { stdout: "panel.bin is unchanged\n" }
    expect table_is(example_table)
  })
}

test "however an editor saves its lines, the text, dictionary and comments mean the same" (
  entries: List<init_table.Entry>,
  has_byte_mark: Bool,
  has_last_ending: Bool,
) with scenarios {
  ending = each("\n", "\r\n", "\r")
  dictionary = dictionary.parse(example_dictionary.utf8_lossy())
  listed = disassembler.disassemble([:command(0x11, [])] + entries, dictionary)
  wanted = "# mine\n{listed.replace("\n", "  # note\n")}"
  with_tool(() => {
    write_file(
      "panel.dict",
      as_saved(example_dictionary.utf8_lossy(), ending, has_byte_mark, has_last_ending),
    )
    tool = start_command("edit panel.bin -d panel.dict -c panel.txt")
    close_editor(as_saved("{wanted}OOPS\n", ending, has_byte_mark, has_last_ending))
    expect editor_text().contains("{wanted}OOPS\n!! error: ")

    mended = editor_text().replace("\nOOPS\n", "\n")
    close_editor(as_saved(mended, ending, has_byte_mark, has_last_ending))
    expect outcome(tool) == CommandResult { stdout: "saved panel.bin\n" }
    expect table_is(init_table.encode([:command(0x11, [])] + entries))

    kept = read_file("panel.txt") else panic("the comments were saved")
    write_file("panel.txt", as_saved(kept, ending, has_byte_mark, has_last_ending))
    expect run_command("show panel.bin -d panel.dict -c panel.txt").stdout == wanted
  })
}
