// The [fields] that are shown beside a payload, and the settings that change one.
import server/scenarios { CommandResult, read_file, run_command, write_file }
import /src/codec/init_table
import /src/main {
  all_files, close_editor, create_table, editor_text, example_table, outcome, plain_text,
  run_with_dictionary, start_edit, table_is, with_tool,
}

// ## Fields that disagree with the hex

test "an edit to a field is refused until the hex agrees" with scenarios {
  with_tool(() => {
    tool = start_edit()
    close_editor(editor_text().replace("pixel=16-bit", "pixel=18-bit").replace("01 3f", "00 ef"))
    expect editor_text().starts_with("!! Nothing is saved yet. Fix the 1 error below.")
    expect editor_text().contains("[pixel=18-bit]\n!! error: this entry decodes to [pixel=16-bit]")

    close_editor(editor_text().replace("COLMOD    55", "COLMOD    66"))
    expect outcome(tool) == CommandResult { stdout: "saved panel.bin\n" }
    shown = run_command("show panel.bin -d panel.dict").stdout
    expect shown.contains("66  [pixel=18-bit]") and shown.contains("00 ef  [start=0 end=239]")
  })
}

test "fields with no hex behind them aren't saved" with scenarios {
  (line, decoded) = each(
    ("COLMOD [pixel=16-bit]", "pixel=?"),
    ("CASET 00 01 3f [start=0 end=319]", "start=1 end=?"),
  )
  with_tool(() => {
    tool = start_edit()
    close_editor("{editor_text()}{line}\n")
    expect tool.wait_for_exit(5s) is none and table_is(example_table)
    expect editor_text().contains("\n{line}\n!! error: this entry decodes to [{decoded}]")

    close_editor(editor_text().replace(line, "COLMOD [pixel=?]"))
    expect outcome(tool) == CommandResult { stdout: "saved panel.bin\n" }
    expect run_with_dictionary("show panel.bin").stdout.ends_with("DISPON\nCOLMOD  [pixel=?]\n")
  })
}

// ## Settings

const clock_dictionary = """
  command 0x2a CASET
    field start bytes 0-1
    field end bytes 2-3
  command 0x36 MADCTL
    field flip_y byte 0 bit 7
    field order byte 0 bit 3  0=RGB 1=BGR
  command 0x3a COLMOD
    field pixel byte 0 bits 2-0  5=16-bit 6=18-bit
  command 0xb3 CLOCK
    field mode byte 0 bits 1-0  0=off 1=on 2=reserved 3=reserved
    field all byte 1
    field div byte 1 bits 5-4  0=1 1=2 2=4 3=8

  """

const settings_text = """
  COLMOD 55 pixel=18-bit
  MADCTL 68 order=RGB flip_y=1
  CASET end=319
  0x2a 00 10 00 20 aa start=0x1ff
  CLOCK div=4
  CLOCK 01 all=255 div=0x1

  """

test "settings are saved, shown and kept with the comments as the resulting hex" with scenarios {
  with_tool(() => {
    create_table(clock_dictionary, settings_text)
    expect run_with_dictionary("show t.bin").stdout == """
      COLMOD    56  [pixel=18-bit]
      MADCTL    e0  [flip_y=1 order=RGB]
      CASET     00 00 01 3f  [start=0 end=319]
      CASET     01 ff 00 20 aa  [start=511 end=32]
      CLOCK     00 20  [mode=off all=32 div=4]
      CLOCK     01 df  [mode=on all=223 div=2]

      """

    write_file(
      "second.txt",
      """
        COLMOD 56 pixel=16-bit  [pixel=18-bit]  # fewer wires
        delay 10 ms
        CASET 00 end=65535  [start=0 end=65535]

        """,
    )
    expect run_with_dictionary("edit t.bin --from second.txt -c notes.txt")
      == CommandResult { stdout: "saved t.bin\n" }
    expect read_file("notes.txt")
      == "0x3a      55  # fewer wires\ndelay     10 ms\n0x2a      00 00 ff ff\n"
    expect run_with_dictionary("show t.bin -c notes.txt").stdout == """
      COLMOD    55  [pixel=16-bit]  # fewer wires
      delay     10 ms
      CASET     00 00 ff ff  [start=0 end=65535]

      """
  })
}

test "a draft with a wrong setting is refused, and the error names the word" with scenarios {
  (line, word) = each(
    ("CASET end=65536", "end=65536"),
    ("CLOCK mode=reserved", "mode=reserved"),
    ("MADCTL 08 pixel=5", "pixel=5"),
    ("CASET start=0 01 3f", "01"),
  )
  with_tool(() => {
    create_table(clock_dictionary, settings_text)
    write_file("wrong.txt", "{line}\n")
    before = all_files()
    ended = run_with_dictionary("edit t.bin --from wrong.txt")
    expect ended.exit_code == 1 and ended.stdout == ""
    expect ended.stderr.starts_with("wrong.txt:1: {line}\n  error: `{word}` ")
    expect all_files() == before
  })
}

test "a draft's setting can't grow a payload past the loader's limit" with scenarios {
  with_tool(() => {
    write_file("t.bin", init_table.encode([:command(0x11, [])]))
    write_file("short.loader", "max_payload 3\n")
    write_file("grow.txt", "CASET end=1\n")
    before = all_files()
    expect run_with_dictionary("edit t.bin --from grow.txt -l short.loader") == CommandResult {
      exit_code: 1,
      stderr: """
        grow.txt:1: CASET end=1
          error: `end=1` needs 4 bytes, and at most 3 fit
        init-table: not saved: grow.txt has 1 error

        """,
    }

    expect all_files() == before
  })
}

test "a wrong setting reopens the editor, and the next edit has the hex" with scenarios {
  with_tool(() => {
    tool = start_edit()
    close_editor(editor_text().replace("MADCTL    08", "MADCTL    68 order=rgb"))
    expect editor_text().contains("order=BGR]\n!! error: `order=rgb` needs a label")
    expect table_is(example_table)

    close_editor(editor_text().replace("68 order=rgb", "68 order=RGB"))
    expect outcome(tool) == CommandResult { stdout: "saved panel.bin\n" }

    again = start_edit()
    expect editor_text().contains("MADCTL    60  [flip_y=0 flip_x=1 swap_xy=1 order=RGB]\n")
    close_editor(editor_text().replace("MADCTL    60", "MADCTL    60 flip_x=1"))
    expect outcome(again) == CommandResult { stdout: "panel.bin is unchanged\n" }
  })
}

test "a draft with settings is read as a comments file" with scenarios {
  with_tool(() => {
    create_table(clock_dictionary, settings_text)
    write_file("notes.txt", settings_text.replace("end=319", "end=319 # wide"))
    expect run_with_dictionary("show t.bin -c notes.txt").stdout
      == run_with_dictionary("show t.bin").stdout.replace("end=319]", "end=319]  # wide")
  })
}

// ## Labels that look like something else

const gain_dictionary = """
  command 0x11 SLPOUT# a comment
  command 0x2a CASET
    field start bytes 0-1
    field end bytes 2-3
  command 0x3a COLMOD
    field pixel byte 0 bits 2-0  5=16-bit 6=18-bit #two of them
  command 0xb3 CLOCK
    field div byte 0 bits 2-0  0=1 1=2 2=4 3=8
  command 0xb4 GAIN
    field level byte 0  0=10 1=0xa

  """

const gain_text = """
  SLPOUT # wake up
  COLMOD 55
  CASET 00 00 01 3f
  CLOCK 02
  CLOCK 04
  CLOCK 05
  GAIN 0a
  CASET 00 10 [start=16 end=?]

  """

test "shown values can be copied into settings, and comments can move" with scenarios {
  with_tool(() => {
    create_table(gain_dictionary, gain_text, "-c notes.txt")
    expect run_with_dictionary("show t.bin -c notes.txt").stdout == """
      SLPOUT  # wake up
      COLMOD    55  [pixel=16-bit]
      CASET     00 00 01 3f  [start=0 end=319]
      CLOCK     02  [div=4]
      CLOCK     04  [div=0x4]
      CLOCK     05  [div=5]
      GAIN      0a  [level=0x0a]
      CASET     00 10  [start=16 end=?]

      """

    write_file(
      "moved.txt",
      """
        #wake up
        SLPOUT
        COLMOD 55 # and one more
        CASET 00 00 01 3f
        CLOCK div=4
        CLOCK div=0x4 [div=0x4]
        CLOCK div=5
        GAIN level=0x0a [level=0x0a]
        CASET start=16

        """,
    )
    expect run_with_dictionary("edit t.bin --from moved.txt -c notes.txt")
      == CommandResult { stdout: "t.bin is unchanged\n" }
  })
}

test "a draft whose fields disagree with its hex is refused, with nothing written" with scenarios {
  (text, start) = each(
    ("{gain_text}COLMOD [pixel=16-bit]\n", "d.txt:9: COLMOD [pixel=16-bit]\n"),
    (gain_text.replace("00 00 01 3f", "00 01 3f [start=0 end=319]"), "d.txt:3: CASET 00 01 3f ["),
    (gain_text.replace("CLOCK 04", "CLOCK 04 [div=4]"), "d.txt:5: CLOCK 04 [div=4]\n"),
  )
  with_tool([("d.txt", text)], () => {
    create_table(gain_dictionary, gain_text, "-c notes.txt")
    before = all_files()
    ended = run_with_dictionary("edit t.bin --from d.txt")
    expect ended.exit_code == 1 and ended.stdout == "" and ended.stderr.starts_with(start)
    expect all_files() == before
  })
}

const odd_dictionary = """
  command 0x10 SRC
    field in byte 0  3=?
  command 0x11 SLPOUT
  command 0x2a CASET
    field start bytes 0-1
    field end bytes 2-3

  """

const odd_text = "\u{feff}# power up\r0X11\rdelay 6ms # settle\r0xFF FD fe Ff\rSRC\rSRC in=?\r"

test "a draft may have odd spellings, and a ? as a setting stores that label's value"
    with scenarios {
  with_tool(() => {
    create_table(odd_dictionary, odd_text, "-c notes.txt")
    expect run_with_dictionary("show t.bin -c notes.txt") == CommandResult {
      stdout: """
        # power up
        SLPOUT
        delay     6 ms  # settle
        0xff      fd fe ff
        SRC  [in=?]
        SRC       03  [in=?]

        """,
    }

    write_file("plain.txt", plain_text)
    expect run_command("edit t.bin --from plain.txt")
      == CommandResult { stdout: "t.bin is unchanged\n" }
  })
}

test "a dictionary with a # right after a label is refused" with scenarios {
  with_tool([("pins.dict", "command 0x10 SRC\n  field in byte 0  0=port#1 1=port#2\n")], () => {
    before = all_files()
    ended = run_command("show panel.bin -d pins.dict")
    expect ended.exit_code == 2 and ended.stdout == ""
    expect ended.stderr.starts_with("init-table: pins.dict:2: `0=port#`: ")
    expect all_files() == before
  })
}
