// A text with errors goes back to the editor, with each error on a `!!` line.
import server/scenarios { CommandResult }
import /src/codec/init_table
import /src/dictionary/dictionary { Dictionary }
import /src/listing/disassembler
import /src/main {
  close_editor, draft_text, editor_text, example_table, outcome, start_edit, table_is, with_tool,
}

// ## Reopening the editor

test "errors reopen the editor, and nothing is saved until they're fixed" with scenarios {
  with_tool(() => {
    tool = start_edit()
    close_editor("SLEEP  # wake\nDISPON\nCOLMOD 5\n")
    expect editor_text() == """
      !! Nothing is saved yet. Fix the 2 errors below.
      SLEEP  # wake
      !! error: `SLEEP` isn't a name in the dictionary, a code from 0x00 to 0xff, or `delay`
      DISPON
      COLMOD 5
      !! error: `5` isn't a byte: write two hex digits, as in 0f

      """
    expect table_is(example_table)

    close_editor(editor_text().replace("SLEEP ", "SLPOUT "))
    expect editor_text() == """
      !! Nothing is saved yet. Fix the 1 error below.
      SLPOUT  # wake
      DISPON
      COLMOD 5
      !! error: `5` isn't a byte: write two hex digits, as in 0f

      """
    expect table_is(example_table)

    close_editor(editor_text().replace("COLMOD 5", "COLMOD 05"))
    expect outcome(tool) == CommandResult { stdout: "saved panel.bin\n" }
    expect table_is([0x11, 0, 0x29, 0, 0x3a, 1, 0x05, 0xfe, 0x88])
  })
}

test "closing the editor without touching the errors gives up" with scenarios {
  with_tool(() => {
    tool = start_edit()
    close_editor("SLEEP\n")
    close_editor(editor_text())
    expect draft_text(tool, "the editor closed with the errors untouched") == "SLEEP\n"
    expect table_is(example_table)
  })
}

// ## Which `!!` lines are dropped

test "an entry that's joined onto an error's line isn't dropped with it" with scenarios {
  with_tool(() => {
    tool = start_edit()
    close_editor(editor_text().replace("SLPOUT", "SLPOUTX"))
    close_editor(editor_text().replace("\nSLPOUTX", "\nSLPOUT").replace("`\ndelay", "` delay"))
    expect tool.wait_for_exit(5s) is none and table_is(example_table)
    expect editor_text().contains("""
      SLPOUT
      !! error: `SLPOUTX` isn't a name in the dictionary, a code from 0x00 to 0xff, or `delay` delay     120 ms
      !! error: this `!!` line was changed, or isn't from this run: move any entry off it, and delete it
      COLMOD
      """)

    close_editor(editor_text().replace("` delay", "`\ndelay"))
    expect outcome(tool) == CommandResult { stdout: "panel.bin is unchanged\n" }
  })
}

// What an engineer might do to a line that starts with `!!`.
type Slip =
  | left
  | spaces_added
  | doubled
  | indented
  | joined(init_table.Entry)
  | cut(u8)
  | mistyped(u8)

fn lines_after(slip: Slip, line: Str) -> List<Text> {
  match slip {
    :left => [line]
    :spaces_added => ["{line}  "]
    :doubled => [line, line]
    :indented => [" {line}"]
    :joined(entry) => ["{line} {disassembler.disassemble([entry], Dictionary.new()).trim()}"]
    :cut(size) => [line.first_bytes(2 + Int(size) % (line.size - 2))]
    :mistyped(n) => {
      at = 2 + Int(n) % (line.size - 2)
      ["{line[..at]}~{line[at + 1..]}"]
    }
  }
}

test "every line is kept with its error, unless the program wrote it so in this run" (
  rounds: [[Slip; 3]; 2],
) with scenarios {
  with_tool(() => {
    tool = start_edit()
    close_editor("SLEEP\nCOLMOD 5\n")
    var written = Set<Text>(), typed: List<Text> = ["SLEEP", "COLMOD 5"]
    first_marks = editor_text().lines().filter(line => line.starts_with("!!")).map(line => "{line}")
    for round, slips in rounds {
      for line in editor_text().lines() {
        if not typed.has(line) { written.add(line) }
      }

      // The first round's lines are pasted back in a later one too, as an editor's undo might.
      var saved = typed + ["OOPS{round}"]
      for at, slip in slips { saved.append(lines_after(slip, first_marks[at])) }
      close_editor(saved.join("\n"))

      typed = saved.filter(line => not written.has(line.trim_end()))
      for line in typed { expect editor_text().contains("\n{line}\n!! error: ") }
    }

    close_editor(editor_text())
    expect draft_text(tool, "the editor closed with the errors untouched") == "{typed.join("\n")}\n"
    expect table_is(example_table)
  })
}

test "a mark from another run is an error, even if this run goes on to write the same"
    with scenarios {
  stale = "!! Nothing is saved yet. Fix the 1 error below.\n"
  with_tool(() => {
    left = start_edit()
    close_editor("{stale}DISPON\n")
    expect editor_text().starts_with("{stale}{stale}!! error: ")
    close_editor(editor_text())
    expect draft_text(left, "the editor closed with the errors untouched") == "{stale}DISPON\n"
    expect table_is(example_table)

    deleted = start_edit()
    close_editor("{stale}DISPON\n")
    close_editor(editor_text().trim_prefix(stale))
    expect outcome(deleted) == CommandResult { stdout: "saved panel.bin\n" }
  })
}
