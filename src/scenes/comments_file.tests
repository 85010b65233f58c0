// The file that -c names, which keeps a table's comments from one edit to the next.
import server/scenarios { CommandResult, read_file, run_command, start_command, write_file }
import /src/codec/init_table
import /src/dictionary/dictionary { Dictionary }
import /src/listing/disassembler
import /src/listing/editor_help { help }
import /src/main {
  all_files, close_editor, create_table, draft_text, editor_file, editor_text, example_dictionary,
  example_table, outcome, plain_text, refusal, run_with_dictionary, table_is, with_tool, would_lose,
}

// ## Keeping comments

test "comments are kept from one edit to the next, and leave the bytes alone" with scenarios {
  with_tool(() => {
    first = start_command("edit panel.bin -d panel.dict -c panel.txt")
    commented = editor_text().replace("SLPOUT\n", "# INVON\nSLPOUT  # wake up\n")
    close_editor(commented)
    expect outcome(first) == CommandResult { stdout: "panel.bin is unchanged\n" }
    expect table_is(example_table)

    second = start_command("edit panel.bin -d panel.dict -c panel.txt")
    expect editor_text() == commented
    close_editor(commented.replace("# INVON", "INVON"))
    expect outcome(second) == CommandResult { stdout: "saved panel.bin\n" }
    expect run_command("show panel.bin -c panel.txt").stdout.contains("0x21\n0x11  # wake up\n")
  })
}

test "comments that can't be saved are kept in a draft" with scenarios {
  with_tool(() => {
    tool = start_command("edit panel.bin -c panel.txt")
    _ = editor_file()
    write_file("panel.txt", "# a colleague's\n")
    close_editor("0x29  # mine\n")
    reason =
      "the comments, though the table is up to date (panel.txt: it has changed since it was read)"
    expect draft_text(tool, reason) == "0x29  # mine\n"
    expect table_is([0x29, 0, 0xfe, 0xd9]) and read_file("panel.txt") == "# a colleague's\n"
  })
}

test "a file that isn't one of comments isn't overwritten with them" with scenarios {
  with_tool(() => {
    expect run_command("edit panel.bin -c panel.bin")
      == refusal("panel.bin isn't a file of comments")
    refused = run_command("edit panel.bin -c panel.dict")
    expect refused.exit_code == 2
    expect refused.stderr.starts_with(
      "init-table: panel.dict isn't a file of comments: on line 3, "
    )
  })
}

test "a comments file with a line that no loader could store is refused" with scenarios {
  with_tool(() => {
    write_file("zero.txt", "0x11 # wake\ndelay 0\n")
    expect run_command("show panel.bin -c zero.txt") == refusal(
      "zero.txt isn't a file of comments: on line 2, "
        + "a delay is a whole number of milliseconds from 1 to 65535, as in `delay 120 ms`"
    )
  })
}

// ## A file that doesn't match the table

test "a draft that's given to -c isn't overwritten by an edit that changes nothing" with scenarios {
  draft = "SLPOUT\ndelay 120 ms\n\n# porch\n0xb2 0c ff\nCOLMOD 66 # more color\n"
  with_tool(() => {
    write_file("draft.txt", draft)
    tool = start_command("edit panel.bin -d panel.dict -c draft.txt")
    opening = editor_text()
    close_editor(opening)
    expect outcome(tool) == CommandResult { stdout: "panel.bin is unchanged\n" }
    expect read_file("draft.txt") == draft
    expect opening.ends_with("""
      DISPON

      # These comments were written for an earlier version of the table:
      # SLPOUT
      # delay     120 ms
      # porch
      # 0xb2      0c ff
      # COLMOD    66  [pixel=18-bit]  # more color

      """)
  })
}

type KeptLine = blank | help | comment | entry(init_table.Entry, has_comment: Bool)

// Returns the line as a file has it, and as the block at the end of the text should.
fn kept_and_quoted(line: KeptLine, at: Int) -> (Text, Text) {
  match line {
    :blank => (" \t\n", "")
    :help => (help, help)
    :comment => ("  # note {at}\n", "  # note {at}\n")
    :entry(entry, has_comment) => {
      dictionary = dictionary.parse(example_dictionary.utf8_lossy()) catch e {
        panic("{e.message}")
      }

      ending = if has_comment { "  # note {at}\n" } else { "\n" }
      (
        disassembler.disassemble([entry], Dictionary.new()).replace("\n", ending),
        "# {disassembler.disassemble([entry], dictionary).replace("\n", ending)}",
      )
    }
  }
}

test "a comments file that doesn't match the table loses nothing" (lines: List<KeptLine>)
    with scenarios {
  added = each("", "# mine\n", "NORON\n")
  var kept = "", block = ""
  for at, line in lines + [:comment] {
    (written, quoted) = kept_and_quoted(line, at)
    kept.add(written)
    block.add(quoted)
  }

  with_tool(() => {
    write_file("other.txt", kept)
    listed = run_command("show panel.bin -d panel.dict").stdout
    shown = run_command("show panel.bin -d panel.dict -c other.txt").stdout
    expect shown
      == "{listed}\n# These comments were written for an earlier version of the table:\n{block}"

    tool = start_command("edit panel.bin -d panel.dict -c other.txt")
    expect editor_text() == help + shown
    close_editor((editor_text() + added).replace("\n", each("\n", "\r\n")))
    expect outcome(tool).exit_code == 0
    if added.is_empty() {
      expect read_file("other.txt") == kept
    } else {
      // The editor's help is never kept, since every edit starts with it.
      expect run_command("show panel.bin -d panel.dict -c other.txt").stdout
        == shown.replace(help, "") + added
    }
  })
}

// ## With --from, no comment is lost

test "--from doesn't erase the comments that its draft lacks" with scenarios {
  (command, kept) = each(("edit t.bin", "0x11  # why\n"), ("new n.bin", "# why\n"))
  with_tool(() => {
    write_file("t.bin", init_table.encode([:command(0x11, [])]))
    write_file("c.txt", kept)
    write_file("d.txt", run_with_dictionary("show t.bin").stdout)
    before = all_files()
    expect run_with_dictionary("{command} --from d.txt -c c.txt") == refusal(would_lose("why"))
    expect all_files() == before
  })
}

test "a draft's own comments don't make up for one that it lacks" with scenarios {
  (command, message) = each(
    ("edit t.bin --from plain.txt -c notes.txt", would_lose("wake up", "notes.txt", "plain.txt")),
    (
      "new n.bin --from first.txt -c head.txt",
      would_lose("datasheet rev C", "head.txt", "first.txt"),
    ),
  )
  with_tool(() => {
    create_table(example_dictionary.utf8_lossy(), "SLPOUT # wake up\nCOLMOD 55\n", "-c notes.txt")
    write_file("plain.txt", "SLPOUT # sleep out\nCOLMOD 56\n")
    write_file("head.txt", "# datasheet rev C\n")
    before = all_files()
    expect run_with_dictionary(command) == refusal(message)
    expect all_files() == before
  })
}

test "a comment that would be lost is reported before a draft's other faults" with scenarios {
  with_tool(() => {
    write_file("c.txt", "{help}# why\n")
    write_file("d.txt", each("", "OOPS\n", "why\n"))
    expect run_command("new n.bin --from d.txt -c c.txt") == refusal(would_lose("why"))
  })
}

test "an indented line of the help is shown as a comment, but --from needn't keep it"
    with scenarios {
  whole =
    "# One entry to a line: a command's name or code and its payload in hex, or `delay 120 ms`.\n"
  indented =
    "  # The [fields] are decoded from the hex, so edit the hex. Lengths, escapes and the\n"
  listed = "0x11\ndelay     6 ms\n0xff      fd fe ff\n0x10\n0x10      03\n"
  with_tool(() => {
    write_file("plain.txt", plain_text)
    write_file("helped.txt", "{whole}{indented}{plain_text}")
    expect run_command("new t.bin --from plain.txt").exit_code == 0
    expect run_command("show t.bin -c helped.txt") == CommandResult { stdout: indented + listed }
    expect run_command("edit t.bin --from plain.txt -c helped.txt")
      == CommandResult { stdout: "t.bin is unchanged\n" }
    expect read_file("helped.txt") == listed
  })
}

table Note | text: Str {
  empty    | ""
  word     | "why"
  longer   | "why not"
  capital  | "Why"
  nested   | "0x11 # why"
  help     | "The [fields] are decoded from the hex, so edit the hex. Lengths, escapes and the"
}

data NoteLine { note: Note, is_beside_entry: Bool, is_spaced: Bool }

fn text_with(lines: [NoteLine]) -> Text {
  var text = ""
  for line in lines {
    if line.is_beside_entry { text.add("0x11") }
    text.add(if line.is_spaced { "\t#  {line.note.text} \t\n" } else { "# {line.note.text}\n" })
  }

  text
}

test "--from keeps every comment, or quotes the first that it would lose and writes nothing" (
  kept: List<NoteLine>,
  drafted: List<NoteLine>,
) with scenarios {
  ending = each("\n", "\r\n", "\r")
  entries: List<init_table.Entry> =
    List.filled(kept.count(line => line.is_beside_entry), :command(0x11, []))
  notes = kept.map(line => line.note).filter(note => note is not :empty | :help)
  with_tool(() => {
    if not entries.is_empty() { write_file("t.bin", init_table.encode(entries)) }
    write_file("c.txt", text_with(kept).replace("\n", ending))
    write_file("d.txt", "{text_with(drafted)}0x11\n")
    before = all_files()
    ended =
      run_command("{if entries.is_empty() { "new" } else { "edit" }} t.bin --from d.txt -c c.txt")
    if notes.first_where(note => not drafted.any(line => line.note == note)) is some(lost) {
      expect ended == refusal(would_lose(lost.text)) and all_files() == before
    } else {
      expect ended.exit_code == 0
      saved = read_file("c.txt") else ""
      for note in notes {
        expect saved.lines().any(line => line.cut('#').1?.trim() == note.text)
      }
    }
  })
}
