import /src/text/line_endings { with_even_endings }

fn panel() -> Dictionary {
  dictionary.parse("command 0x51 LIGHT\nfield level byte 0") catch e { panic("{e.message}") }
}

fn restore(kept: Str, entries: [Entry], dictionary: Dictionary) -> Text {
  read(kept, dictionary).restore(entries, dictionary)
}

const edited = "# Dim it\nLIGHT 0A [level=1] # not too far\n\n  # LIGHT 00\ndelay 5ms\n"

test "comments and blank lines come back in place, with the fields decoded afresh" {
  entries: List<Entry> = [:command(0x51, [0x0a]), :delay(5)]
  kept = to_keep(help + edited, entries)
  expect kept == "# Dim it\n0x51      0a  # not too far\n\n  # LIGHT 00\ndelay     5 ms\n"
  expect restore(kept, entries, panel())
    == "# Dim it\nLIGHT     0a  [level=10]  # not too far\n\n  # LIGHT 00\ndelay     5 ms\n"
}

test "the comments and entries of an earlier table go at the end" {
  kept = to_keep(edited, [:command(0x51, [0x0a]), :delay(5)])
  expect restore(kept, [:delay(6)], panel()) == """
    delay     6 ms

    # These comments were written for an earlier version of the table:
    # Dim it
    # LIGHT     0a  [level=10]  # not too far
      # LIGHT 00
    # delay     5 ms

    """
}

expect restore(" \n\n", [:delay(6)], panel()) == "delay     6 ms\n"

test "kept comments are never lost, and never change the table" (
  earlier: List<Entry>,
  later: List<Entry>,
  has_changed: Bool,
) {
  var text = ""
  for at, entry in earlier {
    text.add("{disassembler.entry_line(entry, panel())} # note {at}.\n")
  }

  entries = if has_changed { later } else { earlier }
  restored = restore(to_keep(text, earlier), entries, panel())
  expect assembler.assemble(restored, panel()) == entries
  for at in 0..earlier.size { expect restored.count("# note {at}.") == 1 }
}

table Start | text: Str {
  nothing   | ""
  indent    | " \t\u{c}"
  named     | "LIGHT 0A [level=10] "
  reserved  | "\t0XFF ff fe"
  wait      | "delay 5ms"
}

// Inside a comment, these mustn't be taken for what they look like.
table Remark | text: Str {
  entry      | "0x11 22"
  mark       | "!!"
  hash       | "#"
  brackets   | "]["
  old_break  | "\r"
  byte_mark  | "\u{feff}"
  new_break  | "\u{2028}"
}

test "no comment, however odd, changes the table that the editor opens on" (
  lines: List<(Start, List<Remark>?)>,
  later: List<Entry>?,
) {
  var text = "", notes = List<Text>()
  for at, (start, remarks) in lines {
    text.add(start.text)
    if remarks is some(written) {
      notes.push("#{written.map(remark => remark.text).join("")} note {at}.")
      text.add(notes[notes.size - 1])
    }

    text.push('\n')
  }

  earlier = assembler.assemble(text, panel())
  entries = later else earlier
  opening = help + restore(to_keep(text, earlier), entries, panel())
  unedited = with_even_endings(opening)
  expect assembler.assemble(unedited, panel(), entries) == entries
  for note in notes { expect unedited.count(note) == 1 }
}

test "the help shows a setting, and isn't kept even from a draft that's older than that line" {
  older_help = """
    # One entry to a line: a command's name or code and its payload in hex, or `delay 120 ms`.
    # The [fields] are decoded from the hex, so edit the hex. Lengths, escapes and the
    # checksum are worked out for you. To give up and leave the table alone, delete every line.
    # A table has no room for your comments, so they're only kept if you run with --comments FILE.

    """
  expect help.contains("MADCTL 68 order=RGB")
  expect to_keep("{each(older_help, help)}delay 5\n", [:delay(5)]) == "delay     5 ms\n"
}
