fn panel() -> Dictionary {
  dictionary.parse("command 0x51 LIGHT\nfield level byte 0") catch e { panic("{e.message}") }
}

const edited = "# Dim it\nLIGHT 0A [level=1] # not too far\n\n  # LIGHT 00\ndelay 5ms\n"

test "comments and blank lines come back in place, with the fields decoded afresh" {
  entries: List<Entry> = [:command(0x51, [0x0a]), :delay(5)]
  kept = to_keep(disassembler.header + edited, entries)
  expect kept == "# Dim it\n0x51      0a  # not too far\n\n  # LIGHT 00\ndelay     5 ms\n"
  expect restore(kept, entries, panel())
    == "# Dim it\nLIGHT     0a  [level=10]  # not too far\n\n  # LIGHT 00\ndelay     5 ms\n"
}

test "the comments of an earlier table go at the end" {
  kept = to_keep(edited, [:command(0x51, [0x0a]), :delay(5)])
  expect restore(kept, [:delay(6)], panel()) == """
    delay     6 ms

    # These comments were written for an earlier version of the table:
    # Dim it
    # LIGHT     0a  [level=10]  # not too far
      # LIGHT 00

    """
}

test "kept comments are never lost, and never change the table" (
  earlier: List<Entry>,
  later: List<Entry>,
  has_changed: Bool,
) {
  var text = ""
  for at, entry in earlier {
    text.add("{disassembler.entry_line(entry, panel())} # note {at}.\n")
  }

  entries = if has_changed { later } else { earlier }
  restored = restore(to_keep(text, earlier), entries, panel())
  expect assembler.assemble(restored, panel()) == entries
  for at in 0..earlier.size { expect restored.count("# note {at}.") == 1 }
}
