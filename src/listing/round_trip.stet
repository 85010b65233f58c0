// Whatever the table, the dictionary and the loader, a table's text assembles to that table.
import /src/codec/init_table { Entry, can_store, is_allowed }
import /src/codec/loader { Loader }
import /src/dictionary/dictionary { Dictionary }
import /src/text/line_endings { as_text, with_even_endings }
import ./assembler { assemble }
import ./disassembler { disassemble, is_line_for, is_whole_line }
import ./editor_help { help }
import ./grammar { entry_lines, is_blank_or_comment, is_valid, spells }
import ./setting_rules

// This is the path that the text takes through an editor that leaves it alone.
pub proof fn unchanged_text_gives_the_same_entries(
  text: Str,
  entries: [Entry],
  dictionary: Dictionary,
  loader: Loader,
) {
  require can_store(entries, loader)

  claim if disassemble(entries, dictionary) returns listed and text == help + listed {
    assemble(with_even_endings(text), dictionary, entries, loader) == entries
  }

  if disassemble(entries, dictionary) returns listed and text == help + listed {
    help_lines = help.line_list()
    lines = help_lines + listed.line_list()
    help_is_comments()
    endings_are_even(text, lines)
    lines_assemble(text, help_lines, listed.line_list(), entries, dictionary, loader)
  }
}

proof fn help_is_comments() {
  claim help == as_text(help.line_list())
  claim every line in help.line_list() { is_whole_line(line) and line[0] == '#' }

  prove help.lines() == help.line_list()
}

proof fn endings_are_even(text: Str, lines: [[u8]]) {
  require text == as_text(lines) and every line in lines { is_whole_line(line) }

  claim text.lines() == lines and with_even_endings(text) == text

  disassembler.lines_of_text(lines)
}

proof fn lines_assemble(
  text: Str,
  help_lines: [[u8]],
  listed: [[u8]],
  entries: [Entry],
  dictionary: Dictionary,
  loader: Loader,
) {
  require can_store(entries, loader)
  require text.lines() == help_lines + listed and listed.size == entries.size
  require every line in help_lines { line.first() == '#' }
  require every at, line in listed { is_line_for(line, entries[at], dictionary) }

  claim assemble(text, dictionary, entries, loader) == entries

  prove every line in help_lines { is_blank_or_comment(line) }
  prove every at, line in listed {
    not is_blank_or_comment(line) and is_valid(line, dictionary, entries, loader)
  } by {
    line_is_valid(line, entries[at], dictionary, entries, loader)
  }

  prove entry_lines(help_lines + listed) == listed

  if assembler.assemble_lines(text, dictionary, entries, loader) returns found {
    prove every at, line in listed { found[at] == entries[at] } by {
      line_spells_one_entry(line, found[at], entries[at], dictionary)
    }
  }
}

proof fn line_is_valid(
  line: [u8],
  entry: Entry,
  dictionary: Dictionary,
  original: [Entry],
  loader: Loader,
) {
  require is_line_for(line, entry, dictionary) and is_allowed(entry, loader)

  claim is_valid(line, dictionary, original, loader) and not is_blank_or_comment(line)
}

// No line can be read in two ways.
pub proof fn line_spells_one_entry(line: [u8], one: Entry, other: Entry, dictionary: Dictionary) {
  require spells(line, one, dictionary) and spells(line, other, dictionary)

  claim one == other

  if one is :command(code, payload) and other is :command(other_code, other_payload) {
    prove code == other_code
    words = line.cut('#').0.cut('[').0.word_list()
    setting_rules.spell_one_payload(words[1..], payload, other_payload, code, dictionary)
  }
}
