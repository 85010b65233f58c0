// What holds of the [fields] in any text that assembles, whatever counts as left over.
import /src/codec/init_table { Entry }
import /src/codec/loader { Loader }
import /src/dictionary/dictionary { Dictionary }
import ./assembler { assemble }
import ./grammar { entry_lines, has_valid_fields, is_valid, spells }
import ./round_trip

// No line gives a value to a field that its payload doesn't reach.
pub proof fn every_value_has_hex(
  text: Str,
  dictionary: Dictionary,
  original: [Entry],
  loader: Loader,
) {
  claim if assemble(text, dictionary, original, loader) returns entries {
    every at, line in entry_lines(text.lines()) {
      has_hex_for_values(line, entries[at], dictionary)
    }
  }

  if assemble(text, dictionary, original, loader) returns entries {
    prove every at, line in entry_lines(text.lines()) {
      has_hex_for_values(line, entries[at], dictionary)
    } by {
      valid_line_has_hex(line, entries[at], dictionary, original, loader)
    }
  }
}

spec fn has_hex_for_values(line: [u8], entry: Entry, dictionary: Dictionary) -> Bool {
  :command(code, payload) = entry else return true
  bracketed = line.cut('#').0.cut('[').1 else return true
  every word in bracketed.cut(']').0.word_list() {
    not dictionary.is_value_without_hex(code, payload, word)
  }
}

// ## Lemmas

proof fn valid_line_has_hex(
  line: [u8],
  entry: Entry,
  dictionary: Dictionary,
  original: [Entry],
  loader: Loader,
) {
  require is_valid(line, dictionary, original, loader) and spells(line, entry, dictionary)

  claim has_hex_for_values(line, entry, dictionary)

  prove every other: Entry {
    if spells(line, other, dictionary) { other == entry }
  } by {
    round_trip.line_spells_one_entry(line, other, entry, dictionary)
  }

  prove has_valid_fields(line, entry, dictionary, original) by {
    unfold is_valid(line, dictionary, original, loader)
  }

  if line.cut('#').0.cut('[').1 is some(bracketed) {
    written = bracketed.cut(']').0.word_list()
    prove written.join(" ").word_list() == written
  }
}
