// What holds of the [fields] in any text that assembles, whatever counts as left over.
import /src/codec/description { Loader }
import /src/codec/init_table { Entry }
import /src/dictionary/dictionary { Dictionary }
import ./assembler { assemble }
import ./grammar { entry_lines }

// No line gives a value to a field that its payload doesn't reach.
pub proof fn every_value_has_hex(text: Str, names: Dictionary, original: [Entry], loader: Loader) {
  claim if assemble(text, names, original, loader) returns entries {
    every at, line in entry_lines(text.lines()) { has_hex_for_values(line, entries[at], names) }
  }
}

spec fn has_hex_for_values(line: [u8], entry: Entry, names: Dictionary) -> Bool {
  :command(code, payload) = entry else return true
  bracketed = line.cut('#').0.cut('[').1 else return true
  every word in bracketed.cut(']').0.word_list() {
    not names.is_value_without_hex(code, payload, word)
  }
}
