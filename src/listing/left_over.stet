// Checks the [fields] on a line against its hex. They set nothing, so an edit to them alone would
// be lost without a word, and they have to agree. The exception is fields that are left over: the
// engineer edited the hex, and left them as they were shown.
import /src/codec/init_table { Entry }
import /src/dictionary/dictionary { Dictionary }
import /src/dictionary/field { Field }
import ./grammar

// The entries that the text had before it was edited, and the fields shown for each command's code.
pub type Original {
  entries: Set<Entry>,
  fields: Set<(u8, Text)>,
  pub readonly listed: ProofOnly<List<Entry>>,
}
  claim every entry: Entry { @entries.has(entry) == @listed.has(entry) }

pub fn Original.new(entries: [Entry], dictionary: Dictionary) -> Original {
  claim result.listed == entries and result.was_shown_by(dictionary)

  var fields = Set<(u8, Text)>()
  for at, entry in entries {
    invariant every code: u8, written: Text {
      fields.has((code, written))
        == grammar.were_shown_for(code, written, entries[..at], dictionary)
    }

    if entry is :command(code, _) { fields.add((code, decoded_fields(entry, dictionary))) }
  }

  Original { entries: Set.of(entries), fields, listed: proof_only(entries) }
}

pub spec fn Original.was_shown_by(self, dictionary: Dictionary) -> Bool {
  every code: u8, written: Text {
    @fields.has((code, written)) == grammar.were_shown_for(code, written, @listed, dictionary)
  }
}

pub fn Original.check_fields(
  self,
  entry: Entry,
  written: Str,
  dictionary: Dictionary,
  edit errors: List<Text>,
) {
  proved require @was_shown_by(dictionary)
  claim errors.size
    == old errors.size + Int(not grammar.are_fields_of(written, entry, dictionary, @listed))

  decoded = decoded_fields(entry, dictionary)
  if written != decoded and not @are_left_over(written, entry, dictionary) {
    errors.push(
      "this entry decodes to [{decoded}]: edit the hex, or delete the fields if it's right"
    )
  }
}

fn Original.are_left_over(self, written: Str, entry: Entry, dictionary: Dictionary) -> Bool {
  :command(code, payload) = entry else return false

  // Lines can move, so any entry with this code may be the one that showed them.
  if not @fields.has((code, written)) { return false }

  // If the table already had this entry, its hex may not have been edited at all. Then it's the
  // fields that were, to what another entry showed, and saving would ignore that edit.
  if @entries.has(entry) { return false }

  // Otherwise `COLMOD [pixel=16-bit]` would seem to set a field, and save an empty payload.
  has_hex_for(written, code, payload, dictionary)
}

// True if the payload reaches every field that's given a value in `written`, as in "start=0 end=?".
fn has_hex_for(written: Str, code: u8, payload: [u8], dictionary: Dictionary) -> Bool {
  claim result == dictionary.are_values_in_hex(code, payload, written)

  given = written.words().list()
  dictionary.fields_of(code).all(known => {
    known.value_in(payload) is not none or not given.any(word => gives_value_to(word, known))
  })
}

// True if the word is this field's NAME=VALUE, with a value other than ?.
fn gives_value_to(word: Str, known: Field) -> Bool {
  word.cut('=') is (name, some(value)) and name == known.name and value != "?"
}

fn decoded_fields(entry: Entry, dictionary: Dictionary) -> Text {
  claim result == grammar.fields_shown(entry, dictionary)

  match entry {
    :command(code, payload) => dictionary.decoded_fields(code, payload)
    :delay(_) => ""
  }
}
