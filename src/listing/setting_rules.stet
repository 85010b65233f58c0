// What follows from the grammar's account of settings. The assembler is proved to agree with that,
// so these hold of every line that's saved.
import /src/codec/init_table { Payload }
import /src/dictionary/dictionary { Dictionary }
import /src/dictionary/field { Field, Setting, is_bit_set }
import ./grammar { are_applied, is_set_after, spells_bytes, spells_parts, spells_payload }

// A line without settings means just its hex.
pub proof fn no_setting_means_hex(
  words: [[u8]],
  payload: Payload,
  code: u8,
  dictionary: Dictionary,
) {
  require every word in words { not word.has('=') }

  claim spells_payload(words, payload, code, dictionary) == spells_bytes(words, payload)

  if spells_bytes(words, payload) { hex_spells_payload(words, payload, code, dictionary) }
  prove every hex: Payload, settings: List<Setting> {
    if spells_parts(words, hex, settings, code, dictionary)
        and are_applied(settings, hex, payload) {
      hex == payload and settings.size == 0
    }
  } by {
    hex_ends_at_first_setting(words, hex, settings, code, dictionary)
    have_one_result(settings, hex, hex, payload)
  }
}

// A bit that's in no setting's field is as the hex has it, or 0 if the payload grew to have it.
pub proof fn other_bits_are_kept(settings: [Setting], hex: [u8], payload: [u8], at: Int, bit: Int) {
  require are_applied(settings, hex, payload) and 0 <= at < payload.size and 0 <= bit < 8
  require every setting in settings { not setting.covers(at, bit) }

  claim has_bit(payload[at], bit) == (at < hex.size and has_bit(hex[at], bit))

  later_ones_keep_bit(settings, 0, hex, at, bit)
}

// A field reads as the value that it was given, unless a later setting shares a bit with it.
pub proof fn field_has_its_value(
  settings: [Setting],
  index: Int,
  named: Field,
  hex: [u8],
  payload: Payload,
) {
  require are_applied(settings, hex, payload)
  require 0 <= index < settings.size and settings[index].is_for(named)
  require every later in index + 1..settings.size, at in 0..payload.size, bit in 0..8 {
    not (settings[index].covers(at, bit) and settings[later].covers(at, bit))
  }

  claim named.value_in(payload) == settings[index].value

  setting = settings[index]
  prove every at in 0..payload.size, bit in 0..8 {
    if setting.covers(at, bit) { is_bit_set(payload, at, bit) == setting.gives(at, bit) }
  } by {
    later_ones_keep_bit(settings, index + 1, hex, at, bit)
  }

  field.reads_back(named, setting, payload)
}

// ## Lemmas

proof fn later_ones_keep_bit(settings: [Setting], count: Int, hex: [u8], at: Int, bit: Int) {
  require 0 <= count <= settings.size
  require every later in count..settings.size { not settings[later].covers(at, bit) }
  decreases settings.size

  claim is_set_after(settings, hex, at, bit) == is_set_after(settings[..count], hex, at, bit)

  if count < settings.size {
    later_ones_keep_bit(settings[..settings.size - 1], count, hex, at, bit)
  }
}

pub proof fn hex_spells_payload(words: [[u8]], payload: Payload, code: u8, dictionary: Dictionary) {
  require spells_bytes(words, payload)

  claim spells_payload(words, payload, code, dictionary)

  parts_spell_payload(words, payload, [], payload, code, dictionary)
}

proof fn parts_spell_payload(
  words: [[u8]],
  hex: Payload,
  settings: List<Setting>,
  payload: [u8],
  code: u8,
  dictionary: Dictionary,
) {
  require spells_parts(words, hex, settings, code, dictionary)
    and are_applied(settings, hex, payload)

  claim spells_payload(words, payload, code, dictionary)
}

pub proof fn hex_ends_at_first_setting(
  words: [[u8]],
  hex: [u8],
  settings: [Setting],
  code: u8,
  dictionary: Dictionary,
) {
  require spells_parts(words, hex, settings, code, dictionary)

  claim every at, word in words { (word.size > 2 and word.has('=')) == (at >= hex.size) }
}

pub proof fn have_one_result(settings: [Setting], hex: [u8], one: [u8], other: [u8]) {
  require are_applied(settings, hex, one) and are_applied(settings, hex, other)

  claim one == other
}

pub proof fn spell_one_payload(
  words: [[u8]],
  one: [u8],
  other: [u8],
  code: u8,
  dictionary: Dictionary,
) {
  require spells_payload(words, one, code, dictionary)
    and spells_payload(words, other, code, dictionary)

  claim one == other

  prove every hex: Payload, settings: List<Setting>, other_hex: Payload, others: List<Setting> {
    if spells_parts(words, hex, settings, code, dictionary)
        and are_applied(settings, hex, one)
        and spells_parts(words, other_hex, others, code, dictionary)
        and are_applied(others, other_hex, other) {
      one == other
    }
  } by {
    hex_ends_at_first_setting(words, hex, settings, code, dictionary)
    hex_ends_at_first_setting(words, other_hex, others, code, dictionary)
    prove hex.size == other_hex.size
    prove hex == other_hex
    prove settings == others
    have_one_result(settings, hex, one, other)
  }
}
