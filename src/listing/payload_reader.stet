// Reads a command's payload from the words after its name: any hex, and then any settings.
import /src/codec/init_table { Payload }
import /src/dictionary/dictionary { Dictionary }
import /src/dictionary/field { Setting }
import ./grammar
import ./setting_rules

// With no code, there are no fields to check the settings against.
pub fn read_payload(
  words: [Str],
  code: u8?,
  dictionary: Dictionary,
  max_size: u8,
  edit errors: List<Text>,
) -> Payload? {
  claim errors.size >= old errors.size
  claim if code is some(known) {
    if result is some(payload) {
      grammar.spells_payload(words, payload, known, dictionary)
        and payload.size <= max_size
        and errors.size == old errors.size
    } else {
      errors.size > old errors.size
    }
  }

  claim every meant: Payload {
    if code is some(known)
        and grammar.spells_payload(words, meant, known, dictionary)
        and meant.size <= max_size {
      result == meant
    }
  }

  // No setting is as short as a byte, and searching each byte for a = would slow a long payload.
  hex_count = words.find_where(word => word.size > 2 and word.has('=')) else words.size
  hex = read_hex(words[..hex_count], max_size, edit errors)
  known = try code
  settings = read_settings(words[hex_count..], known, dictionary, max_size, edit errors)
  prove every bytes: Payload, meant: List<Setting> {
    if grammar.spells_parts(words, bytes, meant, known, dictionary) { bytes.size == hex_count }
  } by {
    setting_rules.hex_ends_at_first_setting(words, bytes, meant, known, dictionary)
  }

  payload = with_settings(try hex, try settings)
  prove every meant: Payload {
    if grammar.spells_payload(words, meant, known, dictionary) { meant == payload }
  } by {
    setting_rules.spell_one_payload(words, meant, payload, known, dictionary)
  }

  payload
}

fn with_settings(take payload: Payload, settings: [Setting]) -> Payload {
  claim grammar.are_applied(settings, old payload, result)

  for done, setting in settings {
    invariant grammar.are_applied(settings[..done], old payload, payload)

    setting.apply(edit payload)
  }

  payload
}

fn read_hex(words: [Str], max_size: u8, edit errors: List<Text>) -> Payload? {
  claim if result is some(payload) {
    grammar.spells_bytes(words, payload)
      and payload.size <= max_size
      and errors.size == old errors.size
  } else {
    errors.size > old errors.size
  }

  claim every payload: Payload {
    if grammar.spells_bytes(words, payload) and payload.size <= max_size { result == payload }
  }

  var bytes = List<u8>()
  for word in words {
    if word.size == 2 and word.parse_digits(16) is some(value) {
      bytes.push(u8(value))
    } else {
      errors.push("`{word}` isn't a byte: write two hex digits, as in 0f")
    }
  }

  if words.size > max_size {
    errors.push("the payload has {words.size} bytes, and at most {max_size} fit")
    return none
  }

  if bytes.size < words.size { return none }
  bytes
}

fn read_settings(
  words: [Str],
  code: u8,
  dictionary: Dictionary,
  max_size: u8,
  edit errors: List<Text>,
) -> List<Setting>? {
  claim if result is some(settings) {
    grammar.spells_settings(words, settings, code, dictionary)
      and (every setting in settings { setting.payload_size() <= max_size })
      and errors.size == old errors.size
  } else {
    errors.size > old errors.size
  }

  claim every meant: List<Setting> {
    if grammar.spells_settings(words, meant, code, dictionary)
        and every setting in meant { setting.payload_size() <= max_size } {
      result == meant
    }
  }

  var settings = List<Setting>()
  for word in words {
    setting = dictionary.read_setting(code, word) catch mistake {
      errors.push(mistake.message)
      continue
    }

    size = setting.payload_size()
    if size <= max_size {
      settings.push(setting)
    } else {
      errors.push("`{word}` needs {size.with_noun("byte", "bytes")}, and at most {max_size} fit")
    }
  }

  if settings.size < words.size { return none }
  settings
}
