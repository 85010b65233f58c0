// Reads one line of a table's text: a delay or a command, and then any [fields].
//
// These readers, and the payload's, add to `errors` and carry on, so that one trip to the editor
// shows all of them.
import /src/codec/init_table { Entry, is_allowed }
import /src/codec/loader { DelayMs, Loader }
import /src/dictionary/dictionary { Dictionary, parse_code }
import ./error_marks
import ./grammar { has_valid_fields, is_blank_or_comment, is_valid, spells }
import ./left_over { Original }
import ./payload_reader { read_payload }

pub fn read_line(
  line: Str,
  dictionary: Dictionary,
  original: Original,
  loader: Loader,
  edit errors: List<Text>,
) -> Entry? {
  proved require original.was_shown_by(dictionary)
  claim errors.size >= old errors.size
  claim (errors.size == old errors.size) == is_valid(line, dictionary, original.listed, loader)
  claim if result is some(entry) {
    spells(line, entry, dictionary) and is_allowed(entry, loader)
  }

  claim if errors.size == old errors.size { (result is none) == is_blank_or_comment(line) }

  (before_fields, bracketed) = line.cut('#').0.cut('[')
  words = before_fields.words().list()
  entry = match words {
    [] => none
    ["delay", ..] => read_delay(words[1..], loader, edit errors)
    else => read_command(words[0], words[1..], dictionary, loader, edit errors)
  }

  prove every meant: Entry {
    if spells(line, meant, dictionary) and is_allowed(meant, loader) { entry == meant }
  }

  // Without this step, the proof takes a long search.
  prove is_valid(line, dictionary, original.listed, loader)
      == if entry is some(found) {
        has_valid_fields(line, found, dictionary, original.listed)
      } else {
        is_blank_or_comment(line)
      } by {
    unfold is_valid(line, dictionary, original.listed, loader)
  }

  if bracketed is some(rest) {
    if words.is_empty() { errors.push("these fields have no command before them") }
    fields = read_fields(rest, edit errors)
    if entry is some(found) and fields is some(written) {
      original.check_fields(found, written, dictionary, edit errors)
    }
  }

  entry
}

// Reads what follows a [, and returns it with single spaces between the fields.
fn read_fields(rest: Str, edit errors: List<Text>) -> Text? {
  claim if rest.cut(']').1 is some(after) {
    result is some(written)
      and written == rest.cut(']').0.word_list().join(" ")
      and errors.size == old errors.size + Int(not grammar.is_blank(after))
  } else {
    result is none and errors.size > old errors.size
  }

  (fields, some(after)) = rest.cut(']') else {
    errors.push("this [ has no ]")
    return none
  }

  if not after.is_blank() { errors.push("only a comment can follow the ]") }
  fields.words().list().join(" ")
}

fn read_delay(words: [Str], loader: Loader, edit errors: List<Text>) -> Entry? {
  claim errors.size == old errors.size + Int(result is none)
  claim if result is some(entry) {
    entry is :delay(ms) and grammar.spells_wait(words, ms) and is_allowed(entry, loader)
  }

  claim every ms: DelayMs {
    if grammar.spells_wait(words, ms) and is_allowed(:delay(ms), loader) {
      result is some(:delay(found)) and found == ms
    }
  }

  digits = match words {
    [word] => word.trim_suffix("ms")
    [word, "ms"] => word
    else => ""
  }

  if digits.parse_digits(10) is some(number)
      and DelayMs.of(number) is some(ms)
      and loader.allows_delay(ms) {
    return :delay(ms)
  }

  errors.push(delay_rule(loader))
  none
}

fn delay_rule(loader: Loader) -> Text {
  unit = loader.delay_unit
  kind = if unit == 1 { "a whole number of milliseconds" } else { "a multiple of {unit} ms" }
  example = if loader.allows_delay(120) { 120 } else { unit }
  "a delay is {kind} from {unit} to {loader.longest_delay()}, as in `delay {example} ms`"
}

fn read_command(
  name: Str,
  words: [Str],
  dictionary: Dictionary,
  loader: Loader,
  edit errors: List<Text>,
) -> Entry? {
  claim if result is some(entry) {
    entry is :command(code, payload)
      and grammar.spells_code(name, code, dictionary)
      and grammar.spells_payload(words, payload, code, dictionary)
      and is_allowed(entry, loader)
      and errors.size == old errors.size
  } else {
    errors.size > old errors.size
  }

  claim every meant: Entry {
    if meant is :command(code, payload)
        and grammar.spells_code(name, code, dictionary)
        and grammar.spells_payload(words, payload, code, dictionary)
        and is_allowed(meant, loader) {
      result == meant
    }
  }

  code = dictionary.code_of(name) else parse_code(name)
  if code is none {
    // The rest of such a line is prose, and an error for each word would bury this one.
    if error_marks.is_marked(name) {
      errors.push(error_marks.stray_mark_error)
      return none
    }

    errors.push("`{name}` isn't a name in the dictionary, a code from 0x00 to 0xff, or `delay`")
  }

  payload = read_payload(words, code, dictionary, loader.max_payload, edit errors)
  :command(try code, try payload)
}
