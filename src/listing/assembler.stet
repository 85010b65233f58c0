// Reads the text that the disassembler writes, after the engineer has edited it.

pub module

import /src/codec/init_table { Entry, Payload, are_allowed, can_store, is_allowed }
import /src/codec/loader { DelayMs, Loader, standard_loader }
import /src/dictionary/dictionary { Dictionary, parse_code }
import /src/dictionary/field { Setting }
import ./grammar { has_valid_fields, is_blank_or_comment, is_valid, spells }
import ./left_over { Original }
import ./setting_rules

// `line_index` counts from 0.
pub data LineError { line_index: Int, message: Text }

// Every error in a text, in the order of their lines.
pub data InvalidText { errors: List<LineError> }

pub spec fn are_in_order(errors: [LineError], line_count: Int) -> Bool {
  every j, error in errors {
    0 <= error.line_index < line_count
      and every i in 0..j { errors[i].line_index <= error.line_index }
  }
}

// The lines that have errors are just those that aren't valid.
pub spec fn are_errors_of(
  lines: [Str],
  errors: [LineError],
  dictionary: Dictionary,
  original: [Entry],
  loader: Loader,
) -> Bool {
  are_in_order(errors, lines.size) and every at, line in lines {
    is_valid(line, dictionary, original, loader) != errors.any(error => error.line_index == at)
  }
}

// `original` has the entries that the text was disassembled from.
pub fn assemble(
  text: Str,
  dictionary: Dictionary,
  original: [Entry] = [],
  loader: Loader = standard_loader,
) -> List<Entry> fails InvalidText {
  // Nothing is cut to fit: the entries are all those of the lines, and the loader can store them.
  claim if succeeds {
    assemble_lines(text, dictionary, original, loader) == result
      and result.size == grammar.entry_lines(text.lines()).size
      and (result.is_empty() or can_store(result, loader))
  }

  // Wrong lines are reported first. Valid ones are only refused if they're too long for the slot.
  claim if fails invalid {
    (assemble_lines(text, dictionary, original, loader) fails wrong and invalid == wrong)
      or (assemble_lines(text, dictionary, original, loader) returns entries
        and not can_store(entries, loader)
        and invalid.errors is [error]
        and is_last_entry(text.lines(), error.line_index))
  }

  entries = assemble_lines(text, dictionary, original, loader)

  slot = loader.slot else return entries
  over = init_table.bytes_over(entries, loader)

  // A text with no entries is never written, so it needs no room.
  if over == 0 or entries.is_empty() { return entries }

  line_index = text.lines().find_last_where(has_entry) else panic("each entry came from a line")
  message = "with its escapes, end byte and checksum, the table is "
    + "{over.with_noun("byte", "bytes")} over its slot of {slot.size}"
  fail InvalidText { errors: [LineError { line_index, message }] }
}

pub spec fn is_last_entry(lines: [Str], at: Int) -> Bool {
  0 <= at < lines.size
    and not is_blank_or_comment(lines[at])
    and every later in at + 1..lines.size { is_blank_or_comment(lines[later]) }
}

internal fn has_entry(line: Str) -> Bool {
  claim result != is_blank_or_comment(line)

  not line.cut('#').0.words().list().is_empty()
}

internal fn assemble_lines(
  text: Str,
  dictionary: Dictionary,
  original_entries: [Entry],
  loader: Loader,
) -> List<Entry> fails InvalidText {
  // Each line that isn't blank or a comment gives one entry, in order, and it's what the line says.
  spec written = grammar.entry_lines(text.lines())
  claim if succeeds {
    result.size == written.size
      and every i in 0..result.size { spells(written[i], result[i], dictionary) }
  }

  claim if succeeds { are_allowed(result, loader) }

  // A text is accepted if all its lines are valid. Otherwise, no wrong line goes unreported.
  claim succeeds
    == every line in text.lines() { is_valid(line, dictionary, original_entries, loader) }
  claim if fails invalid {
    are_errors_of(text.lines(), invalid.errors, dictionary, original_entries, loader)
  }

  original = Original(original_entries, dictionary)
  var entries = List<Entry>(), errors = List<LineError>()
  lines = text.lines()
  for line_index, line in lines {
    spec done = grammar.entry_lines(lines[..line_index])

    invariant if errors.is_empty() {
      entries.size == done.size
        and every i in 0..entries.size { spells(done[i], entries[i], dictionary) }
    }

    // The errors so far are those of the lines so far.
    invariant are_errors_of(lines[..line_index], errors, dictionary, original_entries, loader)

    var messages = List<Text>()
    if read_line(line, dictionary, original, loader, edit messages) is some(entry) {
      entries.push(entry)
    }

    found = messages.map(message => LineError { line_index, message })
    proof one_more_line(lines, line_index, errors, found, dictionary, original_entries, loader)
    errors.append(found)
  }

  prove errors.is_empty()
    or not is_valid(lines[errors[0].line_index], dictionary, original_entries, loader)
  if not errors.is_empty() { fail InvalidText { errors } }
  entries
}

// These readers add to `errors` and carry on, so that one trip to the editor shows all of them.
fn read_line(
  line: Str,
  dictionary: Dictionary,
  original: Original,
  loader: Loader,
  edit errors: List<Text>,
) -> Entry? {
  proved require original.was_shown_by(dictionary)
  claim errors.size >= old errors.size
  claim (errors.size == old errors.size) == is_valid(line, dictionary, original.listed, loader)
  claim if result is some(entry) {
    spells(line, entry, dictionary) and is_allowed(entry, loader)
  }

  claim if errors.size == old errors.size { (result is none) == is_blank_or_comment(line) }

  (before_fields, bracketed) = line.cut('#').0.cut('[')
  words = before_fields.words().list()
  entry = match words {
    [] => none
    ["delay", ..] => read_delay(words[1..], loader, edit errors)
    else => read_command(words[0], words[1..], dictionary, loader, edit errors)
  }

  prove every meant: Entry {
    if spells(line, meant, dictionary) and is_allowed(meant, loader) { entry == meant }
  }

  // Without this step, the proof takes a long search.
  prove is_valid(line, dictionary, original.listed, loader)
      == if entry is some(found) {
        has_valid_fields(line, found, dictionary, original.listed)
      } else {
        is_blank_or_comment(line)
      } by {
    unfold is_valid(line, dictionary, original.listed, loader)
  }

  if bracketed is some(rest) {
    if words.is_empty() { errors.push("these fields have no command before them") }
    fields = read_fields(rest, edit errors)
    if entry is some(found) and fields is some(written) {
      original.check_fields(found, written, dictionary, edit errors)
    }
  }

  entry
}

// Reads what follows a [, and returns it with single spaces between the fields.
fn read_fields(rest: Str, edit errors: List<Text>) -> Text? {
  claim if rest.cut(']').1 is some(after) {
    result is some(written)
      and written == rest.cut(']').0.word_list().join(" ")
      and errors.size == old errors.size + Int(not grammar.is_blank(after))
  } else {
    result is none and errors.size > old errors.size
  }

  (fields, some(after)) = rest.cut(']') else {
    errors.push("this [ has no ]")
    return none
  }

  if not after.is_blank() { errors.push("only a comment can follow the ]") }
  fields.words().list().join(" ")
}

fn read_delay(words: [Str], loader: Loader, edit errors: List<Text>) -> Entry? {
  claim errors.size == old errors.size + Int(result is none)
  claim if result is some(entry) {
    entry is :delay(ms) and grammar.spells_wait(words, ms) and is_allowed(entry, loader)
  }

  claim every ms: DelayMs {
    if grammar.spells_wait(words, ms) and is_allowed(:delay(ms), loader) {
      result is some(:delay(found)) and found == ms
    }
  }

  digits = match words {
    [word] => word.trim_suffix("ms")
    [word, "ms"] => word
    else => ""
  }

  if digits.parse_digits(10) is some(number)
      and DelayMs.of(number) is some(ms)
      and loader.allows_delay(ms) {
    return :delay(ms)
  }

  errors.push(delay_rule(loader))
  none
}

fn delay_rule(loader: Loader) -> Text {
  unit = loader.delay_unit
  kind = if unit == 1 { "a whole number of milliseconds" } else { "a multiple of {unit} ms" }
  example = if loader.allows_delay(120) { 120 } else { unit }
  "a delay is {kind} from {unit} to {loader.longest_delay()}, as in `delay {example} ms`"
}

fn read_command(
  name: Str,
  words: [Str],
  dictionary: Dictionary,
  loader: Loader,
  edit errors: List<Text>,
) -> Entry? {
  claim if result is some(entry) {
    entry is :command(code, payload)
      and grammar.spells_code(name, code, dictionary)
      and grammar.spells_payload(words, payload, code, dictionary)
      and is_allowed(entry, loader)
      and errors.size == old errors.size
  } else {
    errors.size > old errors.size
  }

  claim every meant: Entry {
    if meant is :command(code, payload)
        and grammar.spells_code(name, code, dictionary)
        and grammar.spells_payload(words, payload, code, dictionary)
        and is_allowed(meant, loader) {
      result == meant
    }
  }

  code = dictionary.code_of(name) else parse_code(name)
  if code is none {
    // The rest of such a line is prose, and an error for each word would bury this one.
    if name.starts_with("!!") {
      errors.push(
        "this `!!` line was changed, or isn't from this run: move any entry off it, and delete it"
      )
      return none
    }

    errors.push("`{name}` isn't a name in the dictionary, a code from 0x00 to 0xff, or `delay`")
  }

  payload = read_payload(words, code, dictionary, loader.max_payload, edit errors)
  :command(try code, try payload)
}

// With no code, there are no fields to check the settings against.
fn read_payload(
  words: [Str],
  code: u8?,
  dictionary: Dictionary,
  max_size: u8,
  edit errors: List<Text>,
) -> Payload? {
  claim errors.size >= old errors.size
  claim if code is some(known) {
    if result is some(payload) {
      grammar.spells_payload(words, payload, known, dictionary)
        and payload.size <= max_size
        and errors.size == old errors.size
    } else {
      errors.size > old errors.size
    }
  }

  claim every meant: Payload {
    if code is some(known)
        and grammar.spells_payload(words, meant, known, dictionary)
        and meant.size <= max_size {
      result == meant
    }
  }

  // No setting is as short as a byte, and searching each byte for a = would slow a long payload.
  hex_count = words.find_where(word => word.size > 2 and word.has('=')) else words.size
  hex = read_hex(words[..hex_count], max_size, edit errors)
  known = try code
  settings = read_settings(words[hex_count..], known, dictionary, max_size, edit errors)
  prove every bytes: Payload, meant: List<Setting> {
    if grammar.spells_parts(words, bytes, meant, known, dictionary) { bytes.size == hex_count }
  } by {
    setting_rules.hex_ends_at_first_setting(words, bytes, meant, known, dictionary)
  }

  payload = with_settings(try hex, try settings)
  prove every meant: Payload {
    if grammar.spells_payload(words, meant, known, dictionary) { meant == payload }
  } by {
    setting_rules.spell_one_payload(words, meant, payload, known, dictionary)
  }

  payload
}

fn with_settings(take payload: Payload, settings: [Setting]) -> Payload {
  claim grammar.are_applied(settings, old payload, result)

  for done, setting in settings {
    invariant grammar.are_applied(settings[..done], old payload, payload)

    setting.apply(edit payload)
  }

  payload
}

fn read_hex(words: [Str], max_size: u8, edit errors: List<Text>) -> Payload? {
  claim if result is some(payload) {
    grammar.spells_bytes(words, payload)
      and payload.size <= max_size
      and errors.size == old errors.size
  } else {
    errors.size > old errors.size
  }

  claim every payload: Payload {
    if grammar.spells_bytes(words, payload) and payload.size <= max_size { result == payload }
  }

  var bytes = List<u8>()
  for word in words {
    if word.size == 2 and word.parse_digits(16) is some(value) {
      bytes.push(u8(value))
    } else {
      errors.push("`{word}` isn't a byte: write two hex digits, as in 0f")
    }
  }

  if words.size > max_size {
    errors.push("the payload has {words.size} bytes, and at most {max_size} fit")
    return none
  }

  if bytes.size < words.size { return none }
  bytes
}

fn read_settings(
  words: [Str],
  code: u8,
  dictionary: Dictionary,
  max_size: u8,
  edit errors: List<Text>,
) -> List<Setting>? {
  claim if result is some(settings) {
    grammar.spells_settings(words, settings, code, dictionary)
      and (every setting in settings { setting.payload_size() <= max_size })
      and errors.size == old errors.size
  } else {
    errors.size > old errors.size
  }

  claim every meant: List<Setting> {
    if grammar.spells_settings(words, meant, code, dictionary)
        and every setting in meant { setting.payload_size() <= max_size } {
      result == meant
    }
  }

  var settings = List<Setting>()
  for word in words {
    setting = dictionary.read_setting(code, word) catch mistake {
      errors.push(mistake.message)
      continue
    }

    size = setting.payload_size()
    if size <= max_size {
      settings.push(setting)
    } else {
      errors.push("`{word}` needs {size.with_noun("byte", "bytes")}, and at most {max_size} fit")
    }
  }

  if settings.size < words.size { return none }
  settings
}

// ## Lemmas

proof fn one_more_line(
  lines: [Str],
  at: Int,
  errors: [LineError],
  found: [LineError],
  dictionary: Dictionary,
  original: [Entry],
  loader: Loader,
) {
  require 0 <= at < lines.size and are_errors_of(lines[..at], errors, dictionary, original, loader)
  require every error in found { error.line_index == at }
  require found.is_empty() == is_valid(lines[at], dictionary, original, loader)

  claim are_errors_of(lines[..at + 1], errors + found, dictionary, original, loader)
}
