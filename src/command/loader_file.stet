// The engineer's description of their loader, with a keyword and its values on each line.
//
//   marker 0x7e  # a comment
//   escape_by xor 0x20
import /src/codec/loader {
  Checksum, Clash, DelayMs, DelayUnit, Description, Loader, Slot, SlotSize,
}
import /src/text/line_endings { with_line_feeds }
import /src/text/numbers

// A clash is between lines, so it has no line number.
pub data BadDescription { line_number: Int?, message: Text }

table Keyword | form: Str {
  marker      | "`marker B`, with B from 0 to 255"
  end         | "`end B`, with B from 0 to 255"
  escape      | "`escape B`, with B from 0 to 255"
  escape_by   | "`escape_by minus B` or `escape_by xor B`, with B from 0 to 255"
  delay_bytes | "`delay_bytes 1`, `delay_bytes 2 big` or `delay_bytes 2 little`"
  delay_unit  | "`delay_unit N`, with N from 1 to 1000"
  max_delay   | "`max_delay N`, with N from one unit to the most that the count holds, up to 65535"
  max_payload | "`max_payload N`, with N from 0 to 255"
  checksum    | "`checksum sum`, `checksum xor` or `checksum crc8`"
  slot        | "`slot N pad B`, with N from 2 to 16777216 and B from 0 to 255"
}

pub fn parse(text: Str) -> Loader fails BadDescription {
  var description = Description {}, set_on = Map<Keyword, Int>()
  for index, line in with_line_feeds(text).lines() {
    line_number = index + 1
    line_words = line.cut('#').0.words().list()
    name = line_words.first() else continue
    keyword = Keyword.from_name(name)
      else fail BadDescription { line_number, message: "`{name}` isn't a setting" }
    if set_on.get(keyword) is some(earlier) {
      fail BadDescription { line_number, message: "`{name}` is already set on line {earlier}" }
    }

    set_on[keyword] = line_number
    description = with_values(description, keyword, line_words[1..])
      else fail BadDescription { line_number, message: "expected {keyword.form}" }
  }

  if description.clash() is some(clash) {
    fail BadDescription { line_number: none, message: explain(clash, description) }
  }

  description
}

// Returns none if the values are malformed or out of range.
fn with_values(description: Description, keyword: Keyword, values: [Str]) -> Description? {
  var changed = description
  match (keyword, values) {
    (:marker, [word]) => changed.marker = try byte(word)
    (:end, [word]) => changed.end = try byte(word)
    (:escape, [word]) => changed.escape = try byte(word)
    (:escape_by, ["minus", word]) => changed.escape_by = :minus(try byte(word))
    (:escape_by, ["xor", word]) => changed.escape_by = :xor(try byte(word))
    (:delay_bytes, [size]) if number(size) == 1 => changed.delay_bytes = :one
    (:delay_bytes, [size, "big"]) if number(size) == 2 => changed.delay_bytes = :two_big
    (:delay_bytes, [size, "little"]) if number(size) == 2 => changed.delay_bytes = :two_little
    (:delay_unit, [word]) => changed.delay_unit = try DelayUnit.of(try number(word))
    (:max_delay, [word]) => changed.max_delay = try DelayMs.of(try number(word))
    (:max_payload, [word]) => changed.max_payload = try byte(word)
    (:checksum, [word]) => changed.checksum = try Checksum.from_name(word)
    (:slot, [size, "pad", pad]) => changed.slot = Slot {
      size: try SlotSize.of(try number(size)),
      pad: try byte(pad),
    }
    else => return none
  }

  changed
}

fn number(word: Str) -> Int? { Int.of(try numbers.parse_number(word)) }

fn byte(word: Str) -> u8? { u8.of(try number(word)) }

fn explain(clash: Clash, description: Description) -> Text {
  match clash {
    :same_byte(one, other) => "`{one.name}` and `{other.name}` are the same byte"
    :escapes_to_reserved(escaped, follower) =>
      "by `escape_by`, the escaped form of `{escaped.name}` would end in the `{follower.name}` byte"
    :max_delay_out_of_range => "with this `delay_unit` and `delay_bytes`, `max_delay` is from "
      + "{description.delay_unit} to {description.longest_storable_delay()}"
  }
}
