// Some editors can end each line with a lone CR, which `lines` doesn't split at. A comment on the
// first line would then hide all the others.

pub module

// In a text that has an LF, a lone CR is left alone, since editors show it as part of its line.
pub fn with_line_feeds(text: Str) -> Text {
  claim if text.has('\n') or text.is_empty() { result == text }

  // Nothing that was typed is lost, and only a CR ever changes.
  claim result.size == text.size
    and every at, byte in text.bytes { result[at] == byte or (byte == '\r' and result[at] == '\n') }

  if text.has('\n') { text } else { text.replace("\r", "\n") }
}

expect with_line_feeds("# a\r\rb\r") == "# a\n\nb\n"
expect with_line_feeds("# a\rb\r\n") == "# a\rb\r\n"
