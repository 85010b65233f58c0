// Editors end their lines with LF, CR LF or a lone CR.

pub module

// `lines` doesn't split at a lone CR, so a comment on the first line would hide all the others.
// In a text that has an LF, a lone CR is left alone, since editors show it as part of its line.
pub fn with_line_feeds(text: Str) -> Text {
  claim if text.has('\n') or text.is_empty() { result == text }

  // Nothing that was typed is lost, and only a CR ever changes.
  claim result.size == text.size
    and every at, byte in text.bytes { result[at] == byte or (byte == '\r' and result[at] == '\n') }

  if text.has('\n') { text } else { text.replace("\r", "\n") }
}

expect with_line_feeds("# a\r\rb\r") == "# a\n\nb\n"
expect with_line_feeds("# a\rb\r\n") == "# a\rb\r\n"

// Ends every line with LF, even the last, and drops any byte order mark.
pub fn with_even_endings(text: Str) -> Text {
  claim result == as_text(with_line_feeds(text).lines())

  var even = ""
  for line in with_line_feeds(text).lines() { even.add("{line}\n") }
  even
}

expect with_even_endings(each("a\n\nb", "a\r\rb\r", "\u{feff}a\r\n\nb\r\n")) == "a\n\nb\n"
expect with_even_endings("") == ""

pub spec fn as_text(lines: [[u8]]) -> [u8] { lines.flat_map(line => line + "\n") }
