// Facts about words with spaces between them, for the proofs about a table's text.

pub module

// True if a table's text would take all of this as one word.
pub spec fn is_word(text: [u8]) -> Bool {
  text.size > 0 and is_plain(text) and every byte in text { not is_space(byte) }
}

// True if nothing in the text would end a line, start a comment, or open or close the fields.
pub spec fn is_plain(text: [u8]) -> Bool {
  every byte in text { byte is not '\n' | '\r' | '#' | '[' | ']' }
}

pub spec fn is_space(byte: u8) -> Bool { byte is ' ' | '\t' | '\n' | '\r' | 0x0c }

pub proof fn words_lack(text: [u8], byte: u8) {
  require not text.has(byte)
  decreases text.size

  claim every word in text.word_list() { not word.has(byte) }

  start = text.word_start(0)
  if start < text.size { words_lack(text[text.word_end(start + 1)..], byte) }
}

pub proof fn add_word(text: [u8], word: [u8]) {
  require is_word(word)

  claim (text + " " + word).word_list() == text.word_list() + [word]
}

pub proof fn add_spaces(text: [u8], spaces: [u8]) {
  require every byte in spaces { byte == ' ' }

  claim (text + spaces).word_list() == text.word_list()
}
