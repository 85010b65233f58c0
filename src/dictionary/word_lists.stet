// Facts about words with spaces between them, for the proofs about a table's text.

pub module

// True if a table's text would take all of this as one word.
pub spec fn is_word(text: [u8]) -> Bool {
  text.size > 0 and is_plain(text) and every byte in text { not is_space(byte) }
}

// True if nothing in the text would end a line, start a comment, or open or close the fields.
pub spec fn is_plain(text: [u8]) -> Bool {
  every byte in text { byte is not '\n' | '\r' | '#' | '[' | ']' }
}

pub spec fn is_space(byte: u8) -> Bool { byte is ' ' | '\t' | '\n' | '\r' | 0x0c }

pub proof fn words_of_word(word: [u8]) {
  require is_word(word)

  claim word.word_list() == [word]
}

pub proof fn words_around_space(left: [u8], right: [u8]) {
  decreases left.size

  claim (left + " " + right).word_list() == left.word_list() + right.word_list()

  whole = left + " " + right
  start = left.word_start(0)
  if start == left.size {
    words_after_spaces(left + " ", right)
  } else {
    end = left.word_end(start + 1)
    prove whole.word_start(0) == start
    prove whole.word_end(start + 1) == end
    prove whole[end..] == left[end..] + " " + right
    prove whole[start..end] == left[start..end]
    words_around_space(left[end..], right)
  }
}

pub proof fn words_after_spaces(spaces: [u8], text: [u8]) {
  require every byte in spaces { is_space(byte) }

  claim (spaces + text).word_list() == text.word_list()

  whole = spaces + text
  start = text.word_start(0)
  prove whole.word_start(0) == spaces.size + start
  if start < text.size {
    end = text.word_end(start + 1)
    prove whole.word_end(spaces.size + start + 1) == spaces.size + end
    prove whole[spaces.size + end..] == text[end..]
    prove whole[spaces.size + start..spaces.size + end] == text[start..end]
  }
}

pub proof fn words_of_joined(words: [[u8]]) {
  require every word in words { is_word(word) }

  claim words.join(" ").word_list() == words and is_plain(words.join(" "))

  if words.last() is some(last) {
    words_of_joined(words[..words.size - 1])
    words_of_word(last)
    words_around_space(words[..words.size - 1].join(" "), last)
  }
}

pub proof fn words_lack(text: [u8], byte: u8) {
  require not text.has(byte)
  decreases text.size

  claim every word in text.word_list() { not word.has(byte) }

  start = text.word_start(0)
  if start < text.size { words_lack(text[text.word_end(start + 1)..], byte) }
}

pub proof fn add_word(text: [u8], word: [u8]) {
  require is_word(word)

  claim (text + " " + word).word_list() == text.word_list() + [word]

  words_of_word(word)
  words_around_space(text, word)
}

pub proof fn add_spaces(text: [u8], spaces: [u8]) {
  require every byte in spaces { byte == ' ' }

  claim (text + spaces).word_list() == text.word_list()

  if spaces.size > 0 {
    prove text + spaces == text + " " + spaces[1..]
    words_around_space(text, spaces[1..])
  }
}
