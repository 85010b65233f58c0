// What commands and fields share: the rule for their names, and how a mistake in one is reported.

pub module

// What's wrong with a line.
pub data Mistake { message: Text }

// A name has to be one word in a table's text, and can't look like a code.
pub spec fn is_name(word: [u8]) -> Bool {
  word.size > 0
    and word[0] is not '0'..='9'
    and every byte in word { byte is 'a'..='z' | 'A'..='Z' | '0'..='9' | '_' }
}

pub fn check_name(word: Str) fails Mistake {
  claim succeeds == is_name(word)

  is_valid = word.get(0) is some(first)
    and not first.is_digit()
    and word.bytes.all(byte => byte.is_letter() or byte.is_digit() or byte == '_')
  if not is_valid {
    fail Mistake {
      message: "`{word}` isn't a name: use letters, digits and _, with no digit first",
    }
  }
}
