// Splits names and strings into words, whether they're in snake_case, kebab-case or camelCase.
import unicode

// Returns each word, and each character between the words.
pub fn pieces(text: Str) -> List<Str> {
  chars = unicode.char_indices(text).list()
  var found = List<Str>(), start = 0
  for index in 1..chars.size {
    (at, char) = chars[index]
    if starts_piece(chars[index - 1].1, char, chars.get(index + 1)?.1) {
      found.push(text[start..at])
      start = at
    }
  }

  if start < text.size { found.push(text[start..]) }
  found
}

fn starts_piece(before: Char, char: Char, after: Char?) -> Bool {
  if not unicode.is_letter(before) or not unicode.is_letter(char) { return true }

  // The second test finds the word after an acronym, as in RTLButton.
  unicode.is_upper(char)
    and (not unicode.is_upper(before) or (after is some(next) and unicode.is_lower(next)))
}

pub fn is_word(piece: Str) -> Bool { piece.char_list().all(unicode.is_letter) }

// Returns the words alone, in lower case.
pub fn words(text: Str) -> List<Text> { pieces(text).filter(is_word).map(unicode.lower) }

pub fn is_capitalized(text: Str) -> Bool {
  text.char_list().first() is some(first) and unicode.is_upper(first)
}

pub fn capitalized(word: Str) -> Text {
  first = word.char_list().first() else return ""
  "{unicode.upper_char(first)}{word[first.utf8_size()..]}"
}
