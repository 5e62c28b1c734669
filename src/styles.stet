// Finds a style's declarations that give four values at once, as `padding: 0 12px 0 4px` does.
import unicode
import ./words { is_word, words }

// How a property's name ends, if it gives a length for each side, or a border for each.
const side_lengths: List<Text> = [
  "padding", "paddings", "margin", "margins", "inset", "insets", "outset", "slice",
]

const border_parts: List<Text> = ["width", "style", "color"]

// Words of the properties whose four lengths are neither sides nor corners.
const other_lengths: List<Text> = ["shadow", "grid", "columns", "rows", "dasharray"]

const units: List<Text> = ["px", "em", "rem", "pt"]
const number_chars = ascii_set("0123456789+-.")

// Both go clockwise, from the top or from the top left.
type Shape = sides | corners

// A name, a value or a punctuation mark, and where it starts in its string.
data Token { text: Text, start: Size, begins_line: Bool }

data Declaration { property: Text, shape: Shape, values: List<Token> } where values.size == 4

// A part of a string, which is either one of four values or all that's between two of those.
pub data Stretch { text: Text, is_value: Bool }

// Cuts up a string, and puts each of four values in the place of the one across from it.
// `is_continued` says that a `+` joins more to it.
pub fn with_values_exchanged(text: Str, is_continued: Bool = false) -> List<Stretch> {
  var stretches = List<Stretch>(), done = 0
  for declaration in declarations(text, is_continued) {
    mirrored = declaration.mirrored()
    for place, value in declaration.values {
      stretches.push(Stretch { text: text[done..value.start], is_value: false })
      stretches.push(Stretch { text: mirrored[place].text, is_value: true })
      done = value.end()

      // Without a space after it, a number would have a placeholder, and wouldn't be turned back.
      if is_continued and done == text.size and is_bare_number(mirrored[place].text) {
        stretches.push(Stretch { text: " ", is_value: false })
      }
    }
  }

  stretches.push(Stretch { text: text[done..], is_value: false })
  stretches
}

// Finds the one of these spellings that says the same as a string. The space that's put between
// four values and a `+`, above, needn't be written.
pub fn spelling_among(spellings: Set<Text>, text: Str, is_continued: Bool) -> Text? {
  if spellings.has(text) { return text }
  short = try text.strip_suffix(" ")
  if is_continued and spellings.has(short) and has_four_values(text, true) { short } else { none }
}

pub fn has_four_values(text: Str, is_continued: Bool) -> Bool {
  not declarations(text, is_continued).is_empty()
}

// Writes out just the declarations of four values, in the order of their properties.
pub fn only_four_values(text: Str, is_continued: Bool) -> Text {
  declarations(text, is_continued)
    .sorted_by(found => found.property[..])
    .map(found => "{found.property}: {found.values.map(value => value.text).join(" ")};")
    .join("")
}

fn Declaration.mirrored(self) -> List<Token> {
  // The top and the bottom stay, and the right and the left trade places.
  claim if @shape == :sides { result == [@values[0], @values[3], @values[2], @values[1]] }

  // Each corner trades with the one beside it, and never with one above or below.
  claim if @shape == :corners { result == [@values[1], @values[0], @values[3], @values[2]] }

  places = match @shape {
    :sides => [0, 3, 2, 1]
    :corners => [1, 0, 3, 2]
  }

  places.map(place => copy @values[place])
}

fn declarations(text: Str, is_continued: Bool) -> List<Declaration> {
  if not text.has(':') { return [] }
  tokens = tokens_of(text)
  var found = List<Declaration>()
  for at, property in tokens {
    if at + 6 > tokens.size or tokens[at + 1].text != ":" { continue }
    values = tokens[at + 2..at + 6]

    // What's joined to a bare number is its unit, and so is like a placeholder.
    if is_continued and values[3].end() == text.size and is_bare_number(values[3].text) { continue }
    if is_property(property, tokens.get(at - 1))
        and values.all(value => is_whole_value(value.text))
        and ends_declaration(tokens[at + 6..])
        and shape_of(words(property.text), values) is some(shape) {
      found.push(Declaration { property: unicode.lower(property.text), shape, values })
    }
  }

  found
}

// Returns none if the values aren't an item's edges, as in `font: bold 12px Noto Sans`.
fn shape_of(name: [Text], values: [Token]) -> Shape? {
  last = try name.last()
  if name.any(word => other_lengths.has(word)) { return none }
  if border_parts.has(last) and (name.has("border") or name.has("outline")) { return :sides }
  if is_sentence(values) { return none }
  if side_lengths.has(last) { return :sides }
  if name.has("radius") { return :corners }
  if are_lengths(values) { :sides } else { none }
}

// It takes a unit to tell them from other numbers, as in "scores: 1 2 3 4".
fn are_lengths(values: [Token]) -> Bool {
  rests = values.map(value => value.text.trim_start_chars(number_chars).lower_ascii())
  rests.any(rest => units.has(rest))
    and rests.all(rest => units.has(rest) or rest is "" | "%" | "auto" or rest.starts_with("calc("))
}

fn is_sentence(values: [Token]) -> Bool {
  values.count(value => is_word(value.text) and value.text.lower_ascii() != "auto") >= 3
}

fn is_property(token: Token, before: read Token?) -> Bool {
  is_name =
    token.text.char_list().all(char => unicode.is_letter(char) or char is '0'..='9' | '-' | '_')
  previous = before else return is_name

  // In `{prefix}-margin`, the name goes on from a placeholder.
  if previous.end() == token.start and previous.text == "}" and token.text.starts_with("-") {
    return false
  }

  is_name
    and (token.begins_line
      or previous.text is ";" | "\{" | "}" | "\"" | "'"
      or has_placeholder(previous.text))
}

// An opening brace doesn't end one, since it begins a placeholder or follows a selector.
fn ends_declaration(rest: [Token]) -> Bool {
  is_important =
    rest is [mark, word, ..] and mark.text == "!" and word.text.lower_ascii() == "important"
  match if is_important { rest[2..] } else { rest } {
    [] => true
    [property, colon, ..] if property.begins_line and colon.text == ":" => true
    [next, ..] => next.text is ";" | "}" | "\"" | "'"
  }
}

// One that's cut short, as in `"margin: 0 0 0 -" + gap`, isn't plain either.
fn is_whole_value(text: Str) -> Bool {
  text.char_list().last() is some(last)
    and (unicode.is_letter(last) or last is '0'..='9' | '%' | ')')
    and text.count("(") == text.count(")")
    and not has_placeholder(text)
}

fn is_bare_number(text: Str) -> Bool { text.trim_start_chars(number_chars).is_empty() }

// Finds one such as %d or $gap. One in braces is several tokens, so it's never taken for a value.
fn has_placeholder(text: Str) -> Bool {
  bytes = text.replace("%%", "%").into_bytes()
  for at, byte in bytes {
    if byte == '$' or (byte == '%' and not is_percent_sign(bytes, at)) { return true }
  }

  false
}

fn is_percent_sign(bytes: [u8], at: Size) -> Bool {
  bytes.get(at - 1) is some('0'..='9')
    and bytes.get(at + 1) is not some('a'..='z' | 'A'..='Z' | '0'..='9' | '(' | '.')
}

fn Token.end(self) -> Int { @start + @text.size }

// Leaves out white space and comments.
fn tokens_of(text: Str) -> List<Token> {
  // A comment has to be closed, since "image/*" doesn't begin one.
  last_close = text.cut_last_text("*/")
  comments_end = if last_close.1 is none { 0 } else { last_close.0.size }
  var tokens = List<Token>(), at = 0, begins_line = true
  while at < text.size {
    if text[at].is_space() {
      if text[at] == '\n' { begins_line = true }
      at += 1
    } else if at + 2 <= comments_end and text[at..].starts_with("/*") {
      at += text[at + 2..].cut_text("*/").0.size + 4
    } else {
      size = token_size(text[at..])
      tokens.push(Token { text: text[at..at + size], start: at, begins_line })
      at += size
      begins_line = false
    }
  }

  tokens
}

// The size of the token that some text begins with. What's in parentheses stays together.
fn token_size(text: Str) -> Size {
  var depth = 0
  for at, byte in text.bytes {
    is_break = byte is ';' | '{' | '}' | '"' | '\''
      or (depth == 0 and (byte.is_space() or byte is ':' | '!' | ',' | '/' | ')'))
    if is_break { return max(at, 1) }
    if byte == '(' { depth += 1 }
    if byte == ')' { depth -= 1 }
  }

  text.size
}
