// Tells the constants that name an alignment, such as Qt.AlignTop, from vertical positions.
import ./syntax { Expr }
import ./vocabulary { Vocabulary }
import ./words { is_capitalized, words }

// Whether this is like Anchor.LEFT_TOP. LEFT_Y isn't.
pub fn is_corner(vocabulary: Vocabulary, path: Expr) -> Bool {
  words_of_constant(path) is [.., side, last]
    and is_side_word(vocabulary, side)
    and vocabulary.kind(last) == :vertical
    and last.size > 2
}

// Lists the flags among a value's operands, if one is a side and another of its family is vertical,
// as in Qt.AlignLeft + Qt.AlignTop.
pub fn flags_among(vocabulary: Vocabulary, operands: [Expr]) -> List<Expr> {
  sides =
    operands.filter(path => words_of_constant(path).any(word => is_side_word(vocabulary, word)))
  if sides.is_empty() { return sides }
  families = sides.map(path => family(vocabulary, path))
  vertical = operands.filter(path => {
    vocabulary.kind(words_of_constant(path).last() else "") == :vertical
      and family(vocabulary, path) is some(name)
      and families.has(name)
  })

  if vertical.is_empty() { vertical } else { sides + vertical }
}

// Returns Qt.align for Qt.AlignLeft, and none for a measure such as MARGIN_LEFT.
fn family(vocabulary: Vocabulary, path: Expr) -> Expr? {
  rest = words_of_constant(path).filter(word => {
    not is_side_word(vocabulary, word) and vocabulary.kind(word) is not some(:vertical | :point)
  })

  if rest.any(word => vocabulary.kind(word) is not none) { return none }
  path.with_last_name(rest.join("_"))
}

// A table may make left and right distances.
fn is_side_word(vocabulary: Vocabulary, word: Str) -> Bool {
  vocabulary.kind(word) is some(:edge | :distance) and vocabulary.opposites.of(word) != word
}

// A constant's name begins with a capital, or else its owner's does.
fn words_of_constant(path: Expr) -> List<Text> {
  name = path.last_name() else return []
  if is_capitalized(name) or is_capitalized(path.owner()?.last_name() else "") {
    words(name)
  } else {
    []
  }
}
