// Pairs of words or arrows that trade places in a mirror.
import ./words { pieces }

pub type Opposites { partners: Map<Text, Text> = Map() }
  claim every word, partner in @partners { @partners.get(partner) == word }

pub fn Opposites.new() -> Opposites { Opposites {} }

// A word that has no opposite stays as it is.
pub fn Opposites.of(self, word: Str) -> Text { @partners.get(word) else word }

// Any earlier partner of either word is left without one.
pub fn Opposites.pair(edit self, first: Str, second: Str) {
  claim @of(first) == second and @of(second) == first

  @partners.retain((word, partner) => {
    word != first and word != second and partner != first and partner != second
  })

  @partners[first] = second
  @partners[second] = first
}

// Swaps every whole word and every arrow.
pub fn Opposites.swap(self, text: Str) -> Text { pieces(text).map(piece => @of(piece)).join("") }

// Gives the same text for a name and for any swap of its words.
pub fn Opposites.fold(self, text: Str) -> Text {
  pieces(text).map(piece => if @of(piece) < piece { @of(piece) } else { Text(piece) }).join("")
}

// Whatever the table says, the opposite of a word's opposite is that word.
pub proof fn opposite_of_opposite(opposites: Opposites, word: Str) {
  claim opposites.of(opposites.of(word)) == word
}
