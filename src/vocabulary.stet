// The table: which words are opposites, and what the names in a layout mean.
import unicode
import ./opposites { Opposites }
import ./source { Directions }
import ./syntax { Expr }
import ./words { capitalized, is_word, pieces, words }

pub const default_table: [u8] = embed "default.table"

// default.table explains these.
pub type Kind = position | edge | offset | vertical | flag | distance | shift | point | filler

pub type Vocabulary {
  pub readonly opposites: Opposites = Opposites(),
  pub readonly whole_strings: Opposites = Opposites(),
  pub readonly containers: List<Expr> = [],
  pub readonly value_names: Map<Text, List<Text>> = Map(),
  pub readonly kept: Set<Text> = Set(),
  pub readonly fixed: Set<Text> = Set(),
  pub readonly directions: Directions = Directions { ltr: [], rtl: [] },
  kinds: Map<Text, Kind> = Map(),
}

pub data BadLine { line: Int, message: Text }
data Mistake { message: Text }

pub fn Vocabulary.default() -> Vocabulary {
  var vocabulary = Vocabulary {}
  vocabulary.add(default_table.utf8_lossy()) catch _ { panic("the built-in table is valid") }
  vocabulary
}

// Opposites share a kind, or else a name's mirror image would be mirrored by another rule.
pub fn Vocabulary.kind(self, word: Str) -> Kind? {
  @kinds.get(word) else @kinds.get(@opposites.of(word))
}

// Adds a table's lines, which override those of earlier tables.
pub fn Vocabulary.add(edit self, text: Str) {
  var paired = Set<Text>(), containers = List<Expr>()
  for index, line in text.trim_prefix("\u{feff}").lines() {
    fields = line.cut('#').0.replace(":", ": ").words().map(field => Text(field))
    match fields {
      [] => {}
      [heading, ..] if heading == "container:" => containers.extend(fields[1..].map(parse_path))
      [heading, ..] if heading.strip_suffix(":") is some(name) => @add_list(name, fields[1..])
      [first, second] => {
        for word in fields {
          if paired.has(as_matched(word)) {
            fail Mistake { message: "{word} already has an opposite" }
          }
        }

        paired.extend(fields.map(as_matched))
        @add_opposites(first, second)
      }
      else => fail Mistake { message: "expected two opposites, or a heading such as fixed:" }
    } catch mistake {
      fail BadLine { line: index + 1, message: mistake.message }
    }
  }

  @containers = containers + @containers
}

fn Vocabulary.add_list(edit self, heading: Str, names: [Text]) {
  if Kind.from_name(heading) is some(kind) {
    for name in names { @set_kind(unicode.lower(name), kind) }
    return
  }

  for name in names { check_name(name) }
  match heading {
    "ltr" => @directions.ltr.extend(names)
    "rtl" => @directions.rtl.extend(names)
    "keep" => @kept.extend(names)
    "fixed" => @fixed.extend(names)
    "values" => {
      [function, _, ..] = names
        else fail Mistake { message: "expected a name, and then its values" }
      if Set.of(names[1..]).size < names.size - 1 {
        fail Mistake { message: "two values have one name" }
      }

      @value_names[function] = names[1..]
    }
    else => fail Mistake { message: "{heading}: isn't a heading" }
  }
}

fn Vocabulary.set_kind(edit self, word: Str, kind: Kind) {
  if words(word) != [word] { fail Mistake { message: "{word} isn't a single word" } }
  opposite = @opposites.of(word)
  if kind == :vertical and opposite != word {
    fail Mistake { message: "{word} has an opposite, so it can't be vertical" }
  }

  @kinds[word] = kind
  @kinds[opposite] = kind
}

fn Vocabulary.add_opposites(edit self, first: Str, second: Str) {
  if unquoted(first) is some(a) and unquoted(second) is some(b) { return @whole_strings.pair(a, b) }
  (a, b) = (unicode.lower(first), unicode.lower(second))
  if a != b and (@kind(a) == :vertical or @kind(b) == :vertical) {
    fail Mistake { message: "a vertical word can't have an opposite" }
  }

  if @kind(a) is some(kind) and @kind(b) is some(other) and kind != other {
    fail Mistake { message: "{a} is under {kind}:, but {b} is under {other}:" }
  }

  (ours, theirs) = (spellings(a), spellings(b))
  if is_word(a) != is_word(b) or ours.size != theirs.size {
    fail Mistake { message: "{a} and {b} can't stand in for each other in a name" }
  }

  for index, spelling in ours { @opposites.pair(spelling, theirs[index]) }
}

// Lists the different ways that a name may spell a word, such as left, Left and LEFT.
fn spellings(word: Str) -> List<Text> {
  // An emoji arrow may be followed by a character that only asks for color.
  var found: List<Text> = [word.trim_suffix("\u{fe0f}")]
  found.push_unique(capitalized(found[0]))
  found.push_unique(unicode.upper(found[0]))
  if found.any(spelling => pieces(spelling).size != 1) or (word.is_ascii() and not is_word(word)) {
    fail Mistake { message: "{word} isn't a single word or arrow" }
  }

  found
}

// A word matches in any case, and a quoted string only as it's written.
fn as_matched(field: Str) -> Text {
  if unquoted(field) is none { unicode.lower(field) } else { field }
}

fn unquoted(field: Str) -> Str? { (try field.strip_prefix("\"")).strip_suffix("\"") }

fn check_name(name: Str) {
  is_name = name.char_list().all(char => unicode.is_letter(char) or char.is_digit() or char == '_')
  if name.is_empty() or not is_name { fail Mistake { message: "\"{name}\" isn't a name" } }
}

// Reads a name such as self.parent().width.
fn parse_path(text: Str) -> Expr {
  (before, after) = text.cut_last('.')
  last = after else before
  name = last.trim_suffix("()")
  check_name(name)
  path: Expr = if after is none { :variable(name) } else { :attribute(parse_path(before), name) }
  if name == last { path } else { :call(path, []) }
}
