import ./printing { print }

fn with_table(text: Str) -> Vocabulary {
  var vocabulary = Vocabulary.default()
  vocabulary.add(text)
  vocabulary
}

expect Vocabulary.default().opposites.swap("ALIGN_LEFT goBack ←") == "ALIGN_RIGHT goForward →"

test "a table adds to the built-in one, and overrides it" {
  vocabulary = with_table(
    "\u{feff}Prev next  # pages\r\n\nback back\nשמאל ימין\nport starboard\nedge:port\ndistance: left\n"
      + "container: self.box().w"
  )
  expect vocabulary.opposites.swap("PrevPage back forward left שמאל")
    == "NextPage back forward right ימין"
  expect vocabulary.kind("starboard") == :edge and vocabulary.kind("right") == :distance
  expect print(vocabulary.containers[0]) == "self.box().w"
}

test "a mistake in a table is refused, with its line" {
  (line, message) = each(
    ("one", "expected two opposites, or a heading such as fixed:"),
    ("prev last", "prev already has an opposite"),
    ("top bottom", "a vertical word can't have an opposite"),
    ("vertical: next", "next has an opposite, so it can't be vertical"),
    ("x margin", "x is under position:, but margin is under distance:"),
    ("l right", "l and right can't stand in for each other in a name"),
    ("ימין ⇉", "ימין and ⇉ can't stand in for each other in a name"),
    ("go_in go_out", "go_in isn't a single word or arrow"),
    ("_ .", "_ isn't a single word or arrow"),
    ("position: my_x", "my_x isn't a single word"),
    ("fixed: self.logo", `"self.logo" isn't a name`),
    ("container: self.", `"" isn't a name`),
    ("values: move", "expected a name, and then its values"),
    ("values: move x x", "two values have one name"),
    ("colour: red", "colour: isn't a heading"),
  )
  expect with_table("prev next\n{line}") fails BadLine { line: 2, message }
}

test "swapping a name twice gives it back" (parts: List<u8>) {
  samples = ["left", "Right", "BACK", "Rtl", "NW", "x", "X", "_", "2", "←", " ", "א"]
  name = parts.map(part => samples[part % 12]).join("")
  opposites = Vocabulary.default().opposites
  expect opposites.swap(opposites.swap(name)) == name
}

test "quoted strings that differ in case each have their own opposite" {
  strings = with_table(`"Prev" "Next"` + "\n" + `"prev" "next"`).whole_strings
  expect strings.of("Prev") == "Next" and strings.of("prev") == "next"
}

test "a second line is refused just when it would undo the first" {
  spellings = ["prev", "Prev", "PREV", `"prev"`, `"Prev"`, `"PREV"`]
  (first, second) = (spellings[each(0..6)], spellings[each(0..6)])
  lines = [(first, "next"), (second, "last")].map(((word, partner)) => {
    if word.starts_with("\"") { "{word} \"{partner}\"" } else { "{word} {partner}" }
  })

  before = with_table(lines[0])
  var after = copy before
  after.add(lines[1])
  word = first.replace("\"", "")
  partners = [before, after].map(table => {
    if first == word { table.opposites.of(word) } else { table.whole_strings.of(word) }
  })

  is_refused = {
    _ = with_table(lines.join("\n"))
    false
  } catch _ {
    true
  }

  expect is_refused == (partners[0] != partners[1])
}
