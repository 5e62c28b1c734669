// Decides which names and strings change in a mirror, and which items are fixed.
import unicode
import ./source { Module }
import ./styles { with_values_exchanged }
import ./syntax { Expr, Statement, all_actions }
import ./vocabulary { Vocabulary }
import ./words { capitalized, is_capitalized, is_word, pieces, words }

// The table, with what one file adds to it.
pub data Naming {
  vocabulary: Frozen<Vocabulary>,
  kept: Set<Text>,
  fixed: Set<Text>,  // These are fixed whatever they belong to.
  fixed_parts: List<Part> = [],
}

// A name that's only fixed under one owner, as logo is in bar.logo, or under none.
pub data Part { owner: Text?, name: Text }

pub fn Naming.new(vocabulary: Frozen<Vocabulary>) -> Naming {
  Naming { vocabulary, kept: vocabulary.kept, fixed: vocabulary.fixed }
}

// The naming for a file's pairs, or for its layouts. Each then keeps its own lone items.
pub fn Naming.of_file(module: Module, vocabulary: Frozen<Vocabulary>) -> Naming {
  var naming = Naming(vocabulary)
  for path in module.fixed_items { naming.fix(path) }
  naming
}

// Keeps the names of the objects, such as back_link, that the file has no opposite of. They're the
// same object in both layouts.
pub fn Naming.keep_lone_items(edit self, module: Module, statements: [Statement]) {
  names = Set.of(module.names)
  var items = List<Text>()
  for action in all_actions(statements) {
    for part in action.parts() {
      part.walk(expr => {
        if expr is :attribute(:variable(item) | :attribute(_, item), _)
            and not names.has(@swap_name(item))
            and not @has_only_layout_words(item) {
          items.push(item)
        }
      })
    }
  }

  @kept.extend(items)
}

// Fixes the item at a path. Many items have an x, so that's only fixed where it's marked.
fn Naming.fix(edit self, path: [Text]) {
  [.., name] = path else panic("a path has a name")
  owner: Text? = path.get(path.size - 2)
  is_measure = @has_only_layout_words(name)
    and words(name).any(word => @vocabulary.kind(word) is some(:position | :edge | :offset))
  if owner is none | some("self" | "cls") and not is_measure {
    _ = @fixed.add(name)
  } else {
    @fixed_parts.push(Part { owner, name })
  }
}

// A name keeps its words if either it or its opposite has to, so that swapping twice undoes it.
pub fn Naming.swap_name(self, name: Str) -> Text {
  swapped = @vocabulary.opposites.swap(name)
  if swapped == name or @is_kept(name) or @is_kept(swapped) { name } else { swapped }
}

fn Naming.is_kept(self, name: Str) -> Bool { @kept.has(name) or @is_fixed_name(name) }

// The table's names for the values of a function or a tuple. Opposites share an entry.
pub fn Naming.names_of_values(self, context: Str) -> List<Text>? {
  (name, opposite) = (Text(context), @swap_name(context))
  table = @vocabulary.value_names
  if name < opposite {
    table.get(name) else table.get(opposite)
  } else {
    table.get(opposite) else table.get(name)
  }
}

// Whether the table explains each word of a name. So border_left is part of a layout, and isn't an
// object.
pub fn Naming.has_only_layout_words(self, name: Str) -> Bool {
  words(name).all(word => @vocabulary.kind(word) is not none)
}

// In a sentence only the arrows turn, since "Back" still means back.
pub fn Naming.swap_string(self, text: Str, is_continued: Bool = false) -> Text {
  whole = @vocabulary.whole_strings
  swapped = if whole.of(text) != text {
    whole.of(text)
  } else {
    // Values that move have no say in what's prose, or a second swap might not undo the first.
    stretches = with_values_exchanged(text, is_continued)
    has_prose = stretches.any(stretch => not stretch.is_value and is_prose(stretch.text))
    parts = stretches.map(stretch => if stretch.is_value {
      @vocabulary.opposites.swap(stretch.text)
    } else {
      @swap_sections(stretch.text, has_prose)
    })

    joined = parts.join("")
    if whole.of(joined) == joined { joined } else { Text(text) }
  }

  if @is_fixed_string(text) or @is_fixed_string(swapped) { text } else { swapped }
}

// "w" means west, even where an item called w is fixed.
fn Naming.is_fixed_string(self, text: Str) -> Bool { text != "w" and @fixed.has(text) }

fn Naming.swap_sections(self, text: Str, has_prose: Bool) -> Text {
  parts = sections(text).flat_map(section => {
    keeps_words = if is_declaration(section) { is_prose(section) } else { has_prose }
    pieces(section).map(piece => if keeps_words and is_word(piece) {
      Text(piece)
    } else {
      @vocabulary.opposites.of(piece)
    })
  })

  parts.join("")
}

// Cuts a string after each character that a style's declaration may follow.
fn sections(text: Str) -> List<Str> {
  var found = List<Str>(), start = 0
  for at, byte in text.bytes {
    if byte is ';' | '{' | '"' | '\n' {
      found.push(text[start..at + 1])
      start = at + 1
    }
  }

  found.push(text[start..])
  found
}

// Whether it begins as `margin-left: 8px` does.
fn is_declaration(section: Str) -> Bool {
  (property, value) = section.cut(':')
  value is not none and property.words().count() == 1 and property == unicode.lower(property)
}

// Whether it has a capitalized word that isn't part of a longer name.
fn is_prose(text: Str) -> Bool {
  text.words().any(chunk => {
    pieces(chunk).filter(is_word) is [word]
      and word == capitalized(unicode.lower(word))
      and word != unicode.upper(word)
  })
}

// Whether this names a fixed item, or one of its measures, as logo_x does.
pub fn Naming.is_fixed_name(self, name: Str) -> Bool {
  claim if @fixed.has(name) { result }
  claim if result { @fixed.any(item => name.starts_with(item)) }

  @fixed.has(name) or @fixed.any(item => {
    name.strip_prefix(item) is some(rest)
      and (rest.starts_with("_") or is_capitalized(rest))
      and words(rest).all(word => @vocabulary.kind(word) is not none)
  })
}

// Whether a path such as self.logo.x or items["logo"].x goes through a fixed item. Only claims use
// this, so that they don't share a slip with the code below.
pub spec fn goes_through(path: Expr, naming: Naming) -> Bool {
  match path {
    :variable(name) => naming.fixed.has(name)
      or naming.fixed_parts.any(part => part.name == name and part.owner is none)
    :attribute(owner, name) | :entry(owner, name) => naming.fixed.has(name)
      or goes_through(owner, naming)
      or (owner is :variable(before) | :attribute(_, before) | :entry(_, before)
        and naming.fixed_parts.any(part => part.name == name and part.owner == before))
    :call(callee, _) => goes_through(callee, naming)
    else => false
  }
}

// Whether this is a plain path, none of whose names so much as begins with a fixed item's.
pub spec fn is_clear_of(path: Expr, naming: Naming) -> Bool {
  match path {
    :variable(name) => is_clear_name(name, naming)
    :attribute(owner, name) | :entry(owner, name) =>
      is_clear_name(name, naming) and is_clear_of(owner, naming)
    else => false
  }
}

spec fn is_clear_name(name: Str, naming: Naming) -> Bool {
  not naming.fixed.any(item => name.starts_with(item))
    and not naming.fixed_parts.any(part => part.name == name)
}

// Whether this is a fixed item, something that belongs to one, or a call that's given one.
pub fn Naming.is_fixed(self, expr: Expr) -> Bool {
  claim if goes_through(expr, self) { result }
  claim if is_clear_of(expr, self) { not result }
  claim if expr is :group(_, _) { not result }

  match expr {
    :variable(name) => @is_fixed_name(name) or @is_fixed_part(expr)
    :attribute(owner, name) | :entry(owner, name) =>
      @is_fixed_name(name) or @is_fixed_part(expr) or @is_fixed(owner)
    :call(callee, arguments) =>
      @is_fixed(callee) or arguments.any(argument => @is_fixed_item(argument.value))
    else => expr.indexed() is some(list) and @is_fixed(list)
  }
}

fn Naming.is_fixed_item(self, expr: Expr) -> Bool {
  if expr is :string(text, _) { return @is_fixed_string(text) }
  @is_fixed_part(expr) or (expr.last_name() is some(name) and @fixed.has(name))
}

pub fn Naming.is_fixed_part(self, path: Expr) -> Bool {
  match path {
    :variable(name) => @fixed_parts.any(part => part.name == name and part.owner is none)
    :attribute(owner, name) | :entry(owner, name) => owner is :variable(before)
        | :attribute(_, before)
        | :entry(_, before)
      and @fixed_parts.any(part => part.name == name and part.owner == before)
    else => false
  }
}

// Keeping or fixing names never stops a second swap from undoing the first.
pub proof fn swaps_back(naming: Naming, name: Str) {
  spec opposites = naming.vocabulary.opposites
  claim if naming.swap_name(name) returns once {
    if naming.swap_name(once) returns twice {
      if opposites.swap(opposites.swap(name)) == name { twice == name }
    }
  }
}
