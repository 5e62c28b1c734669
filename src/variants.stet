// The ways in which a statement may differ from its mirror image and still be right.
import unicode
import ./algebra { action_key }
import ./frame { Frame }
import ./mirror { gathered, is_sideways }
import ./styles { only_four_values, spelling_among }
import ./syntax { Action, Expr }
import ./words { is_word, pieces }
import ./wrappers { wrapper }

// Whether `actual` is `expected`, or differs from it only in the ways below.
pub fn is_variant(frame: Frame, expected: Action, actual: Action) -> Bool {
  claim if expected == actual { result }

  action_key(expected) == action_key(actual)
    or is_translation(frame, expected, actual)
    or is_translation(frame, with_vertical_items_swapped(frame, expected), actual)
    or is_regrouped(frame, expected, actual)
}

// What's added to a wrapped position may be written inside the wrapper or outside it.
fn is_regrouped(frame: Frame, expected: Action, actual: Action) -> Bool {
  actual.parts().any(has_wrapper)
    and is_translation(
      frame,
      expected.map_parts(part => gathered(frame, part)),
      actual.map_parts(part => gathered(frame, part)),
    )
}

fn has_wrapper(expr: Expr) -> Bool { wrapper(expr) is not none or expr.parts().any(has_wrapper) }

// A vertical position never flips, but the item that it belongs to may be the opposite one. So
// left_icon.y may either stay, or be right_icon.y.
pub fn with_vertical_items_swapped(frame: Frame, action: Action) -> Action {
  is_vertical = are_vertical_targets(frame, action.targets())
  action.map_parts(part => swap_within(frame, part, is_vertical))
}

// The same for just an assignment's target.
pub fn with_vertical_target_swapped(frame: Frame, target: Expr) -> Expr {
  swap_within(frame, target, are_vertical_targets(frame, target.unpacked()))
}

fn are_vertical_targets(frame: Frame, targets: [Expr]) -> Bool {
  not targets.is_empty()
    and targets.all(target => frame.role_of_target(target.without_indexes()) == :vertical)
}

fn swap_within(frame: Frame, expr: Expr, is_inside: Bool) -> Expr {
  if frame.naming.is_fixed(expr) { return expr }
  is_vertical =
    (is_inside and not is_sideways(frame, expr)) or frame.is_vertical(expr.without_indexes())
  rest = expr.map_parts(part => swap_within(frame, part, is_vertical))
  if is_vertical and rest is :variable(name) | :attribute(_, name) | :entry(_, name) {
    return rest.with_last_name(frame.naming.swap_name(name))
  }

  rest
}

// Whether they agree, given that a string in Hebrew stands for any that has the same arrows,
// and the same styles of four values.
fn is_translation(frame: Frame, expected: Action, actual: Action) -> Bool {
  var untranslated = Set<Text>()
  for part in actual.parts() {
    part.walk(expr => if expr is :string(text, _) and not is_hebrew(text) {
      _ = untranslated.add(text)
    })
  }

  wordless_key(frame, expected, untranslated) == wordless_key(frame, actual, untranslated)
}

// A statement and its translation have the same one of these, though others may too. The strings
// among `kept` keep their wording.
pub fn wordless_key(frame: Frame, action: Action, kept: Set<Text> = Set()) -> Text {
  action_key(action.map_parts(part => map_strings(part, (text, is_continued) => {
    spelling_among(kept, text, is_continued) else without_wording(frame, text, is_continued)
  })))
}

fn map_strings(expr: Expr, change: fn(Str, Bool) -> Text) -> Expr {
  :string(text, is_continued) = expr else return expr.map_parts(part => map_strings(part, change))
  :string(change(text, is_continued), is_continued)
}

fn is_hebrew(text: Str) -> Bool {
  text.char_list().any(char => unicode.script(char) == :hebrew)
}

// Leaves just a string's arrows and its four values. The letter that's put before them keeps the
// result apart from any string that isn't in Hebrew.
fn without_wording(frame: Frame, text: Str, is_continued: Bool) -> Text {
  opposites = frame.naming.vocabulary.opposites
  arrows = pieces(text).filter(piece => not is_word(piece) and opposites.of(piece) != piece)
  "א" + arrows.sorted().join("") + only_four_values(text, is_continued)
}
