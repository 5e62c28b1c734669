// How a width is spelled. measuring.stet finds the one that goes with an item.
import ./syntax { Expr }
import ./words { capitalized, pieces, words }

// What the advice calls a width that the code never mentions.
pub const usual_width = "width"

// What a width's name ends with, as in label_width.
pub const width_words: List<Text> = [usual_width, "w"]

// What an item's own width may be called, as in label.width.
const width_getters: List<Text> = ["get_width", "getWidth"]
pub const width_names: List<Text> = width_words + width_getters

// Whether this is like icon.width, icon.get_width() or font.width(text).
pub fn is_width(path: Expr) -> Bool {
  if path is :call(callee, [_, ..]) {
    return callee.last_name() is some(name) and not name.starts_with("set") and is_width(callee)
  }

  words(path.last_name() else "").last() is some(word) and width_words.has(word)
}

// Whether this is a call that just reads a width, and so counts as an attribute would.
pub fn is_width_call(expr: Expr) -> Bool { expr is :call(_, []) and is_width(expr) }

// Turns icon_x into icon_width, and getX into getWidth.
pub fn width_name(name: Str, word: Str) -> Text? {
  last = try pieces(name).last()
  stem = name.trim_suffix(last)
  match last {
    "x" => stem + word
    "X" if stem.is_empty() or stem.ends_with("_") => stem + word.upper_ascii()
    "X" => stem + capitalized(word)
    else => none
  }
}

// Unlike tab.width, w and self.tab_width don't say whose they are.
pub fn width_owner(width: Expr) -> Expr? {
  if words(width.last_name() else "") is [_] | ["get", _] { width.owner() } else { none }
}

// Finds the width among the names of a call's values.
pub fn find_width(names: [Text]) -> Size? { names.find_where(name => width_words.has(name)) }

// Lists a width such as parent.width, and the getters that may stand for it.
pub fn with_getters(width: Expr) -> List<Expr> {
  if width is not :attribute(_, _) or width.last_name() != usual_width { return [copy width] }
  [copy width] + width_getters.map(name => width.with_last_name(name))
}
