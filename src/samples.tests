// Makes up layout code for the generated tests. Each kind of name and of syntax turns up in it.
import random { Rng }

const paths: List<Text> = [
  "x", "icon.x", "label.x", "icon.left", "row.right", "left_icon_x", "start_x", "center_x",
  "mouse.x", "content_left", "dx", "shadow.offset_x", "offset", "margin_left", "padding.right",
  "style['left']", "gap", "width", "w", "icon.width", "right_icon_width", "y", "left_panel.top",
  "logo.x", "logo_x", "total", "back_button.x", "items[i].x", "pos", "padx", "topleft", "flip",
  "col_x[i]",
]

const literals: List<Text> = [
  "0",
  "8",
  "0.5",
  "'left'",
  "'← Back'",
  "'w'",
  "True",
  "icon.x()",
  "row.topright[0]",
  "icon",
  "'margin: 0 1px 0 2px'",
]

// Each $ is a smaller expression.
const shapes: List<Text> = [
  "($ + $)",
  "($ - $)",
  "($ + $ - $)",
  "(-$)",
  "(2 * $)",
  "($ * $)",
  "($ / $)",
  "($ // 2)",
  "($ % $)",
  "int($)",
  "abs($)",
  "math.ceil($)",
  "float($)",
  "(row.left or $)",
  "(($ + $ + $) // 3)",
  "(sum([$, $]) / 2)",
  "max([$, $])",
  "min($ for k in kids)",
  "min($, $)",
  "max($, $)",
  "($ < $)",
  "($ == $)",
  "($ if $ else $)",
  "($, $)",
  "f($, $)",
  "draw(icon, x=$, y=$)",
  "Rect($, $, $, $)",
  "icon.move($, $)",
  "icon.set_x($)",
  "pad(left=$, right=$)",
  "setContentsMargins($, $, $, $)",
  "\{'left': $, 'x': $}",
]

pub fn pick(edit rng: Rng, choices: [Text]) -> Text { choices[rng.below(choices.size)] }

pub fn expression(edit rng: Rng, depth: Int) -> Text {
  if depth == 0 or rng.below(4) == 0 {
    return if rng.below(4) == 0 { pick(edit rng, literals) } else { pick(edit rng, paths) }
  }

  var code = ""
  shape = pick(edit rng, shapes)
  for char in shape.chars {
    if char == '$' { code.add(expression(edit rng, depth - 1)) } else { code.push_char(char) }
  }

  code
}

// A value for a fixed or a vertical statement. A vertical one's isn't a string, and has no arrow,
// no style and nothing that's given a horizontal value by name, since those aren't part of the
// position.
pub fn still_value(edit rng: Rng, statement: Str, depth: Int) -> Text {
  signs = ["←", "margin:", "draw(", "Rect(", "move(", "set_x(", "pad(", "Margins(", "\{"]
  loop {
    code = expression(edit rng, depth)
    if statement.contains("logo") or statement.contains("fixed") { return code }
    if not code.starts_with("'") and not signs.any(sign => code.contains(sign)) { return code }
  }
}

// Returns the start of a statement, which an expression completes.
pub fn opening(edit rng: Rng) -> Text {
  target = pick(edit rng, paths)
  pick(edit rng, ["{target} = ", "{target} = ", "{target} += ", "{target} -= ", "return ", ""])
}

pub fn statement(edit rng: Rng) -> Text { opening(edit rng) + expression(edit rng, 3) }
