import random
import ./helpers { built_in, parse }
import ./samples

fn naming() -> Naming {
  Naming { ..Naming(Frozen.of(built_in)), fixed: Set.of(["logo", "play_right"]) }
}

test "a name's words are swapped, unless it or its opposite is kept" {
  expect naming().swap_name("arrow_back") == "arrow_forward"
  name = each("go_back", "go_forward", "is_rtl", "play_right", "play_left", "play_left_x")
  expect naming().swap_name(name) == name
}

test "a string's words are swapped unless it's prose, and its arrows always are" {
  (text, swapped) = each(
    ("margin-left: 8px", "margin-right: 8px"),
    ("icons/ArrowBack.png", "icons/ArrowForward.png"),
    ("LEFT", "RIGHT"),
    ("w", "e"),
    ("w e", "w e"),
    ("← Back", "→ Back"),
    ("Turn left", "Turn left"),
    ("play_right", "play_right"),
  )
  expect naming().swap_string(text) == swapped and naming().swap_string(swapped) == text
}

test "what belongs to a fixed item is fixed" {
  code =
    each("self.logo.x", "logo_x", "logoMarginLeft", "logo[0].x", "items['logo']", "draw(s, logo)")
  expect naming().is_fixed(parse(code))
}

test "what only resembles or mentions a fixed item isn't" {
  code = each("logout.x", "logo_caption.x", "logox", "draw(label, logo.width)")
  expect not naming().is_fixed(parse(code))
}

test "a style's declaration is swapped whatever is around it, and a sentence there isn't" {
  declaration = each("margin-left: 8px", "text-align:left", "float: left")
  around = each(
    "font-family: Arial; $",
    "$; font: 12px Noto Sans",
    "Button \{ $ }",
    "Button \{\n  font: David\n  $\n}",
    `<p style="$">Now Turn left; then go back</p>`,
    "content: 'Go back'; $",
  )
  expect naming().swap_string(around.replace("$", declaration))
    == around.replace("$", declaration.replace("left", "right"))
}

test "swapping a string twice gives it back" (parts: List<u8>) {
  scraps = ["left", "Left", "back", "margin-", "Arial", "w", "←", " ", ":", ";", "\{", "\""]
  text = parts.map(part => scraps[part % 12]).join("")
  expect naming().swap_string(naming().swap_string(text)) == text
}

test "a style's words turn as its four values are exchanged" {
  (text, swapped) = each(
    ("float: left; margin: 0 1px 0 2px", "float: right; margin: 0 2px 0 1px"),
    ("font: Arial;\nmargin: 0 var(--left)\n0 2px", "font: Arial;\nmargin: 0 2px\n0 var(--right)"),
    ("border-color: red Gray red blue;#left", "border-color: red blue red Gray;#right"),
    (`<p style="margin: 0 1px 0 2px">← Go back`, `<p style="margin: 0 2px 0 1px">→ Go back`),
  )
  expect naming().swap_string(text) == swapped and naming().swap_string(swapped) == text
}

test "swapping a style twice gives it back, whatever is in and around its values" (seed: u64) {
  var rng = random.new(seed)
  openings: List<Text> = ["margin:", "border-color: ", "border-radius: ", "--gap: ", "left: "]
  values: List<Text> = ["0", "1px", "2em", "auto", "Red", "left", "var(--left)", "f(a: b\nc)", "5%"]
  scraps: List<Text> = [
    " ",
    "\n",
    ";",
    ":",
    "\{",
    "}",
    "\"",
    "(",
    ")",
    "/*",
    "*/",
    "!important",
    "%",
    "Go",
    "back",
    "←",
  ]
  var text = ""
  for _ in 0..30 {
    text.add(samples.pick(edit rng, openings))
    for _ in 0..4 {
      text.add(samples.pick(edit rng, [" ", " ", "\n"]) + samples.pick(edit rng, values))
      if rng.below(12) == 0 { text.add(samples.pick(edit rng, scraps)) }
    }

    text.add(samples.pick(edit rng, [";", "\n", "}"]))
    expect naming().swap_string(naming().swap_string(text)) == text
    if rng.below(2) == 0 { text = samples.pick(edit rng, scraps) }
  }
}
