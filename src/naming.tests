import ./helpers { built_in, parse }

fn naming() -> Naming {
  Naming { ..Naming(Frozen.of(built_in)), fixed: Set.of(["logo", "play_right"]) }
}

test "a name's words are swapped, unless it or its opposite is kept" {
  expect naming().swap_name("arrow_back") == "arrow_forward"
  name = each("go_back", "go_forward", "is_rtl", "play_right", "play_left", "play_left_x")
  expect naming().swap_name(name) == name
}

test "a string's words are swapped unless it's prose, and its arrows always are" {
  (text, swapped) = each(
    ("margin-left: 8px", "margin-right: 8px"),
    ("icons/ArrowBack.png", "icons/ArrowForward.png"),
    ("LEFT", "RIGHT"),
    ("w", "e"),
    ("w e", "w e"),
    ("← Back", "→ Back"),
    ("Turn left", "Turn left"),
    ("play_right", "play_right"),
  )
  expect naming().swap_string(text) == swapped and naming().swap_string(swapped) == text
}

test "what belongs to a fixed item is fixed" {
  code =
    each("self.logo.x", "logo_x", "logoMarginLeft", "logo[0].x", "items['logo']", "draw(s, logo)")
  expect naming().is_fixed(parse(code))
}

test "what only resembles or mentions a fixed item isn't" {
  code = each("logout.x", "logo_caption.x", "logox", "draw(label, logo.width)")
  expect not naming().is_fixed(parse(code))
}

test "a style's declaration is swapped whatever is around it, and a sentence there isn't" {
  declaration = each("margin-left: 8px", "text-align:left", "float: left")
  around = each(
    "font-family: Arial; $",
    "$; font: 12px Noto Sans",
    "Button \{ $ }",
    "Button \{\n  font: David\n  $\n}",
    `<p style="$">Now Turn left; then go back</p>`,
    "content: 'Go back'; $",
  )
  expect naming().swap_string(around.replace("$", declaration))
    == around.replace("$", declaration.replace("left", "right"))
}

test "swapping a string twice gives it back" (parts: List<u8>) {
  samples = ["left", "Left", "back", "margin-", "Arial", "w", "←", " ", ":", ";", "\{", "\""]
  text = parts.map(part => samples[part % 12]).join("")
  expect naming().swap_string(naming().swap_string(text)) == text
}
