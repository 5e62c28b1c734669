import random
import ./algebra { action_key, tidy_action }
import ./helpers { frame_of, parse_action, parse_block }
import ./printing { print_action }
import ./samples

fn mirrored(code: Str) -> Text {
  print_action(tidy_action(mirror(frame_of(code), parse_action(code))))
}

test "each statement has this mirror image, and mirroring that gives it back" {
  (code, expected) = each(
    ("margin_left = pad_right + 8", "margin_right = pad_left + 8"),
    ("style['padding-left'] = 8", `style["padding-right"] = 8`),
    (
      "icon = load('arrow_back.png', Qt.AlignLeft)",
      `icon = load("arrow_forward.png", Qt.AlignRight)`,
    ),
    ("x = margin", "x = width - margin"),
    ("icon.x = 8", "icon.x = width - icon.width - 8"),
    ("label.x = icon.x + icon.width + gap", "label.x = icon.x - gap - label.width"),
    ("icon.left = row.left + 8", "icon.right = row.right - 8"),
    ("icon.x = max(icon.x, 0)", "icon.x = min(width - icon.width, icon.x)"),
    ("x += icon.width + gap", "x -= icon.width + gap"),
    ("x = (a.left if is_left else b.left) + 1", "x = a.right - 1 if is_right else b.right - 1"),
    ("x = None if hidden else 8", "x = None if hidden else width - 8"),
    ("x -= 1", "x += 1"),
    ("shadow.offset_x = depth", "shadow.offset_x = -depth"),
    ("gap = b.left - a.right", "gap = a.left - b.right"),
    ("text(x + 5, y + 5)", "text(x - 5, y + 5)"),
    ("text(b.left - a.right, x * zoom)", "text(a.left - b.right, x * zoom)"),
    ("draw(x=8, width=w, align='left')", `draw(x=width - w - 8, width=w, align="right")`),
    ("icon.move(8, icon.width())", "icon.move(width - icon.width() - 8, icon.width())"),
    ("icon.set_x(8)", "icon.set_x(width - 8)"),
    ("setContentsMargins(1, 2, 3, 4)", "setContentsMargins(3, 2, 1, 4)"),
    ("pack(padx=(8, 0), anchor='w')", `pack(padx=(0, 8), anchor="e")`),
    ("box.topleft = (8, 8)", "box.topright = (width - 8, 8)"),
    ("margin = \{'left': 8, 'top': 2}", `margin = {"right": 8, "top": 2}`),
    ("Text(rtl=False, x=None)", "Text(rtl=True, x=None)"),
    ("if mouse_x < 10: pass", "if mouse_x > width - 10:"),
    ("if side == LEFT: pass", "if side == RIGHT:"),
  )
  expect mirrored(code) == expected
  (frame, action) = (frame_of(code), parse_action(code))
  expect action_key(mirror(frame, mirror(frame, action))) == action_key(action)
}

test "what's vertical or fixed doesn't change" {
  code = each(
    "y = top + margin_left",
    "left_icon.top -= x",
    "draw(y + pad_left, y=left_panel.bottom)",
    "icon.set_y(x + 1)",
    "if y > top + pad_left:",
    "logo.x = 8",
    "self.logo.margin_left += 8",
    `canvas.draw(logo, x=8, align="left")`,
    "draw(logo_x=8)",
  )
  expect mirrored(if code.ends_with(":") { "{code} pass" } else { Text(code) }) == code
}

test "an item beside a fixed one goes to the mirror image of its place" {
  expect mirrored("x = logo.x + 8") == "x = width - logo.x - 8"
}

fn with_each_reading(code: Str, check: fn(Frame)) {
  frame = frame_of(code)
  for reading in frame.readings() { check(Frame { ..frame, reading }) }
}

test "mirroring twice gives back an equivalent of the original" (seed: u64) {
  set_time_limit(120s)
  var rng = random.new(seed)
  code = List.filled_by(4, _ => samples.statement(edit rng)).join("\n")
  block = parse_block(code)
  with_each_reading(
    code,
    frame => for statement in block {
      action = statement.action
      twice = mirror(frame, mirror(frame, action))
      expect (print_action(action), action_key(twice)) == (print_action(action), action_key(action))
    },
  )
}

test "so it does whatever is added to a call that returns the next position" (seed: u64) {
  set_time_limit(120s)
  var rng = random.new(seed)
  start = samples.pick(edit rng, ["@ = f(@) + ", "@ = -f(@) + ", "@ = f(@) + g(@) - g(@) - "])
  code = start.replace("@", samples.pick(edit rng, ["x", "icon.x", "icon.left"]))
    + samples.expression(edit rng, 2)
  action = parse_action(code)
  with_each_reading(code, frame => {
    expect (code, action_key(mirror(frame, mirror(frame, action)))) == (code, action_key(action))
  })
}

test "a target's opposite is what the mirror image of its assignment sets" (seed: u64) {
  var rng = random.new(seed)
  code = samples.opening(edit rng) + samples.expression(edit rng, 1)
  actions = parse_block(code).map(statement => statement.action)
  with_each_reading(
    code,
    frame => for action in actions {
      expect action.target().map(target => opposite(frame, target))
        == mirror(frame, action).target()
    },
  )
}

test "sums that differ only in order have mirror images that agree" (seed: u64) {
  set_time_limit(120s)
  var rng = random.new(seed)
  start = samples.opening(edit rng)
  var terms =
    List.filled_by(4, _ => samples.pick(edit rng, ["+", "-"]) + samples.expression(edit rng, 1))
  code = start + terms.join(" ")
  rng.shuffle(edit terms)
  (a, b) = (parse_action(code), parse_action(start + terms.join(" ")))
  with_each_reading(code, frame => {
    expect (code, action_key(mirror(frame, a))) == (code, action_key(mirror(frame, b)))
  })
}

test "no value flips on its way to a vertical position or a fixed item" (seed: u64) {
  var rng = random.new(seed)
  shape =
    samples.pick(edit rng, ["y = $", "icon.top -= $", "draw(y=$)", "logo.x = $", "draw(logo, x=$)"])
  code = shape.replace("$", samples.still_value(edit rng, shape, 3))
  action = parse_action(code)
  with_each_reading(code, frame => { expect mirror(frame, action) == action })
}

test "nor does it in any other kind of assignment" (seed: u64) {
  var rng = random.new(seed)
  targets: List<Text> = [
    "y", "left_icon.top", "row_y[i]", "a.dy[i][0]", "logo.x", "logo[i].pad_left",
  ]
  shape = samples.pick(edit rng, [
    "@ = $",
    "@ += $",
    "@ *= $",
    "@ //= $",
    "@ |= $",
    "@, bottom = f($)",
    "[logo_x, @] = $",
    "f(y := $)",
    "for @ in $: pass",
    "with f($) as @: pass",
  ])
  start = shape.replace("@", samples.pick(edit rng, targets))
  code = start.replace("$", samples.still_value(edit rng, start, 2))
  action = parse_action(code)
  with_each_reading(code, frame => { expect (code, mirror(frame, action)) == (code, action) })
}

test "a call or an arrow has one mirror image, whether or not it's beside something vertical" {
  code = each(
    "draw(label, x=8, y=y)",
    "text(dx=2)",
    "row(margin_left=gap)",
    `Frame(side="left")`,
    "Label(align=Qt.AlignLeft)",
    `Button("← Back")`,
    "canvas.move_to(8, y)",
    "label.set_x(8)",
    "draw(pos=(8, y))",
    `style({"margin-left": 8})`,
  )
  around = each(
    "y = $",
    "y += $ + left_icon.height",
    "bottom = wrap($)",
    "(top, bottom) = $",
    "bar(bottom=$)",
    "f(y + $)",
    "f(y + $ > height)",
    "f((y := $))",
  )
  expect mirrored(code) != code
  expect mirrored(around.replace("$", code)) == around.replace("$", mirrored(code))
}

expect mirrored(`y_axis_side = "left"`) == `y_axis_side = "right"`

test "a value that's a call's x isn't also the item that it places" {
  frame = frame_of("move(start, 0)\nf(start.width)")
  expect print_action(tidy_action(mirror(frame, parse_action("move(start, 0)"))))
    == "move(width - start, 0)"
}

test "mirroring twice gives a call back, wherever an item is among its values" {
  shape =
    each("Rect(1, 2, 3, 0)", "move(1, 2)", "label.move(1, 2)", "f(1, 2, x=3)", "f(1, x=2, w=3)")
  var code = Text(shape)
  for place in ["1", "2", "3"] { code = code.replace(place, each("icon", "8", "a < b")) }
  (frame, action) = (frame_of("{code}\nf(icon.width, label.width)"), parse_action(code))
  expect action_key(mirror(frame, mirror(frame, action))) == action_key(action)
}

test "mirroring twice gives a call back, even if its width may be a dict" {
  code = "Rect(8, 0, a if c else \{'x': 1}, 0)"
  (frame, action) = (frame_of(code), parse_action(code))
  expect action_key(mirror(frame, mirror(frame, action))) == action_key(action)
}
