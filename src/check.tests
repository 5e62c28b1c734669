import random
import ./helpers {
  advice_on, expect_round_trip, findings, findings_in, mirror_image, pair_findings, paired,
  with_fixed_logo,
}
import ./samples

test "these branches mirror each other" {
  (ltr, rtl) = each(
    ("margin_left = 8\nmargin_right = 0", "margin_left = 0\nmargin_right = 8"),
    ("left = 8", "right = 8"),
    ("x = margin", "x = width - margin - item_width"),
    ("x = start_x + 8", "x = start_x - 8"),
    ("x = start_x + 8", "x = width - start_x - 8"),
    ("x = content_left + 8", "x = content_right - 8"),
    ("x += dx", "x = x - dx"),
    ("dx = 2\nx += dx", "dx = -2\nx += dx"),
    ("offset = 2", "offset = -2"),
    ("offset = 2", "offset = 2"),
    (
      "x = max(a.right, b.right) + (8 if wide else 4)",
      "x = min(a.left, b.left) - (8 if wide else 4)",
    ),
    ("direction = 1", "direction = -1"),
    ("draw_english(lang='en')", "draw_hebrew(lang='he')"),
    ("icon.x = (self.width - icon.width) // 2", "icon.x = (self.width - icon.width) // 2"),
    ("for i in r:\n  cell.x = i * cell.width", "for i in r:\n  cell.x = W - (i + 1) * cell.width"),
    ("if box.left <= mouse.x < box.right: hit()", "if box.left < mouse.x <= box.right: hit()"),
    ("back_link.x = 0", "back_link.x = width - back_link.width"),
    ("left_panel.add(a)", "right_panel.add(a)"),
  )
  expect findings(ltr, rtl) == []
}

test "a margin, a sign or an arrow that was copied as it was is found" {
  (code, expected) = each(
    ("margin_left = 8", "margin_right = 8"),
    ("border_left.color = red", "border_right.color = red"),
    ("x += dx", "x -= dx"),
    ("x = start_x + 8", "x = start_x - 8"),
    ("icon = 'arrow_back'", `icon = "arrow_forward"`),
    ("label = '← Back'", `label = "→ Back"`),
  )
  expect findings(code, code) == ["5 not_mirrored: {expected}"]
}

test "a disagreement shows the expression that was expected" {
  expect findings("icon.x = 8", "icon.x = self.width - 8")
    == ["5 disagrees: icon.x = self.width - icon.width - 8"]
  expect findings("margin_left = 8", "margin_left = 9") == ["5 disagrees: margin_right = 8"]
  expect findings("y = 8", "y = -8") == ["5 disagrees: y = 8"]
}

test "a missing counterpart is found in either branch, at any depth" {
  expect findings("a()\nif b:\n  pad_left = 1", "if b: pass\na()\nx += 2")
    == ["5 missing_from_rtl: pad_right = 1", "9 missing_from_ltr: x -= 2"]
  expect findings("a()\na()", "a()") == ["4 missing_from_rtl: a()"]
}

test "calls are aligned by what they're given" {
  expect findings("add(a, pad=1)\nadd(b, pad=2)", "add(b, pad=3)\nadd(a, pad=4)")
    == ["6 disagrees: add(b, pad=2)", "7 disagrees: add(a, pad=1)"]
}

test "a function's name says what it returns" {
  expect findings_in("def icon_x_ltr(): return 8\ndef icon_x_rtl(): return 8")
    == ["2 not_mirrored: return width - 8"]
}

test "Hebrew text stands for any text, but its arrows have to turn" {
  expect findings(
    "add('← Back', side='left')\nadd(f'\{n} items')",
    "add(f'\{n} פריטים')\nadd('חזרה →', side='right')",
  ) == []
  expect findings("add('← Back')", "add('חזרה ←')") == [`5 disagrees: add("→ Back")`]
  expect findings("add('Hi', side='left')", "add('שלום', side='left')")
    == [`5 disagrees: add("Hi", side="right")`]
  expect findings("color = 'red'", "color = 'blue'") == [`5 disagrees: color = "red"`]
}

test "where the names leave it open, the advice follows the code that's there" {
  expect findings("x = a.width\nf(x + a.width)", "pass")[0]
    == "3 missing_from_rtl: x = width - a.width"
  expect findings("x = 8", "x = width - item_width - 9")
    == ["5 disagrees: x = width - item_width - 8"]
  expect findings("x = row_left + 8", "x = row_right + 8") == ["5 disagrees: x = row_right - 8"]
}

// Vertical values.

test "a vertical position may stay with its item, or go to the opposite one" {
  ltr = "left_icon.y = left_label.height + 1\nadd(side=LEFT, y=left_label.top)"
  rtl = each(
    "left_icon.y = 1 + left_label.height\nadd(side=RIGHT, y=left_label.top)",
    "right_icon.y = 1 + right_label.height\nadd(side=RIGHT, y=right_label.top)",
  )
  expect findings_in(paired(ltr, rtl) + "right_icon, right_label") == []
}

test "so may one that's assigned in another way" {
  code = each("top, bottom = span($_panel)", "$_y[i] = $_panel.height", "f(row_y[$])")
  expect findings(code.replace("$", "left"), code.replace("$", each("left", "right"))) == []
}

// These go by lists of their own, so that they don't share a slip with the table or the roles.
test "a horizontal value isn't taken for a vertical or fixed one, whatever it belongs to" {
  owner =
    each("", "top_", "bottom.", "y_axis_", "y_axis.", "vertical_bar_", "logout.", "logo_text_")
  (name, expected) = each(
    ("x", "x = width - "),
    ("centerx", "centerx = width - 8"),
    ("dx", "dx = -8"),
    ("offset_x", "offset_x = -8"),
    ("margin_left", "margin_right = 8"),
    ("right_pad", "left_pad = 8"),
  )
  code = "{owner}{name} = 8"
  found = findings_in(with_fixed_logo(paired(code, code)))
  expect found is [only] and only.starts_with("5 not_mirrored: {owner}{expected}")
}

test "a vertical value is never expected to flip, whatever it belongs to" {
  owner = each("", "left_", "icon.", "x_axis_", "x_axis.", "margin_", "offset.", "right_edge.")
  name =
    each("y", "y2", "dy", "vy", "cy", "centery", "top", "bottom", "baseline", "y_pos", "y_sign")
  code = each("$ = x + pad_left", "$ -= dx", "f($=x + 8)").replace("$", owner + name)
  if code.starts_with("f(") and owner.ends_with(".") { return }
  expect findings("x = 0\n{code}", "x = width\n{code}") == []
  expect findings(code, code.replace(" + ", " - ").replace("-=", "+=")).size == 1
}

test "a vertical or fixed statement that's the same in both branches is never reported" (
  seed: u64,
) {
  set_time_limit(120s)
  var rng = random.new(seed)
  shape =
    samples.pick(edit rng, ["left_icon.y = $", "top -= $", "logo.x = $", "x = $  # mirror: fixed"])
  still = shape.replace("$", samples.still_value(edit rng, shape, 2))
  code = paired("{still}\n{samples.statement(edit rng)}", "{still}\n{samples.statement(edit rng)}")
  found = pair_findings(code + "logo = right_icon  # mirror: fixed")
  expect (code, found.any(finding => finding.line() is 3 | 6)) == (code, false)
}

test "a call that lays something out is mirrored, even if it returns the next y" {
  code = `y = draw(label, x=8, y=y, align="left")`
  mirrored = `y = draw(label, x=width - 8, y=y, align="right")`
  expect findings(code, code) == ["5 not_mirrored: {mirrored}"]
  expect findings(code, mirrored) == []
  expect findings("top = Frame(side=LEFT)", "top = Frame(side=LEFT)").size == 1
}

// Positions in comparisons, rectangles and lists.

test "a position that's tested for equality is mirrored as in any other comparison" {
  expect findings("if icon.right == width: f()", "if icon.left == width: f()")
    == ["5 disagrees: if icon.left == 0:"]
  expect findings("if a.x == b.x: f()", "if a.x + a.width == b.x + b.width: f()") == []
}

test "unless the other side may not be a number, or may be a copy of it" {
  (ltr, rtl) = each(
    ("f(x == None, side == LEFT)\nx = 0", "f(x == None, side == RIGHT)\nx = width"),
    ("f(edge == Edge.LEFT, align != 'left')", "f(edge == Edge.RIGHT, align != 'right')"),
    ("last = x\nx += 1\nf(x != last)", "last = x\nx -= 1\nf(x != last)"),
  )
  expect findings(ltr, rtl) == []
}

test "a rectangle's lower corner is mirrored as its upper one is" {
  expect findings("a.bottomleft = (8, 9)", "a.bottomright = (8, 9)")
    == ["5 disagrees: a.bottomright = (width - 8, 9)"]
}

test "each of a rectangle's nine points goes to its mirror image, however it's spelled" {
  (row, between) = (each("top", "mid", "bottom"), each("", "_"))
  middle = if row == "mid" { "center" } else { "mid{row}" }
  (ltr, rtl) = if each(true, false) {
    (middle, middle)
  } else {
    ("{row}{between}left", "{row}{between}right")
  }

  code = each("a.$ = (@, 9)", "a.get_rect($=(@, 9))")
  expect mirror_image(code.replace("$", ltr).replace("@", "8"))
    == code.replace("$", rtl).replace("@", "width - 8")
}

test "an element of a list of positions is mirrored as any point is, wherever it stands" {
  element = each("col_x[i]", "self.col_x[0]", "colX[i][j]", "col_cx[i + 1]", "y_axis_x[i]")
  code = each(
    "$ = 8",
    "$ += gap",
    "a.x = $",
    "gap = $ - a.right",
    "f($ + 5)",
    "f(x=$)",
    "f($ < 8)",
    "y = $",
  )
  told = mirror_image(code.replace("$", element)).replace(element, "start_x")
  expect findings(code.replace("$", "start_x"), told) == []
}

test "one that a branch has set, in any way, isn't mirrored again where it's read" {
  setter = each(
    "col_x[0] = $",
    "col_x = [$]",
    "col_x = [$] * n",
    "col_x = [$ for n in r]",
    "col_x.append($)",
  )
  (ltr, rtl) = (setter.replace("$", "8") + "\na.left = col_x[i]", setter.replace("$", "width - 8"))
  expect findings(ltr, "{rtl}\na.right = col_x[i]") == []
  expect findings(ltr, "{rtl}\na.right = width - col_x[i]") == ["7 disagrees: a.right = col_x[i]"]
}

test "a slice, or an element of another kind of list, isn't a point" {
  code = each(
    "col_x[1:] = a",
    "scale_x[i] = 2",
    "margin_x[i] = 8",
    "x_labels[i] = 8",
    "x_y[i] = 8",
    "logo_x[i] = 8",
  )
  expect findings_in(with_fixed_logo(paired(code, code))) == []
}

// The order of a sum's terms, and mirroring twice.

test "the order of a sum's terms never changes the verdict" (seed: u64) {
  set_time_limit(120s)
  var rng = random.new(seed)
  start = samples.opening(edit rng)
  var terms =
    List.filled_by(3, _ => samples.pick(edit rng, ["+", "-"]) + samples.expression(edit rng, 1))
  ltr = start + terms.join(" ")
  rng.shuffle(edit terms)
  shuffled = start + terms.join(" ")
  expect (ltr, findings(ltr, shuffled).size) == (ltr, findings(ltr, ltr).size)

  // The program also takes its own advice, for either order.
  advice = advice_on(paired(ltr, "pass"))[0]
  expect (advice, findings(shuffled, advice)) == (advice, [])
}

test "the mirror image of these has the original for its own mirror image" {
  expect_round_trip(
    each(
      "f(icon.left == 0)",
      "f(icon.x != label.x, x == limit)\nx = 1",
      "f(a.left + y - y + 1, pad_left < 0 * y)",
      "dx = -(a < b)",
      "dx = -(1 if c else a < b)",
      "icon.set_x(icon.x() + icon.width)",
      "icon.x = icon.x() - 1",
      "icon.move(icon.get_x() + 1, 0)\na.x = icon.get_x()",
    )
  )
}

// The icon's width is set first, since the mirror image of an earlier icon.x would need it.
fn made_up(edit rng: random.Rng, count: Int) -> List<Text> {
  List
    .filled_by(count, _ => samples.opening(edit rng) + samples.expression(edit rng, 2))
    .sorted_by(statement => not statement.starts_with("icon.width"))
}

test "a branch and its mirror image pass either way round" (seed: u64) {
  set_time_limit(120s)
  var rng = random.new(seed)
  statements = made_up(edit rng, 3)
  expect_round_trip("f()\n" + statements.join("\n"))
}

test "exchanging the branches doesn't change whether they pass" (seed: u64) {
  set_time_limit(120s)
  var rng = random.new(seed)
  code = made_up(edit rng, 2)
  mirrored = mirror_image("f()\n" + code.join("\n")).lines().map(line => Text(line))

  // One line is left as it was, which is a mistake unless it's its own mirror image.
  (a, b) = ("f()\n" + code.join("\n"), (mirrored[..mirrored.size - 1] + [code[1]]).join("\n"))
  expect (a, b, findings(a, b).is_empty()) == (a, b, findings(b, a).is_empty())
}

// Large lines.

test "a position that's chosen from twenty doesn't take minutes to check" {
  code = "x = " + List.filled_by(20, n => "{n * 7} if kind == {n} else ").join("") + "0"
  expect findings(code, code).size == 1
}

test "a choice that's nested in any of its parts is checked quickly, and exactly" {
  shape = each(
    "@ if c@ else $",
    "($) if c@ else @",
    "@ if ($) else a@",
    "a@ + 2 * (b@ if c@ else $)",
    "max(a@, @ if c@ else $)",
    "min(a@, @ - ($))",
  )
  var value = "gap"
  for n in 0..20 { value = shape.replace("@", "{n}").replace("$", value) }
  once = mirror_image("a.left = {value}")
  expect findings("a.left = {value}", once) == []
  expect findings("a.left = {value}", once.replace("gap", "(gap + 1)")).size == 1
}
