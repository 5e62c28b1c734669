import random
import ./helpers {
  advice_on, expect_round_trip, findings, findings_in, mirror_image, pair_findings, paired,
  with_fixed_logo,
}
import ./samples

test "these branches mirror each other" {
  (ltr, rtl) = each(
    ("margin_left = 8\nmargin_right = 0", "margin_left = 0\nmargin_right = 8"),
    ("left = 8", "right = 8"),
    ("x = margin", "x = width - margin - item_width"),
    ("x = start_x + 8", "x = start_x - 8"),
    ("x = start_x + 8", "x = width - start_x - 8"),
    ("x = content_left + 8", "x = content_right - 8"),
    ("x += dx", "x = x - dx"),
    ("dx = 2\nx += dx", "dx = -2\nx += dx"),
    ("offset = 2", "offset = -2"),
    ("offset = 2", "offset = 2"),
    (
      "x = max(a.right, b.right) + (8 if wide else 4)",
      "x = min(a.left, b.left) - (8 if wide else 4)",
    ),
    ("direction = 1", "direction = -1"),
    ("draw_english(lang='en')", "draw_hebrew(lang='he')"),
    ("icon.x = (self.width - icon.width) // 2", "icon.x = (self.width - icon.width) // 2"),
    ("for i in r:\n  cell.x = i * cell.width", "for i in r:\n  cell.x = W - (i + 1) * cell.width"),
    ("if box.left <= mouse.x < box.right: hit()", "if box.left < mouse.x <= box.right: hit()"),
    ("back_link.x = 0", "back_link.x = width - back_link.width"),
    ("left_panel.add(a)", "right_panel.add(a)"),
  )
  expect findings(ltr, rtl) == []
}

test "a margin, a sign or an arrow that was copied as it was is found" {
  (code, expected) = each(
    ("margin_left = 8", "margin_right = 8"),
    ("border_left.color = red", "border_right.color = red"),
    ("x += dx", "x -= dx"),
    ("x = start_x + 8", "x = start_x - 8"),
    ("icon = 'arrow_back'", `icon = "arrow_forward"`),
    ("label = '← Back'", `label = "→ Back"`),
  )
  expect findings(code, code) == ["5 not_mirrored: {expected}"]
}

test "a disagreement shows the expression that was expected" {
  expect findings("icon.x = 8", "icon.x = self.width - 8")
    == ["5 disagrees: icon.x = self.width - icon.width - 8"]
  expect findings("margin_left = 8", "margin_left = 9") == ["5 disagrees: margin_right = 8"]
  expect findings("y = 8", "y = -8") == ["5 disagrees: y = 8"]
}

test "a missing counterpart is found in either branch, at any depth" {
  expect findings("a()\nif b:\n  pad_left = 1", "if b: pass\na()\nx += 2")
    == ["5 missing_from_rtl: pad_right = 1", "9 missing_from_ltr: x -= 2"]
  expect findings("a()\na()", "a()") == ["4 missing_from_rtl: a()"]
}

test "calls are aligned by what they're given" {
  expect findings("add(a, pad=1)\nadd(b, pad=2)", "add(b, pad=3)\nadd(a, pad=4)")
    == ["6 disagrees: add(b, pad=2)", "7 disagrees: add(a, pad=1)"]
}

test "a statement that either branch marks as fixed is the same in both" {
  (ltr, rtl) = each(
    ("icon = 'right'  # mirror: fixed", "icon = 'right'"),
    ("pad_left = 1", "# mirror: fixed\npad_left = 1"),
    ("draw(\n  x=8,  # mirror: fixed, as clocks are\n)", "draw(x=8)"),
    ("for i in r:\n  x += 1", "for i in r:  # mirror: fixed\n  x += 1"),
  )
  expect findings(ltr, rtl) == []
}

test "a mark covers no other statement, and doesn't excuse a difference" {
  expect findings("x = 1  # mirror: fixed\nx += 2", "x = 1\nx += 2") == ["7 not_mirrored: x -= 2"]
  expect findings("pad_left = 1  # mirror: fixed", "pad_right = 1") == ["5 disagrees: pad_left = 1"]
  expect findings("dx = 1  # mirror: fixed", "pass") == ["3 missing_from_rtl: dx = 1"]
  expect findings("f('# mirror: fixed', dx=1)", "pass")
    == [`3 missing_from_rtl: f("# mirror: fixed", dx=-1)`]
}

test "an item that's marked where it's made is fixed in the whole file" {
  code = "self.clock.x = 8\ndraw(self.clock, x=8)"
  expect findings_in(paired(code, code)).size == 2
  expect findings_in(paired(code, code) + "self.clock = Clock()  # mirror: fixed") == []
}

test "a statement or a pair that's marked ignore isn't compared" {
  expect findings(
    "font = a\ngap = 1",
    "font = b  # mirror: ignore\nshape()  # mirror: ignore\ngap = 1",
  ) == []
  expect findings_in("if rtl:  # mirror: ignore\n  a()\nelse:\n  b()") == []
  expect findings_in("if rtl:\n  a()\nelse:  # mirror: ignore\n  b()") == []
}

test "a function's name says what it returns" {
  expect findings_in("def icon_x_ltr(): return 8\ndef icon_x_rtl(): return 8")
    == ["2 not_mirrored: return width - 8"]
}

test "Hebrew text stands for any text, but its arrows have to turn" {
  expect findings(
    "add('← Back', side='left')\nadd(f'\{n} items')",
    "add(f'\{n} פריטים')\nadd('חזרה →', side='right')",
  ) == []
  expect findings("add('← Back')", "add('חזרה ←')") == [`5 disagrees: add("→ Back")`]
  expect findings("add('Hi', side='left')", "add('שלום', side='left')")
    == [`5 disagrees: add("Hi", side="right")`]
  expect findings("color = 'red'", "color = 'blue'") == [`5 disagrees: color = "red"`]
}

test "a vertical position may stay with its item, or go to the opposite one" {
  ltr = "left_icon.y = left_label.height + 1\nadd(side=LEFT, y=left_label.top)"
  rtl = each(
    "left_icon.y = 1 + left_label.height\nadd(side=RIGHT, y=left_label.top)",
    "right_icon.y = 1 + right_label.height\nadd(side=RIGHT, y=right_label.top)",
  )
  expect findings_in(paired(ltr, rtl) + "right_icon, right_label") == []
}

test "so may one that's assigned in another way" {
  code = each("top, bottom = span($_panel)", "$_y[i] = $_panel.height", "f(row_y[$])")
  expect findings(code.replace("$", "left"), code.replace("$", each("left", "right"))) == []
}

test "a statement that has moved past one that it depends on is found" {
  expect findings("x += 5\nf(x)", "f(x)\nx -= 5") == ["6 out_of_order: x"]
  expect findings("x = 0\nx += 5", "x -= 5\nx = width") == ["6 out_of_order: x"]
  expect findings("x += 1\nf(x)\nx += 2", "x -= 2\nf(x)\nx -= 1") == ["8 out_of_order: x"]
  expect findings("gap = 1\ngap = 2", "gap = 2\ngap = 1") == ["6 out_of_order: gap"]
}

test "so is one that has moved past any other way of setting a name that it uses" {
  setter = each("gap *= 2", "gap, n = f()", "for gap in g: f()", "f(gap := 3)", "gap[0] = 2")
  expect findings("{setter}\npad_left = gap[0]", "pad_right = gap[0]\n{setter}") is [only]
    and only.starts_with("6 out_of_order: gap")
}

test "so is one that has moved past what may skip it" {
  jump = each("if a: return", "if a: continue", "if a: break")
  (ltr, rtl) = each(("b.pad_left = 1", "b.pad_right = 1"), ("draw('←')", "draw('→')"))
  expect findings("{ltr}\n{jump}", "{jump}\n{rtl}") == ["7 skipped: "]
}

test "a jump or a store that makes no difference may be passed" {
  (first, second) = each(
    ("if a: return", "gap = size * 2"),
    ("if a: continue", "if b: continue"),
    ("if kind == 1: return 5", "if kind == 2: return 6"),
    ("pads[a] = 1", "pads[b] = 2"),
  )
  expect findings("{first}\n{second}", "{second}\n{first}") == []
}

test "cases that return may come in any order" {
  expect findings(
    "match side:\n  case 'left': return 1\n  case 'right': return 2",
    "match side:\n  case 'left': return 2\n  case 'right': return 1",
  ) == []
}

test "statements may move where that changes nothing" {
  expect findings("x += 1\nx += 2\nf(x)", "x -= 2\nx -= 1\nf(x)") == []
  expect findings("a.x = 8\na.width = 5", "a.width = 5\na.x = width - a.width - 8") == []
}

test "an assignment with several targets reads all its values before it sets any" {
  expect findings("gap = 2\npad_left = gap", "gap, pad_right = 2, gap") == ["6 out_of_order: gap"]
  expect findings("x = a.left = x + 5", "x = x - 5\na.right = x - 5") != []
  expect findings("a.x, x = x, x + a.width", "x, a.x = x - a.width, x - a.width") == []
}

test "an item can't be placed by a width that it's only given afterward" {
  ltr = each("a.width = 5\na.x = 8", "a.x = 8\na.width = 5")
  expect findings(ltr, "a.x = width - a.width - 8\na.width = 5") == ["6 too_early: a.width"]
}

test "nor may the next item go by the old width in just one branch" {
  expect findings(
    "a.x = 0\nb.x = a.x + a.width\na.width = 5",
    "a.width = 5\na.x = width - a.width\nb.x = a.x - b.width",
  ) == ["9 out_of_order: a.width"]
}

test "a width may be set late if the item is placed again, or both branches go by the old one" {
  (ltr, rtl) = each(
    ("a.x = 8\na.width = 5\na.x = 9", "a.x = W - a.width - 8\na.width = 5\na.x = W - a.width - 9"),
    ("a.x = (W - a.width) / 2\na.width = 5", "a.x = (W - a.width) / 2\na.width = 5"),
  )
  expect findings(ltr, rtl) == []
}

test "a cursor may step before it places an item, instead of after" {
  (place, size) = each(("item.x = x", "item.width"), ("draw(x=x)", "w"), ("draw(item, x)", "w"))
  ltr = "x = 0\nfor item in items:\n  {place}\n  x += {size} + gap"
  start = "x = width\nfor item in items:\n  x -= {size}\n  {place}\n"
  expect findings(ltr, start + "  x -= gap") == []
  expect findings(ltr, start + "  x += gap") != []
  expect findings(ltr, start) != []
}

test "a step isn't put off past a change to its amount" {
  expect findings("x += w\nw = 1", "w = 1\nx -= w") == ["7 out_of_order: w"]
}

test "a step that has moved past what may skip it, or changes its amount, is found" {
  between = each(
    "if a: continue",
    "if a: break",
    "if a: return",
    "for a in b: return a",
    "for a in b: pass\nelse: continue",
    "row[i].width *= 2",
    "i, j = f()",
    "row[j] = a",
    "for i in b: pass",
    "with a as row: pass",
    "if (i := f()): pass",
  )
  (ltr, rtl) = each(("x += $", "x -= $"), ("if b: x += $", "if b: x -= $"))
  code = paired(
    "{ltr}\n{between}".replace("$", "row[i].width"),
    "{between}\n{rtl}".replace("$", "row[i].width"),
  )
  expect findings_in(code + "  global x") == ["{5 + between.lines().size} out_of_order: x"]
}

test "a step may move past what only looks as if it could" {
  between =
    each("for a in b: break", "def f(): return", "f([i for i in b])", "row[0] = a", "j *= 2")
  expect findings("x += row[1] * i\n{between}", "{between}\nx -= row[1] * i") == []
  expect findings("for i in a: x += i\nfor i in b: f()", "for i in b: f()\nfor i in a: x -= i")
    == []
}

test "where the names leave it open, the advice follows the code that's there" {
  expect findings("x = a.width\nf(x + a.width)", "pass")[0]
    == "3 missing_from_rtl: x = width - a.width"
  expect findings("x = 8", "x = width - item_width - 9")
    == ["5 disagrees: x = width - item_width - 8"]
  expect findings("x = row_left + 8", "x = row_right + 8") == ["5 disagrees: x = row_right - 8"]
}

test "the width that a bare x places is found wherever it's written" {
  rtl = each("x = width - item_width - bar_width", "x = width - bar_width - item_width")
  expect findings("x = bar_width", rtl) == []
  expect findings("x = item_width", rtl) == []
}

test "the order of a sum's terms never changes the verdict" (seed: u64) {
  set_time_limit(120s)
  var rng = random.new(seed)
  start = samples.opening(edit rng)
  var terms =
    List.filled_by(3, _ => samples.pick(edit rng, ["+", "-"]) + samples.expression(edit rng, 1))
  ltr = start + terms.join(" ")
  rng.shuffle(edit terms)
  shuffled = start + terms.join(" ")
  expect (ltr, findings(ltr, shuffled).size) == (ltr, findings(ltr, ltr).size)

  // The program also takes its own advice, for either order.
  advice = advice_on(paired(ltr, "pass"))[0]
  expect (advice, findings(shuffled, advice)) == (advice, [])
}

test "a vertical or fixed statement that's the same in both branches is never reported" (
  seed: u64,
) {
  set_time_limit(120s)
  var rng = random.new(seed)
  shape =
    samples.pick(edit rng, ["left_icon.y = $", "top -= $", "logo.x = $", "x = $  # mirror: fixed"])
  still = shape.replace("$", samples.still_value(edit rng, shape, 2))
  code = paired("{still}\n{samples.statement(edit rng)}", "{still}\n{samples.statement(edit rng)}")
  found = pair_findings(code + "logo = right_icon  # mirror: fixed")
  expect (code, found.any(finding => finding.line() is 3 | 6)) == (code, false)
}

test "an item that has an x is moved by its width too" {
  expect findings("icon.move(8, 0)\nf(icon.x())", "icon.move(width - 8, 0)\nf(icon.x())")
    == ["6 disagrees: icon.move(width - icon.width() - 8, 0)"]
}

test "a wrong step that has also moved is told both, so that its advice mends the layout" {
  between = each("if a: continue", "gap *= 2", "gap = 3")
  step = each("x += w + gap", "x = x + w + gap")
  found = findings("{between}\n{step}", "x -= w\n{between}")
  expect found.size == 2 and found.count(finding => finding.contains("out_of_order")) == 1
}

test "so is a statement that would only depend on its place once it's mended" {
  expect findings("a.left = x\nx += 1", "x -= 2\na.right = 5")
    == ["6 disagrees: x -= 1", "7 disagrees: a.right = x", "7 out_of_order: x"]
}

test "the mirror image of these has the original for its own mirror image" {
  expect_round_trip(
    each(
      "f(icon.left == 0)",
      "f(icon.x != label.x, x == limit)\nx = 1",
      "f(a.left + y - y + 1, pad_left < 0 * y)",
      "dx = -(a < b)",
      "dx = -(1 if c else a < b)",
      "icon.set_x(icon.x() + icon.width)",
      "icon.x = icon.x() - 1",
      "icon.move(icon.get_x() + 1, 0)\na.x = icon.get_x()",
    )
  )
}

// The icon's width is set first, since the mirror image of an earlier icon.x would need it.
fn made_up(edit rng: random.Rng, count: Int) -> List<Text> {
  List
    .filled_by(count, _ => samples.opening(edit rng) + samples.expression(edit rng, 2))
    .sorted_by(statement => not statement.starts_with("icon.width"))
}

test "a branch and its mirror image pass either way round" (seed: u64) {
  set_time_limit(120s)
  var rng = random.new(seed)
  statements = made_up(edit rng, 3)
  expect_round_trip("f()\n" + statements.join("\n"))
}

test "exchanging the branches doesn't change whether they pass" (seed: u64) {
  set_time_limit(120s)
  var rng = random.new(seed)
  code = made_up(edit rng, 2)
  mirrored = mirror_image("f()\n" + code.join("\n")).lines().map(line => Text(line))

  // One line is left as it was, which is a mistake unless it's its own mirror image.
  (a, b) = ("f()\n" + code.join("\n"), (mirrored[..mirrored.size - 1] + [code[1]]).join("\n"))
  expect (a, b, findings(a, b).is_empty()) == (a, b, findings(b, a).is_empty())
}

test "a position that's tested for equality is mirrored as in any other comparison" {
  expect findings("if icon.right == width: f()", "if icon.left == width: f()")
    == ["5 disagrees: if icon.left == 0:"]
  expect findings("if a.x == b.x: f()", "if a.x + a.width == b.x + b.width: f()") == []
}

test "unless the other side may not be a number, or may be a copy of it" {
  (ltr, rtl) = each(
    ("f(x == None, side == LEFT)\nx = 0", "f(x == None, side == RIGHT)\nx = width"),
    ("f(edge == Edge.LEFT, align != 'left')", "f(edge == Edge.RIGHT, align != 'right')"),
    ("last = x\nx += 1\nf(x != last)", "last = x\nx -= 1\nf(x != last)"),
  )
  expect findings(ltr, rtl) == []
}

// These go by lists of their own, so that they don't share a slip with the table or the roles.
test "a horizontal value isn't taken for a vertical or fixed one, whatever it belongs to" {
  owner =
    each("", "top_", "bottom.", "y_axis_", "y_axis.", "vertical_bar_", "logout.", "logo_text_")
  (name, expected) = each(
    ("x", "x = width - "),
    ("centerx", "centerx = width - 8"),
    ("dx", "dx = -8"),
    ("offset_x", "offset_x = -8"),
    ("margin_left", "margin_right = 8"),
    ("right_pad", "left_pad = 8"),
  )
  code = "{owner}{name} = 8"
  found = findings_in(with_fixed_logo(paired(code, code)))
  expect found is [only] and only.starts_with("5 not_mirrored: {owner}{expected}")
}

test "a vertical value is never expected to flip, whatever it belongs to" {
  owner = each("", "left_", "icon.", "x_axis_", "x_axis.", "margin_", "offset.", "right_edge.")
  name =
    each("y", "y2", "dy", "vy", "cy", "centery", "top", "bottom", "baseline", "y_pos", "y_sign")
  code = each("$ = x + pad_left", "$ -= dx", "f($=x + 8)").replace("$", owner + name)
  if code.starts_with("f(") and owner.ends_with(".") { return }
  expect findings("x = 0\n{code}", "x = width\n{code}") == []
  expect findings(code, code.replace(" + ", " - ").replace("-=", "+=")).size == 1
}

test "an item is fixed by each way of marking it, and so is all that belongs to it" {
  (marking, item) = each(
    ("clock = C()", "clock"),
    ("self.clock = C()", "self.clock"),
    ("clock: C = C()", "clock"),
    ("clock, dial = f()", "dial"),
    ("self.clock.size = 5", "self.clock"),
    ("left_clock = C()", "left_clock"),
  )
  code = each("$.x = 8", "$.hand.left += 1", "$_x = 8", "$.move(8, 0)", "f($, x=8)", "$[i].x = 8")
    .replace("$", item)
  expect findings_in(paired(code, code) + "{marking}  # mirror: fixed") == []
  expect findings_in(paired(code, code) + marking).size == 1
}

test "a fixed item or a vertical position stays, however it's assigned" {
  code = each(
    "logo.align |= Qt.AlignLeft",
    "logo.x, logo.y = corner('left')",
    "top, bottom = span(pad_left)",
    "row_y[i] = pad_left",
  )
  expect findings_in(with_fixed_logo(paired(code, code))) == []
}

test "marking one item doesn't hide the mistakes of those beside it" {
  marking = each("ui.logo.x = 8", "ui.logo = Logo()", "ui['logo'] = Logo()", "self.x = 0", "x = 0")
  code = paired("ui.icon.x = 8", "ui.icon.x = 8")
  expect findings_in(code + "{marking}  # mirror: fixed") == findings_in(code)
}

test "a mark fixes its item and no other, whatever the two belong to" {
  path = each("$", "self.$", "cls.$", "ui.$", "self.bar.$", "ui['$']", "self['$']", "a.b.c.$")
  (item, other) = each(("clock", "dial"), ("left_clock", "right_clock"))
  marking =
    each("@ = Clock()", "@.x = 8", "@.image = load()", "@['side'] = LEFT", "@, n = Clock(), 1")
  code = each("@.x = 8", "@.hand.left += 1", "@.move(8, 0)", "f(@, x=8)")
  mark = marking.replace("@", path.replace("$", item)) + "  # mirror: fixed"
  counts = [item, other].map(name => {
    line = code.replace("@", path.replace("$", name))
    findings_in(paired(line, line) + mark).size
  })

  expect counts == [0, 1]
}

test "a mark on a position fixes just that one, and not all of its name" {
  (marked, other) = (each("$", "self.$"), each("icon.$ = 8", "f($=8)", "self.icon.$ += 1"))
  name = each("x", "dx", "centerx", "margin_left")
  mark = marked.replace("$", name) + " = 0  # mirror: fixed"
  counts = ["{marked} = 8", other].map(code => {
    findings_in(paired(code.replace("$", name), code.replace("$", name)) + mark).size
  })

  expect counts == [0, 1]
}

test "a mark on an else, or above a decorator, is about that statement" {
  code = "if a: f()\nelse:  # mirror: fixed\n  pad_left = 1"
  expect findings(code, code) == []
  helper = "# mirror: ignore\n@cache\ndef f(): pass\npad_left = 1"
  expect findings(helper, "pad_left = 1") == ["8 not_mirrored: pad_right = 1"]
}

test "a mark on any header, or above it, covers what's inside it and nothing else" {
  shape = each(
    "$if a:",
    "$for a in b:",
    "$while a:",
    "$with a:",
    "$def f():",
    "$@cache\ndef f():",
    "@cache\n$def f():",
    "$@data\nclass A:",
    "if a: f()\n$elif b:",
    "if a: f()\n$else:",
    "for a in b: f()\n$else:",
    "try: f()\n$except E:",
    "try: f()\nexcept E: g()\n$else:",
    "try: f()\nexcept E: g()\n$finally:",
  )
  (mark, is_above) = (each("fixed", "ignore"), each(false, true))
  header = shape.lines().map(line => match line.strip_prefix("$") {
    some(code) => if is_above { "# mirror: {mark}\n{code}" } else { "{code}  # mirror: {mark}" }
    none => Text(line)
  })

  rest = "\n  pad_left = 1\ndx = 1"
  expect findings(header.join("\n") + rest, shape.replace("$", "") + rest) is [only]
    and only.ends_with("dx = -1")
}

test "an elif or an else that's to be ignored needs no counterpart" {
  clause = each("elif b:$\n  g()", "elif b: g()$", "else:$\n  g()", "else: g()$")
  expect findings("if a: f()", "if a: f()\n" + clause.replace("$", "  # mirror: ignore")) == []
}

test "a rectangle's lower corner is mirrored as its upper one is" {
  expect findings("a.bottomleft = (8, 9)", "a.bottomright = (8, 9)")
    == ["5 disagrees: a.bottomright = (width - 8, 9)"]
}

test "each of a rectangle's nine points goes to its mirror image, however it's spelled" {
  (row, between) = (each("top", "mid", "bottom"), each("", "_"))
  middle = if row == "mid" { "center" } else { "mid{row}" }
  (ltr, rtl) = if each(true, false) {
    (middle, middle)
  } else {
    ("{row}{between}left", "{row}{between}right")
  }

  code = each("a.$ = (@, 9)", "a.get_rect($=(@, 9))")
  expect mirror_image(code.replace("$", ltr).replace("@", "8"))
    == code.replace("$", rtl).replace("@", "width - 8")
}

test "a style's margin is mirrored even if its font has a capital" {
  code = `style("font-family: Arial; margin-left: 8px")`
  expect findings(code, code) == ["5 not_mirrored: {code.replace("left", "right")}"]
}

test "a call that lays something out is mirrored, even if it returns the next y" {
  code = `y = draw(label, x=8, y=y, align="left")`
  mirrored = `y = draw(label, x=width - 8, y=y, align="right")`
  expect findings(code, code) == ["5 not_mirrored: {mirrored}"]
  expect findings(code, mirrored) == []
  expect findings("top = Frame(side=LEFT)", "top = Frame(side=LEFT)").size == 1
}

test "a position that's chosen from twenty doesn't take minutes to check" {
  code = "x = " + List.filled_by(20, n => "{n * 7} if kind == {n} else ").join("") + "0"
  expect findings(code, code).size == 1
}

test "a choice that's nested in any of its parts is checked quickly, and exactly" {
  shape = each(
    "@ if c@ else $",
    "($) if c@ else @",
    "@ if ($) else a@",
    "a@ + 2 * (b@ if c@ else $)",
    "max(a@, @ if c@ else $)",
    "min(a@, @ - ($))",
  )
  var value = "gap"
  for n in 0..20 { value = shape.replace("@", "{n}").replace("$", value) }
  once = mirror_image("a.left = {value}")
  expect findings("a.left = {value}", once) == []
  expect findings("a.left = {value}", once.replace("gap", "(gap + 1)")).size == 1
}

test "two loops that have one header may trade places" {
  expect findings(
    "for t in tabs: t.pad_left = 1\nfor t in tabs: t.y = 2",
    "for t in tabs: t.y = 2\nfor t in tabs: t.pad_right = 1",
  ) == []
}

test "a position that's set to a call that it's passed to has just the call mirrored" {
  (ltr, rtl) = each(("x", "x"), ("self.pen_x", "self.pen_x"), ("a.x", "a.x"), ("a.left", "a.right"))
  call = each(
    "f($)",
    "self.draw_ltr('←', $ + 2)",
    "draw(x=$, side=LEFT)",
    "draw(pos=($, y))",
    "f(g($))",
  ).replace("$", ltr)
  start = "{ltr} = 0\n"
  expect mirror_image("{start}{ltr} = {call}").lines()[1]
    == "{rtl} = {mirror_image(start + call).lines()[1]}"
  expect_round_trip(
    "{ltr} = " + each("$", "width - $", "width - a.width - $", "int($)", "$ + 1").replace("$", call)
  )
}

test "a step after such a call turns round" {
  (code, expected) = each(
    ("x = draw_ltr(word, x) + gap", "x = draw_rtl(word, x) - gap"),
    ("x = 2 + draw_ltr(word, x) - pad_left", "x = draw_rtl(word, x) + pad_right - 2"),
    ("a.x = f(a.x) + gap", "a.x = f(a.x) - gap"),
    ("a.left = f(a.left) + c.left - b.right", "a.right = c.right + f(a.right) - b.left"),
    ("x = width - f(x) - gap", "x = gap + width - f(x)"),
  )
  expect mirror_image(code) == expected
  expect_round_trip(code)
}

test "beside another position, or another such call, it's a distance" {
  (code, expected) = each(
    ("x = x + f(x)", "x = x - f(x)"),
    ("x = a.right + f(x) + gap", "x = a.left - f(x) - gap"),
    ("x = f(x) + g(x)", "x = width - f(x) - g(x)"),
    ("x = 2 * f(x)", "x = width - 2 * f(x)"),
  )
  expect mirror_image(code) == expected
}

test "a call that's arithmetic, or that isn't given a position, is mirrored with it" {
  (code, expected) = each(
    ("x = max(x, 8)", "x = min(width - 8, x)"),
    ("x = abs(x)", "x = width - abs(x)"),
    ("x = math.sqrt(x)", "x = width - math.sqrt(x)"),
    ("x = f(gap)", "x = width - f(gap)"),
    ("x = f(lambda x: x)", "x = width - f(lambda x: x)"),
    ("dx = f(dx)", "dx = -f(dx)"),
  )
  expect mirror_image(code) == expected
}

test "an element of a list of positions is mirrored as any point is, wherever it stands" {
  element = each("col_x[i]", "self.col_x[0]", "colX[i][j]", "col_cx[i + 1]", "y_axis_x[i]")
  code = each(
    "$ = 8",
    "$ += gap",
    "a.x = $",
    "gap = $ - a.right",
    "f($ + 5)",
    "f(x=$)",
    "f($ < 8)",
    "y = $",
  )
  told = mirror_image(code.replace("$", element)).replace(element, "start_x")
  expect findings(code.replace("$", "start_x"), told) == []
}

test "one that a branch has set, in any way, isn't mirrored again where it's read" {
  setter = each(
    "col_x[0] = $",
    "col_x = [$]",
    "col_x = [$] * n",
    "col_x = [$ for n in r]",
    "col_x.append($)",
  )
  (ltr, rtl) = (setter.replace("$", "8") + "\na.left = col_x[i]", setter.replace("$", "width - 8"))
  expect findings(ltr, "{rtl}\na.right = col_x[i]") == []
  expect findings(ltr, "{rtl}\na.right = width - col_x[i]") == ["7 disagrees: a.right = col_x[i]"]
}

test "a slice, or an element of another kind of list, isn't a point" {
  code = each(
    "col_x[1:] = a",
    "scale_x[i] = 2",
    "margin_x[i] = 8",
    "x_labels[i] = 8",
    "x_y[i] = 8",
    "logo_x[i] = 8",
  )
  expect findings_in(with_fixed_logo(paired(code, code))) == []
}

fn parameter_findings(ltr: Str, rtl: Str) -> List<Text> {
  findings_in("def place_ltr({ltr}): f()\ndef place_rtl({rtl}): f()")
}

test "defaults that have a direction get the verdict that assignments would" {
  values = [
    "'←'", "'→'", "'חזרה →'", "Qt.AlignLeft", "Qt.AlignRight", "'w'", "Icon('back.png')",
    "f(left=1)", "None",
  ]
  (ltr, rtl) = (values[each(0..9)], values[each(0..9)])
  if ltr == "None" and rtl == "None" { return }
  (name, opposite) =
    each(("icon", "icon"), ("left_icon", "right_icon"), ("left_icon", "left_icon"), ("top", "top"))
  expected = findings_in("def place_ltr(): {name} = {ltr}\ndef place_rtl(): {opposite} = {rtl}")
  expect parameter_findings("{name}={ltr}", "{opposite}={rtl}") == expected
}

test "a default is found wherever its parameter is" {
  shapes = ["$", "a, b=1, $, c=2", "a, $, /, b=1", "*a, b, $, **c"]
  (ltr, rtl) = (shapes[each(0..4)], shapes[each(0..4)])
  expect parameter_findings(ltr.replace("$", "side=LEFT"), rtl.replace("$", "side=LEFT"))
    == ["2 not_mirrored: side = RIGHT"]
}

test "other defaults aren't compared, and nor are those of a marked function" {
  (ltr, rtl) = each(("x=0, pad_left=1", "x=0, pad_left=2"), ("a='←'", "a"), ("a='←'", "b='←'"))
  expect parameter_findings(ltr, rtl) == []
  mark = each("fixed", "ignore")
  expect findings_in("def f_ltr(a='←'): f()\ndef f_rtl(a='←'):  # mirror: {mark}\n  f()") == []
}

fn notes_and_problems(ltr: Str, rtl: Str) -> (Int, Int) {
  found = findings_in(with_fixed_logo(paired(ltr, rtl)))
  notes = found.count(finding => finding.contains("unjudged"))
  (notes, found.size - notes)
}

fn unjudged_shape() -> Str {
  each(
    "@ *= $",
    "@ /= $",
    "@ //= $",
    "@ %= $",
    "for @ in range($): f()",
    "for @ in reversed(range($, 99)): f()",
    "for i, @ in enumerate(range($)): f()",
    "for tab, @ in zip(tabs, range($)): f()",
  )
}

test "a position that can't be judged gets one note whatever it's set to, and needs a counterpart" {
  (name, opposite) =
    each(("x", "x"), ("a.x", "a.x"), ("a.left", "a.right"), ("col_x[0]", "col_x[0]"))
  shape = unjudged_shape()
  (ltr, rtl) =
    (shape.replace("@", name).replace("$", "2"), shape.replace("$", each("2", "width - 2")))
  expect notes_and_problems(ltr, rtl.replace("@", opposite)) == (1, 0)
  expect notes_and_problems(ltr, rtl.replace("@", each("b.x", "gap"))) == (0, 1)
  expect notes_and_problems(ltr, "pass") == (0, 1) and notes_and_problems("pass", ltr) == (0, 1)
}

test "anything else that's set in those ways is compared, and so is what's fixed" {
  code = unjudged_shape().replace("@", each("y", "a.top", "gap", "dx", "scale_x", "logo.x", "x"))
  mark = if code.starts_with("x") or code.contains(" x ") { "# mirror: fixed\n" } else { "" }
  expect notes_and_problems(mark + code.replace("$", "2"), code.replace("$", "2")) == (0, 0)
  expect notes_and_problems(mark + code.replace("$", "2"), code.replace("$", "3")) == (0, 1)
}

test "such a line hides nothing around it or inside it, and may move as others do" {
  ruler = "for x in range(width - 8, width - 99, -10): "
  (ltr, rtl, expected) = each(
    ("a.x *= 2", "a.x = 2 * a.x + a.width - width", (1, 0)),
    ("a.x *= 2", "a.x = 2", (0, 2)),
    ("a.x *= 2", "a.x *= 3  # mirror: ignore", (0, 0)),
    ("a.x *= 2\nb.x *= 3\ngap *= 4", "gap *= 5\nb.x /= 6\na.x *= 7", (2, 1)),
    ("a.x *= 2\nf(a.x)", "f(a.x)\na.x *= 3", (1, 1)),
    ("for x in range(8, 99, 10): tick(x, '←')", "$tick(x, '←')", (1, 1)),
    ("for x in range(8, 99, 10): tick(x + 2)", "$tick(x + 2)", (1, 1)),
    ("for x in range(9): a.left = x", "for x in range(9): a.right = width - x", (1, 0)),
    ("for x in range(8): f(x)\nfor x in range(9): g(x)", "$g(x)\n$f(x)", (2, 0)),
    ("a.x = x\nb.x *= 2\nx += a.width", "x -= a.width\na.x = x\nb.x *= 2", (1, 0)),
  )
  expect notes_and_problems(ltr, rtl.replace("$", ruler)) == expected
}

test "a style's four values have to trade places wherever its string is" {
  line = each(
    `top = Bar("$")`,
    `self.css_top = "$"`,
    `style("$" + top_border)`,
    `y = draw(label, style="$")`,
    `bottom = Bar(style="$; color: {}".format(color))`,
    `style("$; color: %s" % color)`,
    `return {"css": "$"}`,
  )
  ltr = line.replace("$", "padding: 0 12px 0 4px")
  rtl = line.replace("$", "padding: 0 4px 0 12px")
  expect findings(ltr, rtl) == []
  expect findings(ltr, ltr) == ["5 not_mirrored: {rtl}"]
}

test "so they do in a parameter's default" {
  code = "def row_ltr(css='margin: 0 1px 0 2px'): f(css)\ndef row_rtl(css='margin: $'): f(css)"
  expect findings_in(code.replace("$", "0 2px 0 1px")) == []
  expect findings_in(code.replace("$", "0 1px 0 2px"))
    == [`2 not_mirrored: css = "margin: 0 2px 0 1px"`]
}

test "so they do in a string that's translated" {
  ltr = `f("<p style='padding: 0 1px 0 2px; margin: 0 3px 0 4px'>Hello</p>")`
  rtl = `f("<p style='margin: 0 4px 0 3px; padding: $'>שלום</p>")`
  expect findings(ltr, rtl.replace("$", "0 2px 0 1px")) == []
  expect findings(ltr, rtl.replace("$", each("0 1px 0 2px", "0 1px")))
    == [`5 disagrees: f("<p style='padding: 0 2px 0 1px; margin: 0 4px 0 3px'>Hello</p>")`]
}

test "a fixed style keeps its four values" {
  code = each("f('margin: 0 1px 0 2px')  # mirror: fixed", "logo.css = 'margin: 0 1px 0 2px'")
  expect findings_in(with_fixed_logo(paired(code, code))) == []
}
