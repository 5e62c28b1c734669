import ./helpers { advice_on, paired, with_fixed_logo }

fn in_loops(ltr: Str, rtl: Str) -> Text {
  paired(
    "for tab in tabs:\n{ltr}".replace("\n", "\n  "),
    "for tab in tabs:\n{rtl}".replace("\n", "\n  "),
  )
}

test "however a loop assigns its item's place, only a call that mentions the item may take its left edge" {
  // At each $, x is the tab's left edge in both branches.
  (ltr, rtl, size) = each(
    ("tab.x = x\n$\nx += @", "x -= @\ntab.x = x\n$", "tab.width"),
    ("$\ntab.left = x\nx += @", "x -= @\n$\ntab.right = x + @", "tab.width"),
    ("tab.left = x\n$\nx += @", "x -= @\ntab.right = x + @\n$", "w"),
    ("tab.rect.x = x\n$\nx += @", "x -= @\ntab.rect.x = x\n$", "tab.rect.width"),
    ("tab.pos.x = x\n$\nx += @", "x -= @\ntab.pos.x = x + @\n$", "tab.width"),
    ("tab.pos = (x, 0)\n$\nx += @", "x -= @\ntab.pos = (x, 0)\n$", "tab.width"),
    ("if a: tab.x = x\nif b: $\nx += @", "x -= @\nif a: tab.x = x\nif b: $", "tab.width"),
    (
      "tab.x = x\nif a:\n  $\n  x += @ + 1",
      "tab.x = x - @\nif a:\n  x -= @\n  $\n  x -= 1",
      "tab.width",
    ),
    ("x = tab.slot\ntab.x = x\n$", "x = width - tab.slot - @\ntab.x = x\n$", "tab.width"),
  )
  call = each(
    "line(x)",
    "self.line(x, 0)",
    "a = Line(x)",
    "draw(tab, x)",
    "tab.draw(x)",
    "draw(tab.icon, x)",
  )
  (left, right) = (ltr.replace("@", size).replace("$", call), rtl.replace("@", size))
  for_copy = advice_on(in_loops(left, right.replace("$", call)))
  if call.contains("tab") {
    expect for_copy == []
  } else {
    mended = call.replace("x", "x + {size}")
    expect for_copy.map(line => line.replace("{size} + x", "x + {size}")) == [mended]
    expect advice_on(in_loops(left, right.replace("$", mended))) == []
  }
}

test "the loop may be around the branches" {
  code = """
    for tab in tabs:
      if rtl: x -= tab.width; tab.x = x; line(x); x -= gap
      else: tab.x = x; line(x); x += tab.width + gap
    """
  expect advice_on(code) == ["line(x + tab.width)"]
}

test "a bare x may be either edge if the loop doesn't assign its item's place" {
  (ltr, rtl) = each(
    ("tab.move(x, 0)", "tab.move(x, 0)"),
    ("tab.y = 4", "tab.y = 4"),
    ("tab.dot.left = x", "tab.dot.right = x + tab.width"),
    ("dot.left = x", "dot.right = x + tab.width"),
  )
  start = "for tab in tabs: tab.x = tab.x\nfor tab in tabs:"
  expect advice_on(
    paired("{start} {ltr}; line(x); x += tab.width", "{start} x -= tab.width; {rtl}; line(x)")
  ) == []
}

test "nor is what's vertical or fixed told to change its bare x" {
  code =
    each("tab.y = curve(x)", "draw(tab, y=curve(x))", "a = f(logo, x)", "f(x)  # mirror: fixed")
  loops = in_loops("tab.x = x\n{code}\nx += tab.width", "x -= tab.width\ntab.x = x\n{code}")
  expect advice_on(with_fixed_logo(loops)) == []
}

test "a point beside an x that's a left edge has a mirror image that gives it back" {
  (a, b) = each(("x", "x + tab.width"), ("x - 5", "x + tab.width + 5"))
  (ltr, rtl) = each((a, b), (b, a))
  expect advice_on(
    in_loops("x = 8\ntab.x = x\nline({ltr})", "x = width - tab.width - 8\ntab.x = x\nline({rtl})")
  ) == []
}

// A loop's steps around a line #, and the tab's left and right edges on that line.
const right_to_left_rows: List<(Text, Text, Text)> = [
  ("x -= tab.width\n#\nx -= gap", "x", "x + tab.width"),
  ("#\nx -= tab.width + gap", "x - tab.width", "x"),
  ("#\nx = x - gap\nx = x - tab.width", "x - tab.width", "x"),
]

test "a loop that draws its item at the left edge passes, however it steps and passes x" {
  (rtl, left_edge, _) = each(right_to_left_rows)
  call = each("blit(tab.image, @)", "if tab.is_on: r = tab.draw(@)", "box(@)").replace(
    "@",
    each("$, y", "($, y)", "((y, $), 1)", "dest=($, y)", "(int($), y)", "(float($), y)"),
  )
  ltr = "{call.replace("$", "x")}\nx += tab.width + gap"
  expect advice_on(in_loops(ltr, rtl.replace("#", call.replace("$", left_edge)))) == []

  wrong = call.replace("$", "{left_edge} - {each("1", "gap", "tab.width", "icon.width")}")
  expect advice_on(in_loops(ltr, rtl.replace("#", wrong))).size == 1
}

test "an x in a tuple gets the verdict that it would by itself" {
  (rtl, left_edge, right_edge) = each(right_to_left_rows)
  (call, edge) = (each("line(@)", "draw(tab, @)"), each([left_edge, right_edge]))
  line = each([Text(call), "tab.x = ~\n{call}"])
  counts = ["$, y", "($, y)"].map(values => {
    code = line.replace("@", values)
    ltr = code.replace("$", "x").replace("~", "x") + "\nx += tab.width + gap"
    advice_on(in_loops(ltr, rtl.replace("#", code.replace("$", edge).replace("~", left_edge)))).size
  })

  is_wrong = line == "tab.x = ~\nline(@)" and edge == left_edge
  expect counts == (if is_wrong { [1, 1] } else { [0, 0] })
}

test "so it does where x is the item's left edge in both branches" {
  (ltr, rtl) =
    ("x = 8\ntab.x = x\nline((x, y))", "x = width - tab.width - 8\ntab.x = x\nline((x, y))")
  expect advice_on(in_loops(ltr, rtl)) == ["line((tab.width + x, y))"]
}

test "only the width of the item that x is about to step over may be taken off" {
  (ltr, rtl, expected) = each(
    (
      "f(tab, x)\nx += tab.width + b.width",
      "f(tab, x - b.width)\nx -= tab.width + b.width",
      "f(tab, x)",
    ),
    ("x += tab.width; f(tab, x)", "x -= tab.width; f(tab, x - tab.width)", "f(tab, x)"),
    ("f(x, x + w)\nx += w", "f(x - w, x - w)\nx -= w", "f(x, x - w)"),
    ("f(tab, y)\ny -= tab.width", "f(tab, y - tab.width)\ny -= tab.width", "f(tab, y)"),
    ("f(x, LEFT)\nx += w", "f(x - w, LEFT)\nx -= w", "f(x - w, RIGHT)"),
  )
  expect advice_on(in_loops(ltr, rtl)) == [expected]
}

test "an item that's rightly drawn before a step that wasn't mirrored is left alone" {
  loops = in_loops("f(tab, (x, y))\nx += tab.width", "f(tab, (x - tab.width, y))\nx += tab.width")
  expect advice_on(loops) == ["x -= tab.width"]
}
