import ./helpers { advice_on, findings, paired }

test "a row that stops when it's full isn't told to start at a tab that it doesn't have yet" {
  ltr = """
    x = 0
    for tab in tabs:
      if x + tab.width > self.width: break
      tab.x = x
      x += tab.width + gap
    done(x)
    """
  rtl = """
    x = self.width
    for tab in tabs:
      x -= tab.width
      if x < 0: break
      tab.x = x
      x -= gap
    done(x)
    """
  expect advice_on(paired(ltr, rtl))
    == ["x -= tab.width + gap", "if x - tab.width < 0:", "x", "tab.x = x - tab.width", "x += gap"]
}

test "an x that's carried from one item to the next isn't the left edge of each" {
  (ltr_start, rtl_start) = each(("pass", "pass"), ("x = 0", "x = width - tab.width"))
  header = each(
    "for tab in tabs:\n",
    "for i in r:\n  tab = tabs[i]\n",
    "while more():\n  tab.width = measure()\n",
  )
  found = advice_on(
    paired(
      "{ltr_start}\n{header}  tab.x = x\n  x += tab.width",
      "{rtl_start}\n{header}  tab.x = x\n  x -= tab.width",
    )
  )
  expect found.has("tab.x = x - tab.width") and found.has("x = width") == (ltr_start != "pass")
}

test "nor is it if the item changes at the end of the loop" {
  body = "while tab:\n  tab.x = x\n  x $= tab.width\n  tab = tab.next"
  expect advice_on(paired(body.replace("$", "+"), body.replace("$", "-")))
    == ["tab.x = x - tab.width"]
}

test "nor if it's set afresh for only some items" {
  start = each("if tab.wraps: x = $", "if tab.wraps: x = $\n  else: f()")
  ltr = "for tab in tabs:\n  {start.replace("$", "0")}\n  tab.x = x\n  x += tab.width"
  rtl =
    "for tab in tabs:\n  {start.replace("$", "width - tab.width")}\n  tab.x = x\n  x -= tab.width"
  expect advice_on(paired(ltr, rtl)) == ["x = width", "tab.x = x - tab.width"]
}

test "an x that's set for each item, or whose width stays the same, may be its left edge" {
  (ltr, rtl) = each(
    (
      "for tab in tabs:\n  x = tab.slot\n  tab.x = x",
      "for tab in tabs:\n  x = width - tab.slot - tab.width\n  tab.x = x",
    ),
    (
      "for t in tabs:\n  w = f(t)\n  if a: x = 1\n  else: x = 2\n  draw(x)",
      "for t in tabs:\n  w = f(t)\n  if a: x = width - w - 1\n  else: x = width - w - 2\n  draw(x)",
    ),
    (
      "x = 0\nfor t in tabs:\n  draw(x=x)\n  x += w",
      "x = width - w\nfor t in tabs:\n  draw(x=x)\n  x -= w",
    ),
    ("x = 8\nw = f()\ndraw(x)", "w = f()\nx = width - w - 8\ndraw(x)"),
    (
      "for t in tabs: row_w += 1\nx = 8\ndraw(x)",
      "for t in tabs: row_w += 1\nx = width - row_w - 8\ndraw(x)",
    ),
  )
  expect advice_on(paired(ltr, rtl)) == []
}

test "advice doesn't use a guessed width before it's set, or outside its loop" {
  (header, size) = each(("for tab in tabs:", "tab.width"), ("for t in tabs:\n  w = f(t)", "w"))
  ltr = "{header}\n  draw(x=x)\n  x += {size}"
  rtl = "{header}\n  x -= {size}\n  draw(x=x)"
  expect advice_on(paired(ltr, rtl)) == []
  expect advice_on(paired("title(x=5)\n{ltr}", "title(x=5)\n{rtl}")).has("title(x=width - 5)")
  expect advice_on(paired("title(x=5)\n{ltr}", rtl)).has("title(x=width - 5)")
  after = if size == "w" { "end(x=width - w - 5)" } else { "end(x=width - 5)" }
  expect advice_on(paired("{ltr}\nend(x=5)", "{rtl}\nend(x=5)")).has(after)

  // A mistake that has nothing to do with the width doesn't rule it out.
  expect advice_on(paired("a.left = 5\n{ltr}", "a.right = 5\n{rtl}")) == ["a.right = width - 5"]
}

test "the width that a bare x places is found wherever it's written" {
  rtl = each("x = width - item_width - bar_width", "x = width - bar_width - item_width")
  expect findings("x = bar_width", rtl) == []
  expect findings("x = item_width", rtl) == []
}

test "an item that has an x is moved by its width too" {
  expect findings("icon.move(8, 0)\nf(icon.x())", "icon.move(width - 8, 0)\nf(icon.x())")
    == ["6 disagrees: icon.move(width - icon.width() - 8, 0)"]
}
