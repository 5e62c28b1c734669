import ./helpers { findings, findings_in, paired }

test "a statement that has moved past one that it depends on is found" {
  expect findings("x += 5\nf(x)", "f(x)\nx -= 5") == ["6 out_of_order: x"]
  expect findings("x = 0\nx += 5", "x -= 5\nx = width") == ["6 out_of_order: x"]
  expect findings("x += 1\nf(x)\nx += 2", "x -= 2\nf(x)\nx -= 1") == ["8 out_of_order: x"]
  expect findings("gap = 1\ngap = 2", "gap = 2\ngap = 1") == ["6 out_of_order: gap"]
}

test "so is one that has moved past any other way of setting a name that it uses" {
  setter = each("gap *= 2", "gap, n = f()", "for gap in g: f()", "f(gap := 3)", "gap[0] = 2")
  expect findings("{setter}\npad_left = gap[0]", "pad_right = gap[0]\n{setter}") is [only]
    and only.starts_with("6 out_of_order: gap")
}

test "so is one that has moved past what may skip it" {
  jump = each("if a: return", "if a: continue", "if a: break")
  (ltr, rtl) = each(("b.pad_left = 1", "b.pad_right = 1"), ("draw('←')", "draw('→')"))
  expect findings("{ltr}\n{jump}", "{jump}\n{rtl}") == ["7 skipped: "]
}

test "a jump or a store that makes no difference may be passed" {
  (first, second) = each(
    ("if a: return", "gap = size * 2"),
    ("if a: continue", "if b: continue"),
    ("if kind == 1: return 5", "if kind == 2: return 6"),
    ("pads[a] = 1", "pads[b] = 2"),
  )
  expect findings("{first}\n{second}", "{second}\n{first}") == []
}

test "cases that return may come in any order" {
  expect findings(
    "match side:\n  case 'left': return 1\n  case 'right': return 2",
    "match side:\n  case 'left': return 2\n  case 'right': return 1",
  ) == []
}

test "statements may move where that changes nothing" {
  expect findings("x += 1\nx += 2\nf(x)", "x -= 2\nx -= 1\nf(x)") == []
  expect findings("a.x = 8\na.width = 5", "a.width = 5\na.x = width - a.width - 8") == []
}

test "two loops that have one header may trade places" {
  expect findings(
    "for t in tabs: t.pad_left = 1\nfor t in tabs: t.y = 2",
    "for t in tabs: t.y = 2\nfor t in tabs: t.pad_right = 1",
  ) == []
}

test "an assignment with several targets reads all its values before it sets any" {
  expect findings("gap = 2\npad_left = gap", "gap, pad_right = 2, gap") == ["6 out_of_order: gap"]
  expect findings("x = a.left = x + 5", "x = x - 5\na.right = x - 5") != []
  expect findings("a.x, x = x, x + a.width", "x, a.x = x - a.width, x - a.width") == []
}

test "an item can't be placed by a width that it's only given afterward" {
  ltr = each("a.width = 5\na.x = 8", "a.x = 8\na.width = 5")
  expect findings(ltr, "a.x = width - a.width - 8\na.width = 5") == ["6 too_early: a.width"]
}

test "nor may the next item go by the old width in just one branch" {
  expect findings(
    "a.x = 0\nb.x = a.x + a.width\na.width = 5",
    "a.width = 5\na.x = width - a.width\nb.x = a.x - b.width",
  ) == ["9 out_of_order: a.width"]
}

test "a width may be set late if the item is placed again, or both branches go by the old one" {
  (ltr, rtl) = each(
    ("a.x = 8\na.width = 5\na.x = 9", "a.x = W - a.width - 8\na.width = 5\na.x = W - a.width - 9"),
    ("a.x = (W - a.width) / 2\na.width = 5", "a.x = (W - a.width) / 2\na.width = 5"),
  )
  expect findings(ltr, rtl) == []
}

test "a step isn't put off past a change to its amount" {
  expect findings("x += w\nw = 1", "w = 1\nx -= w") == ["7 out_of_order: w"]
}

test "a step that has moved past what may skip it, or changes its amount, is found" {
  between = each(
    "if a: continue",
    "if a: break",
    "if a: return",
    "for a in b: return a",
    "for a in b: pass\nelse: continue",
    "row[i].width *= 2",
    "i, j = f()",
    "row[j] = a",
    "for i in b: pass",
    "with a as row: pass",
    "if (i := f()): pass",
  )
  (ltr, rtl) = each(("x += $", "x -= $"), ("if b: x += $", "if b: x -= $"))
  code = paired(
    "{ltr}\n{between}".replace("$", "row[i].width"),
    "{between}\n{rtl}".replace("$", "row[i].width"),
  )
  expect findings_in(code + "  global x") == ["{5 + between.lines().size} out_of_order: x"]
}

test "a step may move past what only looks as if it could" {
  between =
    each("for a in b: break", "def f(): return", "f([i for i in b])", "row[0] = a", "j *= 2")
  expect findings("x += row[1] * i\n{between}", "{between}\nx -= row[1] * i") == []
  expect findings("for i in a: x += i\nfor i in b: f()", "for i in b: f()\nfor i in a: x -= i")
    == []
}

test "a wrong step that has also moved is told both, so that its advice mends the layout" {
  between = each("if a: continue", "gap *= 2", "gap = 3")
  step = each("x += w + gap", "x = x + w + gap")
  found = findings("{between}\n{step}", "x -= w\n{between}")
  expect found.size == 2 and found.count(finding => finding.contains("out_of_order")) == 1
}

test "so is a statement that would only depend on its place once it's mended" {
  expect findings("a.left = x\nx += 1", "x -= 2\na.right = 5")
    == ["6 disagrees: x -= 1", "7 disagrees: a.right = x", "7 out_of_order: x"]
}
