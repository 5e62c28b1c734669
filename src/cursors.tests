import ./helpers { findings, pair_findings, paired, with_fixed_logo }

fn in_loop(start: Str, body: Str) -> Text {
  "x = {start}\nfor tab in tabs:\n" + body.lines().map(line => "  {line}").join("\n")
}

// Compares two loops' bodies. Writes each finding as the code that it's about, and what's expected.
// The function ends with `after`.
fn loop_findings(ltr: Str, rtl: Str, after: Str = "done(x)") -> List<Text> {
  ending = after.lines().map(line => "  {line}\n").join("")
  code = with_fixed_logo(paired(in_loop("0", ltr), in_loop("width", rtl)) + ending)
  pair_findings(code).map(finding => {
    "{code.lines()[finding.line() - 1].trim()} => {finding.expected()}"
  })
}

// Puts code between the steps of a row of tabs.
fn between(ltr: Str, rtl: Str, after: Str = "done(x)") -> List<Text> {
  loop_findings(
    "tab.x = x\n{ltr}\nx += tab.width + gap",
    "x -= tab.width\ntab.x = x\n{rtl}\nx -= gap",
    after,
  )
}

fn is_spoiled(found: [Text]) -> Bool { found.has("tab.x = x => tab.x = x - tab.width") }

test "these don't spoil the steps that they stand between" {
  code = each(
    "with a as b: f()",
    "assert tab",
    "yield tab",
    "if a: raise E",
    "if a: return",
    "try:\n  if a: raise E\nexcept E: f()\nfinally: g()",
    "while a:\n  if b: continue\n  break",
    "match a:\n  case 1: f()",
    "def key(x): return x",
    "f(lambda x: x.name, [x for x in a])",
    "gap = tab.gap",
    "tab.margin = 3",
    "count += 1",
    "log(x)  # mirror: fixed",
    "logo.x = x",
  )
  expect between(code, code) == []
}

test "these spoil the steps that they stand between" {
  code = each(
    "if a: continue",
    "if a: break",
    "try:\n  if a: return\nfinally: done(x)",
    "if a: continue  # mirror: ignore",
    "for a in b: pass\nelse: continue",
    "x = f()",
    "x *= 2",
    "a, x = f()",
    "for x in a: pass",
    "tab.width = 5",
    "if a: tab.width += 5",
    "with a as tab: pass",
    "def late(): line.x = x",
  )
  expect is_spoiled(between(code, code))
  expect is_spoiled(between("pass", code)) or code.starts_with("def")
}

test "a raise that's caught spoils them too" {
  ltr = "try:\n  tab.x = x\n  if a: raise E\n  x += tab.width + gap\nexcept E: pass"
  rtl = "try:\n  x -= tab.width\n  tab.x = x\n  if a: raise E\n  x -= gap\nexcept E: pass"
  expect is_spoiled(loop_findings(ltr, rtl))
}

test "what would spoil the steps is judged on its own where the cursors are level" {
  (ltr, rtl) = (
    "tab.x = x\nx += tab.width\n$\nx += gap + 1",
    "x -= tab.width + 1\ntab.x = x + 1\nx += 1\n$\nx -= gap\nx -= 1",
  )
  code = each("if a: continue", "tab.width = 5", "tab = other")
  expect loop_findings(ltr.replace("$", code), rtl.replace("$", code)) == []
  expect loop_findings(ltr.replace("$", "pass"), rtl.replace("$", code)).size == 1
  expect loop_findings(ltr.replace("$", "x = 8"), rtl.replace("$", "x = 8"))
    == ["x = 8 => x = width - 8"]
}

test "steps that don't add up are reported as they're written" {
  (ltr, rtl) = each(("pass", "x -= 1"), ("if a: x += 1", "if a: x -= 2"), ("if a: x += 1", "pass"))
  expect is_spoiled(between(ltr, rtl))
}

test "one variable's steps are added up though another's are wrong" {
  expect between("y += 1", "y += 2") == ["y += 2 => y += 1"]
  expect between("y += 1\ndot.y = y\ny += 2", "dot.y = y\ny += 3") == ["dot.y = y => dot.y = y + 1"]
}

test "a reader is judged by its drift at any depth, and in a header" {
  expect between("if x > limit: f()", "if x + tab.width < width - limit: f()") == []
  expect between("f(lambda x=x: x)", "f(lambda x=x + tab.width: x)") == []
  expect between(
    "if a:\n  x += 1\n  dot.x = x\nelse: line.x = x",
    "if a:\n  dot.x = x\n  x -= 1\nelse: line.x = x",
  )
    == [
      "dot.x = x => dot.x = x + tab.width - dot.width - 1",
      "else: line.x = x => line.x = x + tab.width - line.width",
    ]
}

test "a missing counterpart is right for the place where it's missing" {
  expect between("line.x = x", "pass") == ["line.x = x => line.x = x + tab.width - line.width"]
  expect between("pass", "line.x = x") == ["line.x = x => line.x = x + tab.width - line.width"]
  expect loop_findings(
    "tab.x = x\nx += tab.width + gap\nline.x = x",
    "x -= tab.width\ntab.x = x\nx -= gap",
  ) == ["line.x = x => line.x = x - line.width"]
}

test "a bare x that's passed to a call may be either edge of the item" {
  expect between("if a: draw(tab, x)", "if a: draw(tab, x)") == []
  expect between("draw(tab, x, 'left')", "draw(tab, x, 'left')")
    == [`draw(tab, x, 'left') => draw(tab, x, "right")`]
  expect between("draw(x, 'left')", "draw(x, 'left')")
    == [`draw(x, 'left') => draw(x + tab.width, "right")`]
  expect between("draw(tab, x)", "pass") == ["draw(tab, x) => draw(tab, x)"]
  expect between("pass", "draw(tab, x)") == ["draw(tab, x) => draw(tab, x)"]
  expect between("mark(x)", "pass") == ["mark(x) => mark(x + tab.width)"]
  expect loop_findings("f(x)\nx += w\nf(x)\nx += w", "x -= w\nf(x)\nx -= w\nf(x)") == []
  expect loop_findings("x += w\nf(x - w)", "x -= w\nf(x)") == []
  expect loop_findings("x += w + gap\nf(x - w)", "x -= w\nx -= gap\nf(x)") == ["f(x) => f(w + x)"]
  expect loop_findings(
    "a.move(x, 0)\nx += a.width + b.width",
    "x -= a.width\nx -= b.width\na.move(x, 0)",
  ) == ["a.move(x, 0) => a.move(x + b.width, 0)"]
}

test "a statement may not move past steps, or a change to them, that its drift leaves out" {
  expect between("line.x = x\nif a: x += 1", "if a: x -= 1\nline.x = x + tab.width - line.width")
    != []
  expect loop_findings("f(x + 1)\nx += w\nw = 1", "x -= w\nw = 1\nf(x + w - 1)") != []
  expect loop_findings("gap += 1\nx += gap\ngap += 1", "gap += 2\nx -= gap") != []
  expect loop_findings(
    "tab.x = x\ntab.width = 5\nx += tab.width + gap",
    "tab.width = 5\nx -= tab.width\ntab.x = x\nx -= gap",
  ) == []
  expect loop_findings("if a: x += 1\nif b: x += 2\nx += 3", "x -= 3\nif b: x -= 2\nif a: x -= 1")
    == []
}

test "what's fixed may not move past a whole step, or a vertical one" {
  expect loop_findings("x += 5\nlogo.x = x", "logo.x = x\nx -= 5") == ["logo.x = x => x"]
  expect loop_findings("logo.y = y\ny += 3", "y += 1\nlogo.y = y\ny += 2") != []
}

test "two cursors keep their own readers apart" {
  ltr = "y += 1\nline.x = x\ny += 2\nx += 1\nline.x = x + 5\nx += 2\ndot.y = y\ndot.y = y + 1"
  rtl = "y += 3\ndot.y = y\nx -= 3\nline.x = x + 3 - line.width\nline.x = x - 3 - line.width\ndot.y = y + 1"
  expect loop_findings(ltr, rtl) == []
}

test "steps may move into the arms of a statement, and a new value may allow for them" {
  (ltr, rtl) = each(
    (
      "if a: x += tab.width + 2\nelif b: x += tab.width + 1\nelse: x += tab.width",
      "if a: x -= 2\nelif b: x -= 1\nelse: pass",
    ),
    ("with a:\n  x += tab.width\nline.x = x", "with a: pass\nline.x = x - line.width"),
    ("if a: continue\nx += tab.width", "if a:\n  x += tab.width\n  continue"),
    ("if a:\n  x += tab.width\n  break\nx += tab.width", "if a: break"),
    ("if a: x += tab.width\nelse: return", "if a: pass\nelse:\n  x += tab.width\n  return"),
    ("if a: x = 0\nx += tab.width", "if a: x = width - tab.width"),
  )
  expect loop_findings("tab.x = x\n{ltr}", "x -= tab.width\ntab.x = x\n{rtl}") == []
}

test "they have to add up on every way through it" {
  (ltr, rtl) = each(
    ("if a: x += tab.width", "if a: pass"),
    ("if a: x += tab.width\nelse: x += 1", "if a: pass\nelse: x -= 1"),
    ("for a in b: x += tab.width", "for a in b: pass"),
    ("try: x += tab.width\nexcept E: pass", "try: pass\nexcept E: pass"),
    (
      "match a:\n  case 1: x += 1\n  case 2: x -= 1\nx += tab.width",
      "match a:\n  case 1: pass\n  case 2: pass",
    ),
    ("if a: x = 0\nx += tab.width", "if a: x = width"),
  )
  expect is_spoiled(loop_findings("tab.x = x\n{ltr}", "x -= tab.width\ntab.x = x\n{rtl}"))
}

test "a counterpart that's missing after such a statement allows for its steps" {
  expect loop_findings(
    "with a: x += 1\nline.x = x\nf()\nx += 2",
    "with a: x -= 3\nf()\nx -= 1\nx += 1",
  ) == ["line.x = x => line.x = x + 2 - line.width"]
}

test "a step may be written as an assignment" {
  expect loop_findings(
    "tab.x = x\nx = x + tab.width + gap",
    "x = x - tab.width\ntab.x = x\nx = -gap + x",
  ) == []
  expect loop_findings("if a: break\nx = x + 1", "x = x - 1\nif a: break") == ["if a: break => x"]

  // Here tab.x gets the value from before the step.
  expect loop_findings("tab.x = x\nx += tab.width", "x, tab.x = x - tab.width, x") != []
}

test "a cursor may belong to an object, unless that's handed over between its steps" {
  ltr = "tab.x = self.pen_x\n$\nself.pen_x += tab.width + gap"
  rtl = "self.pen_x -= tab.width\ntab.x = self.pen_x\n$\nself.pen_x -= gap"
  expect loop_findings(ltr.replace("$", "f(self.font)"), rtl.replace("$", "f(self.font)")) == []
  code = each("self.draw()", "draw(self)", "self = other")
  expect loop_findings(ltr.replace("$", code), rtl.replace("$", code)) != []
}

test "a step that either branch marks is left out of the sum, with its counterpart" {
  (ltr, rtl) = each(
    ("pass", "x -= 1  # mirror: ignore"),
    ("x += 1", "x -= 2  # mirror: ignore"),
    ("x += 1  # mirror: fixed", "x += 1"),
    ("x += 1  # mirror: fixed", "x += 1  # mirror: fixed"),
    ("if a: x += 1", "if a:\n  x += 1  # mirror: fixed"),
    ("if a: x += 1", "if a: x -= 2  # mirror: ignore"),
  )
  expect between(ltr, rtl) == []
  expect between("x += 1  # mirror: fixed", "x -= 1") == ["x -= 1 => x += 1"]
}

test "vertical steps that are split may go with the opposite item" {
  (ltr, rtl) = each(
    ("y += left_h\ny += gap", "y += gap + right_h"),
    ("left_y += 1\nleft_y += 2\ndot.y = left_y", "right_y += 3\ndot.y = right_y"),
  )
  expect loop_findings(ltr, rtl) == []
  expect loop_findings("left_y += 1\ndot.y = left_y\nleft_y += 2", "right_y += 3\ndot.y = right_y")
    != []
}

test "mistakes aren't put down to a start that would need the loop's own item" {
  expect loop_findings(
    "x += tab.width\na.x = x\nb.x = x",
    "a.x = x - a.width\nb.x = x - b.width\nx -= tab.width",
  )
    == [
      "a.x = x - a.width => a.x = x - a.width - tab.width",
      "b.x = x - b.width => b.x = x - b.width - tab.width",
    ]
}

test "wrong steps further in don't spoil those that they don't stand between" {
  (ltr, rtl) = ("tab.x = x\nx += tab.width + gap", "x -= tab.width\ntab.x = x\nx -= gap")
  expect loop_findings("if a: x += 1\n{ltr}", "if a: x -= 2\n{rtl}") == ["if a: x -= 2 => x -= 1"]
  expect loop_findings("{ltr}\nif a: x += 1", "{rtl}\nif a: x -= 2") == ["if a: x -= 2 => x -= 1"]
  expect loop_findings("{ltr}\nif a: x += 1", rtl) == ["if a: x += 1 => if a:"]
}

test "rounding, min and max are arithmetic, and not calls that take either edge" {
  expect between("draw(tab, int(x))", "draw(tab, int(x))") == []
  expect between("draw(int(x))", "draw(int(x))") == ["draw(int(x)) => draw(int(x + tab.width))"]
  expect between("end_x = int(x)", "end_x = int(x)")
    == ["end_x = int(x) => end_x = width - int(width - tab.width - x)"]
  expect between("end_x = max(x, 0)", "end_x = min(x, width)").size == 1
}

test "a break spoils nothing if what follows doesn't read what it leaves" {
  after = each(
    "pass",
    "x = 5\ndone(x)",
    "a, x = f()\ndone(x)",
    "for x in a: done(x)",
    "with a as x: done(x)",
    "match a:\n  case 1: x = 1\n  case _: x = 2\ndone(x)",
    "while True:\n  x = f()\n  if a: break\ndone(x)",
    "def key(x): return x",
    "x = 5\nlater(lambda: x)",
    "done(tab.x, x=1)",
  )
  code = "if any(f(x - x) for dot in dots): break"
  expect between(code, code, after) == []
}

test "it does if that may be read" {
  after = each(
    "return x",
    "x += 1",
    "x = f(x)",
    "x: int\ndone(x)",
    "a and (x := 5)\ndone(x)",
    "for x in a: pass\ndone(x)",
    "match a:\n  case 1: x = 1\ndone(x)",
    "done([x for x in f(x)])",
    "def late(): return x",
    "done(f'\{x}')",
    "done(**locals())",
    "global x",
    "nonlocal x",
  )
  expect is_spoiled(between("if a: break", "if a: break", after))
}

test "a cursor that outlives the function is read after any jump" {
  jump = each("if a: break", "if a: return")
  (start, x) = each(("pass", "self.pen_x"), ("pass", "pen['x_pos']"), ("later(lambda: x)", "x"))
  expect loop_findings("{start}\n{jump}\n{x} += 1", "{start}\n{x} -= 1\n{jump}", after: "pass").size
    == 1
}

test "a continue spoils nothing if each round sets the cursor afresh" {
  ltr = "x = 8\ntab.x = x\nif a: continue\nx += tab.width\ndot.left = x"
  rtl = "x = width - 8\nx -= tab.width\ntab.x = x\nif a: continue\ndot.right = x"
  expect loop_findings(ltr, rtl, after: "pass") == []
  expect loop_findings(ltr, rtl) != []
}

test "what's returned between the steps is judged by its drift" {
  expect between("if a: return x", "if a: return x + tab.width") == []
  expect between("if a: return x", "if a: return x") == ["if a: return x => return x + tab.width"]
}

test "a step may move past a jump after which nothing reads it" {
  (jump, step) = (each("if a: break", "if a: return"), each("x $= 1", "if b: x $= 1"))
  (ltr, rtl) = ("{step}\n{jump}".replace("$", "+"), "{jump}\n{step}".replace("$", "-"))
  expect loop_findings(ltr, rtl, after: "pass") == [] and between(ltr, rtl, after: "pass") == []
}

test "a jump doesn't excuse a wrong step on the way to it" {
  jump = each("break", "return", "dot.y = 1\n  break", "if b: return 1\n  else: return 2")
  code = "if a:\n  x += 1\n  {jump}"
  expect between(code, code, after: "pass").has("x += 1 => x -= 1")
}

test "but a last item needn't be stepped past" {
  (ltr, rtl) =
    ("if a:\n  more.x = x\n  break", "if a:\n  x -= more.width\n  more.x = x + tab.width\n  break")
  expect between(ltr, rtl, after: "pass") == []
}

test "a cursor may step before it places an item, instead of after" {
  (place, size) = each(("item.x = x", "item.width"), ("draw(x=x)", "w"), ("draw(item, x)", "w"))
  ltr = "x = 0\nfor item in items:\n  {place}\n  x += {size} + gap"
  start = "x = width\nfor item in items:\n  x -= {size}\n  {place}\n"
  expect findings(ltr, start + "  x -= gap") == []
  expect findings(ltr, start + "  x += gap") != []
  expect findings(ltr, start) != []
}
