import random
import ./helpers {
  built_in, frame_of, overridden, parse_action, read_module, summarized, with_fixed_logo,
}
import ./plan { inputs, moved_with }
import ./samples

fn check_code(code: Str) -> Checked { check_layouts(read_module(code), Frozen.of(built_in)) }

fn reported(defaults: Str, override: Str) -> List<Text> {
  checked = check_code(with_fixed_logo(overridden(defaults, override)))
  if checked.pairs == 0 { return ["no pair"] }
  checked.findings.sorted_by(finding => finding.line()).map(summarized)
}

fn problems_in(defaults: Str, override: Str) -> List<Finding> {
  checked = check_code(with_fixed_logo(overridden(defaults, override)))
  checked.findings.filter(finding => finding.is_problem())
}

test "these overrides leave each default at its mirror image" {
  (defaults, override) = each(
    ("a.x = 8\na.y = 4\nb.x = (width - b.width) // 2", "a.x = width - 8 - a.width"),
    ("a.x = 8", "a.x = 5\na.x += width - a.width - 13"),
    ("a.x = 8\nb.x = a.x + 5", "b.x = W - a.x - 5 - b.width\na.x = W - a.width - 8"),
    ("a.left = 8\nb.left = a.right + gap", "a.right = W - 8\nb.right = a.left - gap"),
    ("a.left = 8", "a.left = W - 8 - a.width"),
    ("a.x = 8\na.width = 20", "a.x = W - a.width - 8"),
    ("a.cx = 2 * max(b, c)", "a.cx = min(W - 2 * b, W - 2 * c)"),
    ("a.cx = start_x + 8", "a.cx = start_x - 8"),
    ("a.cx = start_x + 8", "a.cx = W - start_x - 8"),
    ("x = 8\na.x = x", "x = W - a.width - 8\na.x = x"),
    ("x += gap", "x -= 2 * gap"),
    ("a.left += 4", "a.left -= 8"),
    ("a.left += 4", "a.right -= 8"),
    ("a.right -= start_x", "a.left = a.right + 2 * start_x - a.width"),
    ("pad_left = 1\npad_right = 2", "pad_left, pad_right = pad_right, pad_left"),
    ("name = '← Back'\na.text = name", "a.text = 'חזרה →'"),
    ("offset = 2", "offset = -2"),
    ("x, y = corner('left')", "x, y = corner('right')"),
    ("side = 'right' if rtl else 'left'\na.side = side\ndx = 1", "dx = -1"),
    ("is_rtl = lang == 'he'\ndx = 1", "dx = -1"),
  )
  expect reported(defaults, override) == []
}

test "a wrong value is reported where it's last set, and what's rightly placed by it isn't" {
  defaults = "a.cx = 8\nb.cx = a.cx + 5"
  expect reported(defaults, "a.cx = 1\na.cx = 8\nb.cx = a.cx - 5")
    == ["6 not_mirrored: a.cx = width - 8"]
  expect reported(
    defaults,
    each("b.cx = a.cx - 5", "b.cx = a.cx\nb.cx -= 5", "b.cx = width - a.cx\nb.cx -= 5"),
  ) == ["2 missing_from_rtl: a.cx = width - 8"]
}

test "a line that only makes up for a wrong one is reported too, or mending that would spoil it" {
  expect reported("a.cx = 8\nb.cx = a.cx + 5", "a.cx = width - 9\nb.cx = a.cx - 4")
    == ["5 disagrees: a.cx = width - 8", "6 disagrees: b.cx = a.cx - 5"]
}

test "the advice reads values as they stand on its line" {
  expect reported("a.cx = 8\nb.cx = a.cx + 5", "b.cx = a.cx - 5\na.cx = width - 8")
    == ["5 disagrees: b.cx = width - a.cx - 5"]
  expect reported("x += gap", "x -= gap") == ["4 disagrees: x -= 2 * gap"]
  expect reported("x -= gap", "x += gap") == ["4 disagrees: x += 2 * gap"]
  expect reported("a.left = 8", "a.left = 8") == ["4 not_mirrored: a.right = width - 8"]
  expect reported("a.gap = 2 * n", "n = a.gap = 0\na.gap = 2 * n")[1]
    == "5 not_mirrored: a.gap = 2 * n  # with the values that it reads at line 2, mirrored"
}

test "a default is forgotten if the override moves what it was worked out from" {
  expect reported("a.cx = 8\nb.cx = a.cx", "a.cx = width - 8")
    == ["3 missing_from_rtl: b.cx = a.cx"]
}

test "only a local variable that another line reads is a helper" {
  expect reported("x = 8\na.cx = x", "a.cx = width - x") == []
  expect reported("x = 8\nif is_rtl: x = width - 8\nx = 9\na.cx = x", "a.cx = width - x") == []
  expect reported("global x\nx = 8\na.cx = x", "a.cx = width - x")
    == ["3 missing_from_rtl: x = width - 8"]
  expect reported("x = 8\nx += 4\ndx = 1", "dx = -1") == ["3 missing_from_rtl: x = width - 12"]
}

test "a line that replaces nothing gets a note, and is still followed" {
  expect reported(
    "pad_left = 1\npad_right = 2",
    "was = pad_left\npad_left = pad_right\npad_right = was",
  ) == ["5 one_sided: "]
  expect reported("a.x = 8", "{each("a.width", "width")} = f()\na.x = width - a.width - 8")
    == ["4 one_sided: "]
  expect reported("a.x = 8", each("b.x = 8", "b.x = f(b.x)", "f()", "return")) == ["no pair"]
}

test "so does one that passes a value on, and its default counts as replaced" {
  expect reported("a.cx = 8\nb.cx = a.cx + 5", "a.cx = f(a.cx)\na.cx += 1\nb.cx = a.cx - 5")
    == ["5 one_sided: "]
  expect reported("a.cx = 8", "a.cx = f(a.cx)\na.cx = 9")
    == ["4 one_sided: ", "5 disagrees: a.cx = width - 8"]
}

test "a vertical position keeps its value, or goes to the opposite item" {
  expect reported("x = 8\na.y = x", "x = width - 8") == []
  expect reported("x = 8\na.y = x", "x = width - 8\na.y = x") == ["6 not_mirrored: a.y = 8"]
  expect reported("x = 8\nif is_rtl: x = width - 8\na.y = x\nlogo.x = x\ndx = 1", "dx = -1")
    == ["4 missing_from_rtl: a.y = 8"]
  expect reported("y = 8", "y = height - y") == ["4 disagrees: y = 8"]
  expect reported("left_a.y = 1", "right_a.y = 1") == []
  expect reported("left_a.y = 1", "right_a.y = 2") == ["4 disagrees: left_a.y = 1"]
  expect reported("left_a.y = 1\nright_a.y = 2", "left_a.y, right_a.y = right_a.y, left_a.y") == []
}

test "a default between two overrides reads what the first has left" {
  start = "a.cx = 8\nif is_rtl: a.cx = width - 8; gap = 2\nb.cx = a.cx\nb.gap = gap\n"
  expect reported(start + "dx = 1", "dx = -1") == ["3 one_sided: "]
  expect reported(start + "a.cx += 4\ndx = 1", "dx = -1")
    == ["3 one_sided: ", "6 missing_from_rtl: a.cx = width - 12"]
}

test "a right flip passes, whatever its default was worked out from, and with none" {
  value = each("8", "start_x + 8", "row.right", "self.margin_left", "max(mouse.x, 0)", "$ + 1")
  (thing, flip) = each(
    ("a.x", "$ = W - $ - a.width"),
    ("a.x", "$ += a.width\n$ = W - $"),
    ("x", "$ = W - $\n$ -= a.width"),
    ("a.left", "$ = W - $ - a.width"),
    ("left_a.x", "$ = W - $ - left_a.width"),
    ("col_x[i]", "$ = W - $"),
    ("dx", "$ *= -1"),
    ("offset", "$ = -$"),
  )
  default = each("$ = {value}", "right_a.y = 1")
  expect reported(default.replace("$", thing), flip.replace("$", thing)) == []
}

test "a wrong flip is told the right one, and what's rightly placed by it passes" {
  defaults = each("a.x = 8", "a.x = row.right", "f()") + "\nb.cx = a.x"
  expect reported(defaults, "a.x = W - a.x\nb.cx = a.x + a.width")
    == ["5 wrong_flip: a.x = W - a.width - a.x"]
}

test "a flip that takes several lines is mended at its last" {
  expect reported("f()", "a.x = W - a.x\na.x += a.width") == ["5 wrong_flip: a.x -= a.width"]
  expect reported("dx = 2", "dx = -dx\ndx = -dx") == ["5 disagrees: dx = -2"]
}

test "flipping what the function has mirrored already is found" {
  start = each(
    "if is_rtl: x = W - 8\nelse: x = 8",
    "x = 8\nif is_rtl: x = W - x",
    "if is_rtl: x = W - x\nassert x",
  )
  expect reported("{start}\na.cx = x", "a.cx = W - a.cx") == ["6 disagrees: a.cx = x"]
}

test "flips are judged at any depth, and a block's other lines get notes" {
  block = "w = W\nfor a in b:\n  if a.hidden: continue\n  else: a.cx = $ - a.cx\n  f()\nif c: break"
  notes: List<Text> = ["4 one_sided: ", "8 one_sided: ", "9 one_sided: "]
  expect reported("dx = 1", block.replace("$", "w")) == notes
  expect reported("dx = 1", block.replace("$", "8"))[1] == "7 wrong_flip: a.cx = W - a.cx"
}

test "what's vertical, fixed or a distance has no flip" {
  expect reported("f()", each("y = H - y", "logo.x = W - logo.x", "gap = -gap")) == ["no pair"]
}

test "a margin on one side has to be set on the other, and undone" {
  (moved, undone) = ("2 missing_from_rtl: pad_right = 12", "2 not_undone: pad_left = 0")
  expect reported("pad_left = 12\ndx = 1", "dx = -1") == [moved, undone]
  expect reported("pad_left = 12", "pad_left = 0") == [moved]
  expect reported(
    "a.pad_left = 12",
    each("a.pad_right = a.pad_left", "a.pad_left = a.pad_right = 12"),
  ) == ["2 not_undone: a.pad_left = 0"]
  expect reported("pad_left = 12", "pad_left = 12") == [undone, "4 not_mirrored: pad_right = 12"]
}

test "any other value undoes it, and some need no undoing" {
  (defaults, override) = each(
    ("pad_left = 12", "pad_right = 12\npad_left = gap"),
    ("pad_left = 12", "pad_left, pad_right = pad_right, pad_left"),
    ("gap = 0\npad_left = gap", "pad_right = 0"),
    ("pad_left = 12\npad_right = 12\ndx = 1", "dx = -1"),
    ("left_a.width = 12", "right_a.width = 12"),
    ("pad_left = 12\na.cx = pad_left", "a.cx = width - pad_left"),
  )
  expect reported(defaults, override) == []
}

test "half a swap is one problem" {
  expect reported("pad_left = 1\npad_right = 2", "pad_left = pad_right")
    == ["2 missing_from_rtl: pad_right = 1"]
}

test "these calls replace their defaults" {
  (defaults, override) = each(
    ("draw_ltr(a)", "draw_rtl(a)"),
    ("x = 8\ndraw(a, x)", "draw(a, W - x)"),
    ("side = 'left'\npack(side=side, y=2)", "pack(side='right')"),
    ("x = 8\nf(x=x)", "x = W - x\nf(x=x)"),
    ("f(pad_left=1, top=2)", "f(pad_left=0, pad_right=1)"),
    ("f(a, side=LEFT, n=1)\nf(b, side=LEFT, n=2)", "f(b, side=RIGHT)\nf(a, side=RIGHT)"),
    (
      "f('Name', side='left')\nf('Age', side='right')",
      "f('גיל', side='left')\nf('שם', side='right')",
    ),
    ("f(dx=1)", "f(dx=2)\nf(dx=-1)"),
    ("set_pad_left(4)\nset_pad_right(4)\nf(dx=1)", "f(dx=-1)"),
  )
  expect reported(defaults, override) == []
}

test "a call may leave out only named values that need no mirroring, and may change none" {
  call = each("f(a, dx=-1)", "f(dx=-1, side=RIGHT)", "f(a, dx=-1, side=RIGHT, n=3)")
  expect reported("f(a, dx=1, side=LEFT, n=2)", call)
    == ["4 disagrees: f(a, dx=-1, side=RIGHT, n=2)"]
}

test "a call replaces the last default that needs it, unless it mirrors an earlier one" {
  defaults = "f(a, dx=1)\nf(b, dx=2)\nf(c)"
  expect reported(defaults, "f(c)")
    == ["2 missing_from_rtl: f(a, dx=-1)", "6 disagrees: f(b, dx=-2)"]
  expect reported(defaults, "f(a, dx=-1)") == ["3 missing_from_rtl: f(b, dx=-2)"]
  expect reported("f(c)", "f(d)") == ["no pair"]
}

test "one call too many is judged if it sets the same, and otherwise gets a note" {
  expect reported("f(a, dx=1)", "f(a, dx=-1)\nf(a, dx=1)") == ["5 not_mirrored: f(a, dx=-1)"]
  expect reported("f(a, dx=1)", "f(a, dx=-1)\n" + each("f(b, dx=1)", "f(a, font=1)"))
    == ["5 one_sided: "]
}

test "a call has to be made again if the override moves what it was given" {
  expect reported("x = 8\ndraw(a, x)", "x = W - x") == ["3 missing_from_rtl: draw(a, x)"]
}

test "ignore on a default, or on what replaces it, skips both and nothing else" {
  (default, line) = each(
    ("pad_left = 1", "pad_left = 2"),
    ("pad_left = 1", "pad_right = 2"),
    ("a.x = 8", "a.x = -a.x"),
    ("f(dx=1)", "f(dx=2)"),
    ("a = '←'", "a = f(a)"),
  )
  (first, second) = each(("  # mirror: ignore", ""), ("", "  # mirror: ignore"))
  found = reported("{default}{first}\ndx = 1", "{line}{second}")
  expect found == ["3 missing_from_rtl: dx = -1"]
}

test "a flip or a lone line that's ignored gets no note" {
  expect reported("f()", "a.x = -a.x  # mirror: ignore\ng()  # mirror: ignore") == []
}

expect reported("f()", "dx = -dx\ndx += 1  # mirror: fixed") == ["5 one_sided: "]

test "a line may be placed by something that's ignored, but isn't told to be" {
  defaults = "a.cx = 8  # mirror: ignore\nb.cx = a.cx + 5"
  expect reported(defaults, each("b.cx = a.cx - 5", "b.cx = W - b.cx")) == []
  expect reported(defaults, "b.cx = W") == ["5 disagrees: b.cx = W - a.cx - 5"]
}

test "ignore on an if skips its whole pair" {
  expect reported("dx = 1\nif is_rtl: f()  # mirror: ignore", "dx = 2") == ["no pair"]
}

test "a default is fixed by a mark on it, on what replaces it, or on the if" {
  mark = "  # mirror: fixed"
  expect reported("a.x = 8{mark}\na.side = LEFT\ndx = 1", "dx = -1") == []
  expect reported("a.x = 8{mark}", "a.x = W - a.x - a.width") == ["4 disagrees: a.x = 8"]
  code = each("pad_left = 1", "f(dx=1)")
  expect reported(code, code + mark) == []
  expect reported(code, code.replace("left", "right").replace("=1", "=-1") + mark)
    == ["4 disagrees: {code}"]
  checked = check_code("a.x = 8\ndx = 1\nif rtl:{mark}\n  a.x = 8")
  expect checked.pairs == 1 and checked.findings == []
}

test "a wrong value that a later default overwrites is reported only if something was placed by it" {
  start = "x = 8\nif is_rtl: x = W - 9\n"
  expect reported(start + "a.cx = x\nx = 40", "x = W - 40") == ["3 disagrees: x = W - 8"]
  expect reported(start + "x = 40", "x = W - 40") == []
}

test "an item that's moved again by its first side is judged there, unless that only clears it" {
  expect reported("a.left = 8", "a.right = W - 8\na.left {each("=", "+=")} 3")
    == ["5 disagrees: a.right = W - 8"]
  expect reported("a.left = 8", "a.right = W - 8\na.left = {each("None", "0")}") == []
}

test "what a line with a note moves or passes on is taken to be mirrored by it" {
  line = each("x = W - 8", "x = f(x)")
  expect reported("a.cx = x + 4", "{line}\na.cx = x - 4") == ["4 one_sided: "]
  expect reported("a.cx = x", "{line}\ndx = -dx")
    == ["2 missing_from_rtl: a.cx = x", "4 one_sided: "]
  expect reported("a.text = text", "text = f(text)\na.text = text") == ["4 one_sided: "]
}

test "a swap passes whatever its numbers were worked out from, but its arrows have to turn" {
  swap = "a.pad_left, a.pad_right = a.pad_right, a.pad_left"
  expect reported("a.pad_left = left\na.pad_right = right", swap) == []
  expect reported("a.pad_left = '←'\na.pad_right = 1", swap) == [`5 disagrees: a.pad_right = "→"`]
}

test "an item may be placed by an element of a list, whether or not that's replaced" {
  expect reported("col_x = [8]\na.cx = col_x[0]", "a.cx = W - col_x[0]") == []
  setter = each("col_x = [$]", "col_x[0] = $")
  (defaults, line) = (setter.replace("$", "8") + "\na.cx = col_x[0]", setter.replace("$", "W - 8"))
  expect reported(defaults, "{line}\na.cx = col_x[0]") == []
  expect reported(defaults, "{line}\na.cx = W - col_x[0]") == ["6 disagrees: a.cx = col_x[0]"]
}

test "a forgotten position is told to mirror an x that nothing has" {
  expect reported("a.x = x", "dx = -dx") == ["2 missing_from_rtl: a.x = width - a.width - x"]
}

expect reported("dx = 1", "dx = -1\nreturn") == []
expect reported("f()", "if a.is_rtl: dx = 1 - dx") == ["4 wrong_flip: dx = -dx"]

test "a default that scales its own value can be mended" {
  default = each("icon.left += icon.left", "a.cx *= zoom", "a.x /= 2")
  advice = problems_in(default, "vx = -vx")[0].expected().repeat(1)
  expect (advice, reported(default, advice)) == (advice, [])
}

test "the lines that any forgotten default is told to have are accepted" (seed: u64) {
  set_time_limit(120s)
  var rng = random.new(seed)
  default = samples.opening(edit rng) + samples.expression(edit rng, 2)
  advice = problems_in(default, "vx = -vx").map(finding => "{finding.expected()}\n").join("")

  // No line can undo a default such as `x = max(x, 0)` or `css += "left"`, as NOTES.md says.
  if advice.contains("# with the values") {
    actions = [parse_action(default), parse_action(advice)]
    if actions[0] is :step(_, amount) and amount.is_sequence(_ => false) { return }
    frame = frame_of(default)
    if actions.any(
      action => inputs(frame, action.parts()[1]).has(moved_with(frame, action.parts()[0]))
    ) {
      return
    }
  }

  expect (default, advice, problems_in(default, advice + "vx = -vx")) == (default, advice, [])
}

test "the order of a default's terms never changes the verdict on any override" (seed: u64) {
  set_time_limit(120s)
  var rng = random.new(seed)
  start = "{samples.statement(edit rng)}\n{samples.opening(edit rng)}"
  var terms =
    List.filled_by(3, _ => samples.pick(edit rng, ["+", "-"]) + samples.expression(edit rng, 1))
  override = List.filled_by(3, _ => samples.statement(edit rng) + "\n").join("") + "vx = -vx"
  (default, count) = (start + terms.join(" "), problems_in(start + terms.join(" "), override).size)
  rng.shuffle(edit terms)
  expect (default, override, problems_in(start + terms.join(" "), override).size)
    == (default, override, count)
}

test "a vertical or fixed default is never forgotten, whatever is moved around it" (seed: u64) {
  set_time_limit(120s)
  var rng = random.new(seed)
  shape = samples.pick(edit rng, [
    "left_a.y = $",
    "top -= $",
    "logo.cx = $",
    "f(y=$)",
    "a.x = $  # mirror: fixed",
  ])
  still = shape.replace("$", samples.still_value(edit rng, shape, 2))
  defaults = "x = 8; icon.left = 9; {samples.statement(edit rng)}\n{still}"
  found = problems_in(defaults, "x = width - x\n{samples.statement(edit rng)}")
  expect (defaults, found.filter(finding => finding.line() == 3)) == (defaults, [])
}

test "an override has to exchange a style's four values" {
  line = each(`a.css = "$"`, `a.setStyleSheet("$")`, `self.top = Bar("$")`)
  default = line.replace("$", "padding: 0 12px 0 4px")
  image = line.replace("$", "padding: 0 4px 0 12px")
  defaults = "{default}\ndx = 1"
  expect reported(defaults, "{image}\ndx = -1") == []
  expect reported(defaults, "{default}\ndx = -1") == ["5 not_mirrored: {image}"]
  expect reported(defaults, "dx = -1") == ["2 missing_from_rtl: {image}"]
  expect reported(defaults.replace("12px", "4px"), "dx = -1") == []
}

test "so does one that translates the string" {
  default = `a.setText("<p style='margin: 0 1px 0 2px'>Hello")`
  override = `a.setText("<p style='margin: $'>שלום")`
  expect reported(default, override.replace("$", "0 2px 0 1px")) == []
  expect reported(default, override.replace("$", "0 1px 0 2px"))
    == [`4 disagrees: a.setText("<p style='margin: 0 2px 0 1px'>Hello")`]
}

test "a vertical default isn't forgotten for reading a width that was worked out from a position" {
  still = each("top -= width", "f(y=width)", "a.pos = (None, width)")
  expect problems_in("width += row.left\n{still}", "vx = -vx")
      .filter(finding => finding.line() == 3)
    == []
}
