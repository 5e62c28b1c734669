// What `# mirror: fixed` and `# mirror: ignore` do to a pair. marks.py finds them.
import ./helpers { findings, findings_in, paired, with_fixed_logo }

test "a statement that either branch marks as fixed is the same in both" {
  (ltr, rtl) = each(
    ("icon = 'right'  # mirror: fixed", "icon = 'right'"),
    ("pad_left = 1", "# mirror: fixed\npad_left = 1"),
    ("draw(\n  x=8,  # mirror: fixed, as clocks are\n)", "draw(x=8)"),
    ("for i in r:\n  x += 1", "for i in r:  # mirror: fixed\n  x += 1"),
  )
  expect findings(ltr, rtl) == []
}

test "a mark covers no other statement, and doesn't excuse a difference" {
  expect findings("x = 1  # mirror: fixed\nx += 2", "x = 1\nx += 2") == ["7 not_mirrored: x -= 2"]
  expect findings("pad_left = 1  # mirror: fixed", "pad_right = 1") == ["5 disagrees: pad_left = 1"]
  expect findings("dx = 1  # mirror: fixed", "pass") == ["3 missing_from_rtl: dx = 1"]
  expect findings("f('# mirror: fixed', dx=1)", "pass")
    == [`3 missing_from_rtl: f("# mirror: fixed", dx=-1)`]
}

test "a statement or a pair that's marked ignore isn't compared" {
  expect findings(
    "font = a\ngap = 1",
    "font = b  # mirror: ignore\nshape()  # mirror: ignore\ngap = 1",
  ) == []
  expect findings_in("if rtl:  # mirror: ignore\n  a()\nelse:\n  b()") == []
  expect findings_in("if rtl:\n  a()\nelse:  # mirror: ignore\n  b()") == []
}

test "a mark on an else, or above a decorator, is about that statement" {
  code = "if a: f()\nelse:  # mirror: fixed\n  pad_left = 1"
  expect findings(code, code) == []
  helper = "# mirror: ignore\n@cache\ndef f(): pass\npad_left = 1"
  expect findings(helper, "pad_left = 1") == ["8 not_mirrored: pad_right = 1"]
}

test "a mark on any header, or above it, covers what's inside it and nothing else" {
  shape = each(
    "$if a:",
    "$for a in b:",
    "$while a:",
    "$with a:",
    "$def f():",
    "$@cache\ndef f():",
    "@cache\n$def f():",
    "$@data\nclass A:",
    "if a: f()\n$elif b:",
    "if a: f()\n$else:",
    "for a in b: f()\n$else:",
    "try: f()\n$except E:",
    "try: f()\nexcept E: g()\n$else:",
    "try: f()\nexcept E: g()\n$finally:",
  )
  (mark, is_above) = (each("fixed", "ignore"), each(false, true))
  header = shape.lines().map(line => match line.strip_prefix("$") {
    some(code) => if is_above { "# mirror: {mark}\n{code}" } else { "{code}  # mirror: {mark}" }
    none => Text(line)
  })

  rest = "\n  pad_left = 1\ndx = 1"
  expect findings(header.join("\n") + rest, shape.replace("$", "") + rest) is [only]
    and only.ends_with("dx = -1")
}

test "an elif or an else that's to be ignored needs no counterpart" {
  clause = each("elif b:$\n  g()", "elif b: g()$", "else:$\n  g()", "else: g()$")
  expect findings("if a: f()", "if a: f()\n" + clause.replace("$", "  # mirror: ignore")) == []
}

test "an item that's marked where it's made is fixed in the whole file" {
  code = "self.clock.x = 8\ndraw(self.clock, x=8)"
  expect findings_in(paired(code, code)).size == 2
  expect findings_in(paired(code, code) + "self.clock = Clock()  # mirror: fixed") == []
}

test "an item is fixed by each way of marking it, and so is all that belongs to it" {
  (marking, item) = each(
    ("clock = C()", "clock"),
    ("self.clock = C()", "self.clock"),
    ("clock: C = C()", "clock"),
    ("clock, dial = f()", "dial"),
    ("self.clock.size = 5", "self.clock"),
    ("left_clock = C()", "left_clock"),
  )
  code = each("$.x = 8", "$.hand.left += 1", "$_x = 8", "$.move(8, 0)", "f($, x=8)", "$[i].x = 8")
    .replace("$", item)
  expect findings_in(paired(code, code) + "{marking}  # mirror: fixed") == []
  expect findings_in(paired(code, code) + marking).size == 1
}

test "a fixed item or a vertical position stays, however it's assigned" {
  code = each(
    "logo.align |= Qt.AlignLeft",
    "logo.x, logo.y = corner('left')",
    "top, bottom = span(pad_left)",
    "row_y[i] = pad_left",
  )
  expect findings_in(with_fixed_logo(paired(code, code))) == []
}

test "marking one item doesn't hide the mistakes of those beside it" {
  marking = each("ui.logo.x = 8", "ui.logo = Logo()", "ui['logo'] = Logo()", "self.x = 0", "x = 0")
  code = paired("ui.icon.x = 8", "ui.icon.x = 8")
  expect findings_in(code + "{marking}  # mirror: fixed") == findings_in(code)
}

test "a mark fixes its item and no other, whatever the two belong to" {
  path = each("$", "self.$", "cls.$", "ui.$", "self.bar.$", "ui['$']", "self['$']", "a.b.c.$")
  (item, other) = each(("clock", "dial"), ("left_clock", "right_clock"))
  marking =
    each("@ = Clock()", "@.x = 8", "@.image = load()", "@['side'] = LEFT", "@, n = Clock(), 1")
  code = each("@.x = 8", "@.hand.left += 1", "@.move(8, 0)", "f(@, x=8)")
  mark = marking.replace("@", path.replace("$", item)) + "  # mirror: fixed"
  counts = [item, other].map(name => {
    line = code.replace("@", path.replace("$", name))
    findings_in(paired(line, line) + mark).size
  })

  expect counts == [0, 1]
}

test "a mark on a position fixes just that one, and not all of its name" {
  (marked, other) = (each("$", "self.$"), each("icon.$ = 8", "f($=8)", "self.icon.$ += 1"))
  name = each("x", "dx", "centerx", "margin_left")
  mark = marked.replace("$", name) + " = 0  # mirror: fixed"
  counts = ["{marked} = 8", other].map(code => {
    findings_in(paired(code.replace("$", name), code.replace("$", name)) + mark).size
  })

  expect counts == [0, 1]
}

test "a fixed style keeps its four values" {
  code = each("f('margin: 0 1px 0 2px')  # mirror: fixed", "logo.css = 'margin: 0 1px 0 2px'")
  expect findings_in(with_fixed_logo(paired(code, code))) == []
}
