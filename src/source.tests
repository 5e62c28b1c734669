import ./helpers { built_in, outline, read_module }

// Writes each pair as "ltr | rtl".
fn pairs(code: Str) -> List<Text> {
  found = read_module(code).scopes.flat_map(scope => scope.pairs)
  found.map(pair => "{outline(pair.ltr.statements)} | {outline(pair.rtl.statements)}")
}

test "these tests choose the right-to-left branch" {
  condition = each(
    "rtl",
    "self.isRTL()",
    "not is_ltr",
    "rtl_mode",
    "config['rtl']",
    "config.get('rtl', False)",
    "direction == 'RTL'",
    "'ltr' != direction",
    "d is Qt.RightToLeft",
    "lang in ('he', 'ar')",
    "locale.startswith('he')",
    "locale == 'he_IL'",
    "is_ltr is False",
    "lang != Lang.ENGLISH",
  )
  expect pairs("if {condition}: r()\nelse: l()") == ["l() | r()"]
}

test "these tests aren't about direction" {
  condition = each(
    "rtl_margin",
    "then",
    "mode == 'he said'",
    "rtl is None",
    "d in ('ltr', 'rtl')",
    "rtl and wide",
  )
  expect pairs("if {condition}: r()\nelse: l()") == []
}

test "each arm of an elif chain is compared with the other direction's" {
  expect pairs("if hidden: h()\nelif ltr: l()\nelif rtl: r()\nelse: raise E") == ["l() | r()"]
  expect pairs("if lang == 'he': a()\nelif lang == 'iw': b()\nelse: l()")
    == ["l() | a()", "l() | b()"]
  expect pairs("if rtl: r()\nelse:\n  if wide: l()") == ["if wide: [l()] | r()"]
}

test "what follows an early exit is the other branch" {
  expect pairs("def f():\n  if rtl:\n    r()\n    return\n  l()") == ["l() | r()"]
  expect pairs("def f():\n  if ltr: return 1\n  a()\n  return 2") == ["return 1 | a(); return 2"]
}

test "branches are found in any block" {
  code = "class A:\n  def f():\n    try: pass\n    except E:\n      if rtl: r()\n      else: l()"
  expect pairs(code) == ["l() | r()"]
}

test "a branch that has no other is listed apart" {
  found = read_module("def f():\n  if rtl: r()\n  both()\n  if ltr: return\n  r()")
  expect found.scopes.all(scope => scope.pairs.is_empty()) and found.unpaired_lines == [2, 4]
}

test "source is decoded as Python would" {
  source = concat(["# coding: cp1255\nif rtl: r('", [0xe0], "')\nelse: l()"])
  found = Source.read(source, built_in.directions)
  expect outline(found.scopes[0].pairs[0].rtl.statements) == `r("א")`
}

test "source that Python can't parse is refused" {
  expect read_module("a\nb +") fails Unreadable { line: some(2), .. }
  expect read_module("a\u{0}") fails Unreadable { .. }
  expect Source.read([0xff], built_in.directions) fails Unreadable { .. }
}

test "a branch that's too deep to pass on is refused, and never panics" {
  expect pairs("if rtl: x = {"~".repeat(80)}1\nelse: l()").size == 1
  expect pairs("if rtl: x = {"-".repeat(245)}1\nelse: l()").size == 1
  depth = each(246, 260, 5000)
  expect read_module("if rtl: x = {"-".repeat(depth)}1\nelse: l()") fails Unreadable {
    message: "the code is nested too deeply",
    ..,
  }
}

test "two ifs in a row, a match and two functions make pairs too" {
  code = each(
    "if rtl: r()\nif not rtl: l()",
    "match direction:\n  case Direction.LTR: l()\n  case 'rtl' | 'auto': r()",
    "match language:\n  case 'he': r()\n  case _: l()",
    "def row1_rtl(): r()\ndef row2_ltr(): other()\ndef row1_ltr(): l()",
    "def is_rtl(): a()\ndef is_ltr(): b()\ndef drawEnglish(): l()\ndef drawHebrew(): r()",
  )
  expect pairs(code) == ["l() | r()"]
}

test "a block's conditional expressions make one pair" {
  expect pairs("left = 0 if rtl else 8\nboth()\nf(right=8 if not ltr else 0, up=1 if a else 2)")
    == ["left = 8; f(right=0, up=1 if a else 2) | left = 0; f(right=8, up=1 if a else 2)"]
  expect pairs("a, b = (1, 2) if rtl else (2, 1)") == ["a = 2; b = 1 | a = 1; b = 2"]
}

test "an arm that only one direction can reach is listed apart, unless it's compared" {
  (code, line) = each(
    ("if rtl: r()\nelif wide: w()\nelse: l()", 2),
    ("if rtl and wide: w()\nelse: l()", 1),
    ("match lang:\n  case 'he' if wide: w()\n  case 'he': r()\n  case _: l()", 2),
  )
  expect read_module(code).unpaired_lines == [line]
}

test "an elif is the counterpart of the same test inside the other branch" {
  expect pairs("if rtl:\n  if wide: a()\n  else: b()\nelif wide: c()\nelse: d()")
    == ["if wide: [c(); else: [d()]] | if wide: [a(); else: [b()]]"]
}

test "an early exit that skips more than the other branch is part of its own" {
  code = each(
    "def f():\n  for t in tabs:\n    if rtl:\n      r()\n      return\n    l()",
    "def f():\n  with a:\n    if rtl:\n      r()\n      return\n    l()\n  more()",
  )
  expect pairs(code) == ["l() | r(); return"]
}

test "one that skips nothing else is left out, at any depth" {
  code = each(
    "def f():\n  with a:\n    if rtl:\n      r()\n      return\n    l()",
    "def f():\n  for t in tabs:\n    if a:\n      if rtl:\n        r()\n        continue\n      l()\n  more()",
    "def f():\n  if a:\n    if rtl:\n      r()\n      return\n    l()\n    return\n  more()",
  )
  expect pairs(code) == ["l() | r()"]
}

test "a private function isn't the counterpart of a public one" {
  expect pairs("def _f_ltr(): a()\ndef _f_rtl(): b()\ndef f_ltr(): c()\ndef f_rtl(): d()")
    == ["a() | b()", "c() | d()"]
}

test "each function is paired with just the one whose name differs only by its direction" {
  names = ["row_$", "_row_$", "__row_$", "row1_$", "row_$_again", "$_rows"]
  (first, second) = (names[each(0..6)], names[each(0..6)])
  if first == second { return }
  code = "def {first}(): a()\ndef {second}(): b()\n"
  expect pairs(code.replace("$", "ltr") + code.replace("$", "rtl")) == ["a() | a()", "b() | b()"]
}

// Writes each layout as its direction, and then each override as "defaults > statements".
fn layouts(code: Str) -> List<Text> {
  read_module(code).scopes.flat_map(scope => scope.layouts).map(layout => {
    overrides = layout.overrides.map(override => {
      "{outline(override.defaults.map(default => default.statement))} > {outline(override.statements)}"
    })

    "{layout.direction}: {overrides.join(" | ")}"
  })
}

test "an override's defaults go back to the nearest statement of another kind" {
  other = each("for i in r: f()", "if wide: f()", "import os", "assert a", "if rtl: r()\nelse: l()")
  expect layouts("z = 0\n{other}\na = 1\nb: int = 2\nb *= 3\nf()\nif rtl: r()\nc = 4")
    == ["rtl: a = 1; b = 2; b *= 3; f() > r()"]
}

test "overrides go together if they're for one direction, with only defaults between them" {
  start = "a()\nif rtl: r()\nb()\n"
  expect layouts(start + "if rtl: s()\nif rtl: t()") == ["rtl: a() > r() | b() > s() |  > t()"]
  expect layouts(start + "if ltr: s()") == ["rtl: a() > r()", "ltr: b() > s()"]
  expect layouts(start + "del c\nif rtl: s()") == ["rtl: a() > r()", "rtl:  > s()"]
}

test "an override with a block in it has no defaults" {
  expect layouts("if rtl: r()\nb()\nif rtl:\n  with c: s()")
    == ["rtl:  > r()", "rtl:  > with c: [s()]"]
}

test "an if that has a counterpart, or that tests something else too, isn't an override" {
  code = each(
    "if rtl: r()\nif ltr: l()",
    "if rtl:\n  r()\n  return\nl()",
    "if rtl and wide: r()",
    "if rtl: r()\nelif wide: w()",
    "if wide: w()\nelif rtl: r()",
  )
  expect layouts("a()\n{code}") == []
}

expect layouts("a = 1 if rtl else 2\nif rtl: r()") == ["rtl: a = 2 > r()"]

test "a variable that outlives its function isn't local" {
  expect read_module("def f():\n  global b\n  a = b = 1\n  if rtl: r()").scopes[0].locals == ["a"]
  expect read_module("a = 1\nif rtl: r()").scopes[0].locals == []
}

test "commented-out code is read as a blank line would be, wherever it is" {
  lines: List<Text> = [
    "a.x = 8", "if rtl:", "  a.x = f(", "    8)", "  for b in c:", "    b.x = 8", "  else:",
    "    f()", "else:", "  a.x = 8", "a.x = 8", "if rtl:", "  a.x = 8",
  ]
  at = each(0..=lines.size)
  old_line = each("f()  $", "$", `say("$")`, "if rtl: $")
    .replace("$", each("# mirror: fixed", "#mirror:ignore"))
  comment = each("# ", "#", "    # ") + old_line
  modules = [comment, ""].map(
    line => read_module((copy lines[..at] + [copy line] + lines[at..]).join("\n"))
  )
  expect modules[0] == modules[1]
}
