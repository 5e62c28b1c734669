import ./helpers { frame_of, overridden, parse, read_module }
import ./lines { lines_of, new_value }

// Whether some code has this value once the defaults have run, and then the override.
fn comes_to(defaults: Str, code: Str, value: Str, override: Str = "f()") -> Bool {
  frame = frame_of(defaults)
  all = lines_of(read_module(overridden(defaults, override)).scopes[0].layouts[0])
  var values = Values(frame, all), state = RunState {}
  for line in all {
    target = line.action.target() else continue
    values.set(edit state, target, values.of(state, new_value(line.action)))
  }

  values.agree(parse(value), values.of(state, parse(code)))
}

expect comes_to("a = 8\nx += a\na = 1\nx *= 2", "x + a", "2 * x + 17")
expect comes_to("col_x[i + 1] = 8", "f(col_x[1 + i])", "f(8)")
expect comes_to("i = 8\nn = 2", "[i * n for i in r], lambda: n", "[i * 2 for i in r], lambda: n")

test "an item's coordinates move together, unless two of them have defaults" {
  expect comes_to("a.left = 8", "a.right, a.centerx, a.x", "8 + a.width, 8 + a.width / 2, 8")
  expect comes_to("a.left = 8", "a.left", "50 - a.width", override: "a.right = 50")
  expect comes_to("a.left = 8\na.right = 50", "a.left", "8")
}

test "a part of something is known by its spelling, unless the override replaces the whole" {
  expect comes_to("a = f(1)", "a.text, a[0]", "a.text, a[0]")
  expect comes_to(
    "a = f(1)",
    "a.text(), a[0], a.width()",
    "f(2).text(), f(2)[0], a.width()",
    override: "a = f(2)",
  )
}

test "a value in Hebrew stands for any that has the same arrows" {
  expect comes_to("name = 'חזרה →'", "f(name, 1 + 1)", "f('Back →', 2)")
  expect not comes_to("name = 'חזרה →'", "f(name, 2)", each("f('Back ←', 2)", "f('Back →', 3)"))
}

test "a value that doubles at each line is followed quickly" {
  expect comes_to("a = 'b'\n" + "a = f(a, a) * (a + 1)\n".repeat(100), "a - a", "0")
}
