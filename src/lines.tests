import ./helpers { overridden, read_module }
import ./printing { print_action }

fn lines_in(defaults: Str, override: Str) -> List<Line> {
  lines_of(read_module(overridden(defaults, override)).scopes[0].layouts[0])
}

fn old_value_of(code: Str) -> OldValue? { lines_in("f()", code).last()?.old_value }

test "these subtract or negate their old value" {
  code = each(
    "x = w - x",
    "x = -x",
    "x *= -1",
    "x /= -2",
    "x = -1 * x",
    "x += w - 2 * x",
    "a.x = w - (a.x + a.width)",
    "x = max(0, int(w - x))",
    "x = -x if x else 0",
    "was = x\nx = w - was",
    "x = 8\nx = -x",
  )
  expect old_value_of(code) == :negated
}

test "these build on it" {
  code = each(
    "x -= w",
    "x = x - w",
    "x = w - (8 - x)",
    "x *= 2",
    "x += (goal - x) / 2",
    "x = abs(x)",
    "a |= b",
  )
  expect old_value_of(code) == :built_on
}

test "these pass it on" {
  code = each(
    "a = f(a)",
    "a = a.flipped()",
    "a = OPPOSITE[a]",
    "a = a[::-1]",
    "x = w - f(x)",
    "x += f(x)",
    "b = f(a)\na = b",
  )
  expect old_value_of(code) == :passed_on
}

test "these drop it" {
  expect old_value_of(each("x = w - a.x", "a.x = f(a)", "f(x)")) == :dropped
}

test "an unpacking is only split where one of its targets is set by itself" {
  expect lines_in("x, y = corner\nw, h = size", "x = 8").map(line => print_action(line.action))
    == ["x = corner[0]", "y = corner[1]", "(w, h) = size", "x = 8"]
}
