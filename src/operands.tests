import ./helpers { parse }

test "a value depends on a path anywhere, on an operand only in its arithmetic, and on neither if it cancels" {
  (code, on_path, on_operand) = each(
    ("2 * y + 1", true, true),
    ("max(y, 0)", true, true),
    ("f(y)", true, false),
    ("1 if y else 2", true, false),
    ("y + gap - y", false, false),
    ("f(lambda y: y)", false, false),
  )
  expect depends_on(parse(code), parse("y")) == on_path
  expect depends_on_operands(parse(code), [parse("y")]) == on_operand
}

expect depends_on_operands(parse("top - y"), [parse("top"), parse("y")])
