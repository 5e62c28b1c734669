import ./helpers { frame_of, parse }

test "a value moves with x in the same way as a whole and by choice, if it has no choices" {
  (code, movement) = each(
    ("x + gap - x", Movement.still),
    ("(2 * x + 5) // 2", Movement.along),
    ("width - x", Movement.against),
    ("x * zoom", Movement.other),
  )
  expect movement_of_whole(parse(code), is_x) == movement
  expect movements_by_choice(parse(code), is_x) == [movement]
}

test "these are where the two differ" {
  (code, whole, by_choice) = each(
    ("max(x, 8)", Movement.other, Movement.along),
    ("8 if wide else -x", Movement.other, Movement.against),
    ("x * (f(a + b) - f(b + a))", Movement.still, Movement.other),
  )
  expect movement_of_whole(parse(code), is_x) == whole
  expect movements_by_choice(parse(code), is_x) == [by_choice]
}

fn is_x(operand: Expr) -> Bool { operand == :variable("x") }

test "a call places a value unless it's beside another position" {
  (code, whole, by_choice) = each(
    ("f(x) + gap", true, true),
    ("width - f(x)", true, true),
    ("f(x) + b.left - a.right", true, true),
    ("x + f(x)", false, false),
    ("f(x) + a.left - logo.left", false, false),
    ("2 * f(x)", false, false),
    ("max(f(x), 8)", false, true),
    ("(f(x) + g(x)) / 2", false, true),
  )
  (frame, value, calls) = (frame_of(code), parse(code), [parse("f(x)"), parse("g(x)")])
  expect (call_placing_whole(frame, value, calls) is not none) == whole
  expect are_choices_placed_by(frame, value, calls) == by_choice
}
