import ./helpers { findings_in, paired, with_fixed_logo }

fn notes_and_problems(ltr: Str, rtl: Str) -> (Int, Int) {
  found = findings_in(with_fixed_logo(paired(ltr, rtl)))
  notes = found.count(finding => finding.contains("unjudged"))
  (notes, found.size - notes)
}

fn unjudged_shape() -> Str {
  each(
    "@ *= $",
    "@ /= $",
    "@ //= $",
    "@ %= $",
    "for @ in range($): f()",
    "for @ in reversed(range($, 99)): f()",
    "for i, @ in enumerate(range($)): f()",
    "for tab, @ in zip(tabs, range($)): f()",
  )
}

test "a position that can't be judged gets one note whatever it's set to, and needs a counterpart" {
  (name, opposite) =
    each(("x", "x"), ("a.x", "a.x"), ("a.left", "a.right"), ("col_x[0]", "col_x[0]"))
  shape = unjudged_shape()
  (ltr, rtl) =
    (shape.replace("@", name).replace("$", "2"), shape.replace("$", each("2", "width - 2")))
  expect notes_and_problems(ltr, rtl.replace("@", opposite)) == (1, 0)
  expect notes_and_problems(ltr, rtl.replace("@", each("b.x", "gap"))) == (0, 1)
  expect notes_and_problems(ltr, "pass") == (0, 1) and notes_and_problems("pass", ltr) == (0, 1)
}

test "anything else that's set in those ways is compared, and so is what's fixed" {
  code = unjudged_shape().replace("@", each("y", "a.top", "gap", "dx", "scale_x", "logo.x", "x"))
  mark = if code.starts_with("x") or code.contains(" x ") { "# mirror: fixed\n" } else { "" }
  expect notes_and_problems(mark + code.replace("$", "2"), code.replace("$", "2")) == (0, 0)
  expect notes_and_problems(mark + code.replace("$", "2"), code.replace("$", "3")) == (0, 1)
}

test "such a line hides nothing around it or inside it, and may move as others do" {
  ruler = "for x in range(width - 8, width - 99, -10): "
  (ltr, rtl, expected) = each(
    ("a.x *= 2", "a.x = 2 * a.x + a.width - width", (1, 0)),
    ("a.x *= 2", "a.x = 2", (0, 2)),
    ("a.x *= 2", "a.x *= 3  # mirror: ignore", (0, 0)),
    ("a.x *= 2\nb.x *= 3\ngap *= 4", "gap *= 5\nb.x /= 6\na.x *= 7", (2, 1)),
    ("a.x *= 2\nf(a.x)", "f(a.x)\na.x *= 3", (1, 1)),
    ("for x in range(8, 99, 10): tick(x, '←')", "$tick(x, '←')", (1, 1)),
    ("for x in range(8, 99, 10): tick(x + 2)", "$tick(x + 2)", (1, 1)),
    ("for x in range(9): a.left = x", "for x in range(9): a.right = width - x", (1, 0)),
    ("for x in range(8): f(x)\nfor x in range(9): g(x)", "$g(x)\n$f(x)", (2, 0)),
    ("a.x = x\nb.x *= 2\nx += a.width", "x -= a.width\na.x = x\nb.x *= 2", (1, 0)),
  )
  expect notes_and_problems(ltr, rtl.replace("$", ruler)) == expected
}
