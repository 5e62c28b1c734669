import ./helpers { expect_round_trip, mirror_image }

test "a position that's set to a call that it's passed to has just the call mirrored" {
  (ltr, rtl) = each(("x", "x"), ("self.pen_x", "self.pen_x"), ("a.x", "a.x"), ("a.left", "a.right"))
  call = each(
    "f($)",
    "self.draw_ltr('←', $ + 2)",
    "draw(x=$, side=LEFT)",
    "draw(pos=($, y))",
    "f(g($))",
  ).replace("$", ltr)
  start = "{ltr} = 0\n"
  expect mirror_image("{start}{ltr} = {call}").lines()[1]
    == "{rtl} = {mirror_image(start + call).lines()[1]}"
  expect_round_trip(
    "{ltr} = " + each("$", "width - $", "width - a.width - $", "int($)", "$ + 1").replace("$", call)
  )
}

test "a step after such a call turns round" {
  (code, expected) = each(
    ("x = draw_ltr(word, x) + gap", "x = draw_rtl(word, x) - gap"),
    ("x = 2 + draw_ltr(word, x) - pad_left", "x = draw_rtl(word, x) + pad_right - 2"),
    ("a.x = f(a.x) + gap", "a.x = f(a.x) - gap"),
    ("a.left = f(a.left) + c.left - b.right", "a.right = c.right + f(a.right) - b.left"),
    ("x = width - f(x) - gap", "x = gap + width - f(x)"),
  )
  expect mirror_image(code) == expected
  expect_round_trip(code)
}

test "beside another position, or another such call, it's a distance" {
  (code, expected) = each(
    ("x = x + f(x)", "x = x - f(x)"),
    ("x = a.right + f(x) + gap", "x = a.left - f(x) - gap"),
    ("x = f(x) + g(x)", "x = width - f(x) - g(x)"),
    ("x = 2 * f(x)", "x = width - 2 * f(x)"),
  )
  expect mirror_image(code) == expected
}

test "a call that's arithmetic, or that isn't given a position, is mirrored with it" {
  (code, expected) = each(
    ("x = max(x, 8)", "x = min(width - 8, x)"),
    ("x = abs(x)", "x = width - abs(x)"),
    ("x = math.sqrt(x)", "x = width - math.sqrt(x)"),
    ("x = f(gap)", "x = width - f(gap)"),
    ("x = f(lambda x: x)", "x = width - f(lambda x: x)"),
    ("dx = f(dx)", "dx = -f(dx)"),
  )
  expect mirror_image(code) == expected
}
