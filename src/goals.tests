import ./helpers { parse, script_of }

// Whether the last default's mirror image has this value.
fn wants(defaults: Str, value: Str, override: Str = "f()", trusts_flips: Bool = false) -> Bool {
  var (frame, script) = script_of(defaults, override)
  script.trusts_flips = trusts_flips
  var values = Values(frame, script.lines)
  goals = goals_of(frame, script, edit values).of_default.values()
  values.are_equal(goals[goals.size - 1].wanted, parse(value))
}

test "a default's goal is the mirror image of the value that it's left with" {
  (defaults, value) = each(
    ("a.x = 8\nb.x = a.x + a.width", "width - b.width - a.width - 8"),
    ("a.left = 8\nb.left = a.right + gap", "width - 8 - a.width - gap"),
    ("a.x = 8\nafter = a.right + 1\nb.cx = after", "width - 9 - a.width"),
    ("a.x = 8\na.x *= 2\na.x += 1", "width - a.width - 17"),
    ("side = 'left'\npack(side=side)", "pack(side='right')"),
    ("a.dx, b.dx = 1, 2\na.dx, b.dx = b.dx, a.dx", "-1"),
  )
  expect wants(defaults, value)
}

test "it goes by the widths that the defaults end up with" {
  expect wants("a.x = 8\na.width = 20\nwidth = 99\nwidth += 1\nb.cx = a.x", "92")
  expect wants("a.width = 1\na.x = a.width\na.width = 20\nf(cx=a.right)", "f(cx=width - 21)")
}

test "what's vertical or fixed keeps its value, even if it's worked out from x" {
  code = each("a.y = $", "logo.x = $", "total = top + $", "f(y=$)", "a.set_y($)", "f(logo, x=$)")
  value = code.replace("$", "8")
  expect wants("x = 8\n" + code.replace("$", "x"), value.cut_text(" = ").1 else value)
}

test "a helper, or something that's flipped, isn't mirrored to begin with" {
  expect wants("x += 1\na.cx = x", "width - x - 1")
  expect wants("a.cx = x", "width - x", override: "x = width - x")
  expect wants("a.cx = row.left", "row.right", override: "a.cx = width - a.cx")
  expect wants(
    "a.cx = row.left",
    "width - row.left",
    override: "a.cx = width - a.cx",
    trusts_flips: true,
  )
}
