import ./helpers { advice_on, paired }

test "a value that's kept under any name is mirrored just once on its way to an item" {
  (ltr, rtl) = each(
    (
      "after = icon.right + gap\nlabel.left = after",
      "after = icon.left - gap\nlabel.right = after",
    ),
    (
      "center = (row.left + row.right) / 2\nicon.x = center - icon.width / 2",
      "center = (row.left + row.right) / 2\nicon.x = center - icon.width / 2",
    ),
    ("room = width - icon.right\nlabel.width = room", "room = icon.left\nlabel.width = room"),
    ("dx = 2\nstride = dx * 3\nx += stride", "dx = -2\nstride = dx * 3\nx += stride"),
    ("saved = icon.x\nshake()\nicon.x = saved", "saved = icon.x\nshake()\nicon.x = saved"),
    (
      "reach = 0\nfor t in tabs: reach = max(reach, t.right)\nicon.left = reach",
      "reach = width\nfor t in tabs: reach = min(reach, t.left)\nicon.right = reach",
    ),
  )
  expect advice_on(paired(ltr, rtl)) == []
}

test "one that's mirrored twice is found" {
  expect advice_on(paired("at = a.right\nb.left = at", "at = a.left\nb.right = width - at"))
    == ["b.right = at"]
}

test "a name that also holds a vertical position isn't expected to flip it" {
  expect advice_on(paired("n = x + 1\nf(n)\nn = y + 1\nf(n)", "n = x - 1\nf(n)\nn = y + 1\nf(n)"))
    == []
}

test "nor is one that also holds text expected to do arithmetic on it" {
  code = `shown = "(" + f(shown) + ")"`
  expect advice_on(paired("shown = a.right\n{code}", "shown = a.left\n{code}")) == []
}

test "what a name holds doesn't depend on the order of a min's values" {
  expect advice_on(
    paired("n = min(a.left, width - b.right)\nf(n)", "n = min(b.left, width - a.right)\nf(n)")
  ) == []
}
