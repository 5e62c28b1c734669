// How an item or its width is spelled makes no difference to what a layout is told.
import ./helpers { advice_on, overridden, paired }

// Layouts of an item @, with their mirror images.
const layouts: List<(Text, Text)> = [
  ("@.x = 8", "@.x = width - @.width - 8"),
  ("@.x += 8", "@.x -= 8"),
  ("@.left = 8\n@.dx = 2", "@.right = width - 8\n@.dx = -2"),
  ("@.centerx = b.right", "@.centerx = b.left"),
  ("b.left = @.x + @.width + 4", "b.right = @.x - 4"),
  ("b.left = @.right + 4", "b.right = @.left - 4"),
  ("@.set_x(@.width)", "@.set_x(width - 2 * @.width)"),
  ("@.move(8, 4)", "@.move(width - @.width - 8, 4)"),
  ("draw(@, x=8, anchor='w')", "draw(@, x=width - @.width - 8, anchor='e')"),
  ("self.x = @.width", "self.x = width - self.width - @.width"),
  ("@ = make()\n@.x = 8\nb.left = @.x", "@.x = width - @.width - 8\nb.right = @.x + @.width"),
  (
    "x = 8\nfor @ in row: @.x = x; x += @.width + gap",
    "x = width - 8\nfor @ in row: x -= @.width; @.x = x; x -= gap",
  ),
]

// Each layout is tried as a pair and as an override, right and wrong.
fn each_layout(choices: [(Text, Text)]) -> Text {
  (ltr, right) = each(choices)
  rtl = each([copy right, copy ltr, right.replace(" - @.width", "")])
  each([paired(ltr, rtl), overridden(ltr, rtl)])
}

// Puts a line at the top of the function, where it isn't a default.
fn beside(code: Str, line: Str) -> Text { code.replace("place()", "place(a={line})") }

fn expect_alike(code: Str, name: Str, usual: Str) {
  named = code.replace("@", name)
  expect (named, advice_on(named))
    == (named, advice_on(code.replace("@", usual)).map(line => line.replace(usual, name)))
}

test "calling an item w never changes the advice" {
  owner = each("", "self.")
  expect_alike(each_layout(layouts), "{owner}w", "{owner}q")
}

test "nor does it if the item is fixed" {
  code = paired("@.x = 8\nb.pack(anchor='w')", "@.x = 8\nb.pack(anchor='w')")
  expect_alike(code + "@ = Logo()  # mirror: fixed", "w", "q")
}

test "nor does any other name, if the function uses the item's x and its width" {
  name = each("focus_border", "night_shift", "text_cursor", "week_start")
  expect_alike(beside(each_layout(layouts), "@.x + @.width"), name, "quick_link")
}

test "with no width, or no x, such a name still says what's measured" {
  (ltr, rtl) = each(
    ("focus_border.x = 8", "focus_border.x = 8"),
    ("night_shift.x = 8", "night_shift.x = -8"),
    ("week_start.x = 8", "week_start.x = width - 8"),
    ("a.style.left = a.style.width", "a.style.right = a.style.width"),
  )
  expect advice_on(paired(ltr, rtl)) == []
}

test "w may be a width as well as an item in one function" {
  start = "w = max(w.width for w in row)"
  expect advice_on(paired("{start}\nx = 8", "{start}\nx = width - w - 8")) == []
}

// More layouts, in which there are other widths to choose from.
const among_widths: List<(Text, Text)> = [
  ("x = parent.width - 40", "x = 40"),
  ("@.x = 8", "@.x = self.width - @.width - 8"),
  ("self.x = 8", "self.x = screen.width - self.width - 8"),
  ("x = 8", "x = width - @.width - 8"),
  ("@.x = b.x + b.width + @.width", "@.x = b.x - 2 * @.width"),
  ("@.move(self.width - 40, 4)", "@.move(40 - @.width, 4)"),
  ("@.move(b.x() + b.width + 4, 4)", "@.move(b.x() - @.width - 4, 4)"),
  ("@.setX(b.x + b.width)", "@.setX(b.x - @.width)"),
  ("@.x = 8", "@.x = width - @.width - @.x"),
  ("for @ in row: f(@, x); x += @.width", "for @ in row: f(@, x - @.width); x -= @.width"),
  (
    "for @ in row: @.x = pen.x; f(pen.width); pen.x += @.width",
    "for @ in row: pen.x -= @.width; @.x = pen.x; f(pen.width)",
  ),
  ("n = @.width\nif a: return", "if a: return\nn = @.width"),
]

test "writing widths as calls never changes the advice, apart from the parentheses" {
  code = each_layout(layouts + among_widths).replace("@", "q")
  method = each(".width()", ".get_width()")

  // A width that the code never mentions can't be known to be a call.
  called = code.replace(".width", method)
  unmentioned = ["q", "b", "self"].filter(item => not code.contains("{item}.width"))
  [with_calls, with_attributes] = [
    advice_on(called),
    advice_on(code).map(line => line.replace(".width", method)),
  ].map(lines => {
    var text = lines.join("\n")
    for item in unmentioned { text = text.replace("{item}{method}", "{item}.width") }
    text
  }) else panic("there are two")

  expect (called, with_calls) == (called, with_attributes)
}

test "a width may be a call that's given a value" {
  (ltr, rtl) = each(
    ("draw(t, x=8)", "draw(t, x=width - font.width(t) - 8)"),
    ("draw(t, x)\nx += font.width(t) + gap", "x -= font.width(t)\ndraw(t, x)\nx -= gap"),
  )
  expect advice_on(paired(ltr, rtl)) == []
}

test "an item is moved by its own width, and never by a neighbor's" {
  call = each("icon.move($, 4)", "icon.move(x=$)", "icon.setX($)")
  (ltr, wrong, right) = each(
    ("b.x() + b.width() + 4", "b.x() - b.width() - 4", "b.x() - icon.width() - 4"),
    ("b.x + b.width + 4", "b.x - b.width - 4", "b.x - icon.width - 4"),
    ("8", "width - b.width - 8", "width - icon_width - 8"),
    ("8", "width - b.rect.width - 8", "width - icon.sizeHint().width() - 8"),
  )
  advice = advice_on(paired(call.replace("$", ltr), call.replace("$", wrong)))
  expect advice == [call.replace("$", if ltr == "8" { "width - 8" } else { right })]
  expect advice_on(paired(call.replace("$", ltr), call.replace("$", right))) == []
}

test "a neighbor may be known by just its x and its width" {
  move = "icon.move(b_x + b_width + 4, 4)"
  advice =
    advice_on(paired("b_x = 0\n{move}", "b_x = width - b_width\nicon.move(b_x - b_width - 4, 4)"))
  expect advice == ["icon.move(b_x - icon.width - 4, 4)"]
}

test "a cursor called self.x is told what self.pen_x would be" {
  (ltr, right) = each(
    (
      "@ = 8\nfor t in row: t.x = @; @ += t.width + gap",
      "@ = $ - 8\nfor t in row: @ -= t.width; t.x = @; @ -= gap",
    ),
    (
      "while @ < $: f(t, (@, y)); @ = @ + t.width",
      "while @ > 0: f(t, (@ - t.width, y)); @ = @ - t.width",
    ),
    (
      "for t in row: t.left = @; @ += t.width\nb.x = $",
      "for t in row: t.right = @; @ -= t.width\nb.x = -b.width",
    ),
  )
  rtl = each([Text(right), Text(ltr) + "\nf($)", right.replace("-=", "+=")])
  step = "for t in row: @ += step"
  code = each([
    paired(ltr, rtl),
    paired("@ = 8", "@ = $ - 8") + "  {step}",
    overridden("@ = 8", "@ = $ - @") + "    {step}",
  ]).replace("$", each("self.width", "self.width()", "self.get_width()"))
  expect_alike(code, "self.x", "self.pen_x")
}

test "with no width at all, it's placed in self.width, so that the advice holds once it's written in" {
  (ltr, rtl) = ("self.x = 8\nfor t in row: self.x += 4", "self.x = $\nfor t in row: self.x -= 4")
  expect advice_on(paired(ltr, rtl.replace("$", "8"))) == ["self.x = self.width - 8"]
  expect advice_on(paired(ltr, rtl.replace("$", each("self.width - 8", "WIDTH - self.width - 8"))))
    == []
}

test "the advice never repeats a call to get at an item's width" {
  code = "make(8).move(b.x + b.width + 4, 4)"
  expect advice_on(paired(code, code)) == ["make(8).move(b.x - 4, 4)"]
}
