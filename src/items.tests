// How an item or its width is spelled makes no difference to what a layout is told.
import ./helpers { advice_on, overridden, paired }

// Layouts of an item @, with their mirror images.
const layouts: List<(Text, Text)> = [
  ("@.x = 8", "@.x = width - @.width - 8"),
  ("@.x += 8", "@.x -= 8"),
  ("@.left = 8\n@.dx = 2", "@.right = width - 8\n@.dx = -2"),
  ("@.centerx = b.right", "@.centerx = b.left"),
  ("b.left = @.x + @.width + 4", "b.right = @.x - 4"),
  ("b.left = @.right + 4", "b.right = @.left - 4"),
  ("@.set_x(@.width)", "@.set_x(width - 2 * @.width)"),
  ("@.move(8, 4)", "@.move(width - @.width - 8, 4)"),
  ("draw(@, x=8, anchor='w')", "draw(@, x=width - @.width - 8, anchor='e')"),
  ("self.x = @.width", "self.x = width - self.width - @.width"),
  ("@ = make()\n@.x = 8\nb.left = @.x", "@.x = width - @.width - 8\nb.right = @.x + @.width"),
  (
    "x = 8\nfor @ in row: @.x = x; x += @.width + gap",
    "x = width - 8\nfor @ in row: x -= @.width; @.x = x; x -= gap",
  ),
]

// Each layout is tried as a pair and as an override, right and wrong.
fn each_layout() -> Text {
  (ltr, right) = each(layouts)
  rtl = each([copy right, copy ltr, right.replace(" - @.width", "")])
  each([paired(ltr, rtl), overridden(ltr, rtl)])
}

// Puts a line at the top of the function, where it isn't a default.
fn beside(code: Str, line: Str) -> Text { code.replace("place()", "place(a={line})") }

fn expect_alike(code: Str, name: Str, usual: Str) {
  named = code.replace("@", name)
  expect (named, advice_on(named))
    == (named, advice_on(code.replace("@", usual)).map(line => line.replace(usual, name)))
}

test "calling an item w never changes the advice" {
  owner = each("", "self.")
  expect_alike(each_layout(), "{owner}w", "{owner}q")
}

test "nor does it if the item is fixed" {
  code = paired("@.x = 8\nb.pack(anchor='w')", "@.x = 8\nb.pack(anchor='w')")
  expect_alike(code + "@ = Logo()  # mirror: fixed", "w", "q")
}

test "nor does any other name, if the function uses the item's x and its width" {
  name = each("focus_border", "night_shift", "text_cursor", "week_start")
  expect_alike(beside(each_layout(), "@.x + @.width"), name, "quick_link")
}

test "with no width, or no x, such a name still says what's measured" {
  (ltr, rtl) = each(
    ("focus_border.x = 8", "focus_border.x = 8"),
    ("night_shift.x = 8", "night_shift.x = -8"),
    ("week_start.x = 8", "week_start.x = width - 8"),
    ("a.style.left = a.style.width", "a.style.right = a.style.width"),
  )
  expect advice_on(paired(ltr, rtl)) == []
}

test "w may be a width as well as an item in one function" {
  start = "w = max(w.width for w in row)"
  expect advice_on(paired("{start}\nx = 8", "{start}\nx = width - w - 8")) == []
}
