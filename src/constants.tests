import ./helpers { advice_on, overridden, paired }

// Code that has a constant at @, copied, and rightly or wrongly mirrored with its opposite at $.
fn each_use() -> Text {
  line = each(
    "a.align = @",
    "a.setAlignment(@)",
    "f(y, int(@))",
    "Label(style=@, y=4)",
    "flags |= @",
    "return @",
    "f(a.align == (@))",
    "f(\{'anchor': @})",
    "a.y = f(@)",
    "side = @\nf(side)",
    "a.align = @\nx = content_left + 8",
  )
  rtl = each([Text(line), line.replace("@", "$").replace("left + 8", "right - 8")])
  each([paired(line, rtl), overridden(line, rtl)])
}

// Each spelling has `Left` or `LEFT` in it.
fn expect_alike(code: Str, spelling: Str, usual: Str) {
  told = [spelling, usual].map(left => {
    right = left.replace("Left", "Right").replace("LEFT", "RIGHT")
    advice_on(code.replace("@", left).replace("$", right))
      .map(line => line.replace(right, "$").replace(left, "@").replace("(", "").replace(")", ""))
  })

  expect (code, told[0]) == (code, told[1])
}

test "flags that are added are told what they would be with |" {
  flags = each(
    "Qt.AlignLeft ? Qt.AlignTop",
    "Qt.AlignBottom ? Qt.TextWordWrap ? Qt.AlignLeft",
    "extra ? wx.ALIGN_LEFT ? wx.ALIGN_CENTER_VERTICAL",
    "LEFT ? (TOP if a else BOTTOM)",
  )
  expect_alike(each_use(), flags.replace("?", "+"), flags.replace("?", "|"))
}

test "a corner is told the same whichever of its words comes first" {
  (spelling, usual) = each(
    ("Anchor.LEFT_TOP", "Anchor.TOP_LEFT"),
    ("ALIGN_LEFT_BOTTOM", "ALIGN_BOTTOM_LEFT"),
    ("Qt.LeftTop", "Qt.TopLeft"),
  )
  expect_alike(each_use(), spelling, usual)
}

test "a vertical position that only has a side in its name still doesn't flip" {
  line = each("f(@)", "f(@ + 4)", "f(a > @)").replace(
    "@",
    each(
      "left_top",
      "a.left_top",
      "LEFT_PANEL_TOP",
      "LEFT_Y",
      "HEBREW_BASELINE",
      "MARGIN_TOP + MARGIN_LEFT",
      "HEADER_TOP + EXTRA_LEFT",
      "y + Qt.AlignLeft + Qt.AlignTop",
    ),
  )
  code = "{line}\nLEFT_TOP = 8"
  expect advice_on(paired(code, code)) == []
}
