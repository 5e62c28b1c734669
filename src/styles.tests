import ./helpers { advice_on, findings, overridden, paired }

fn exchanged(text: Str) -> Text { with_values_exchanged(text).map(part => part.text).join("") }

test "the second and the fourth value are exchanged, and the rest stays as it's written" {
  // Each @ is the right or the left.
  shape = each(
    "padding: 0 @ 0 @",
    "margin:1px  @\t3px @ ;color: red",
    "MARGIN : auto @ auto @ !important",
    "margin: 0 @ 0 @! IMPORTANT;",
    "QLabel::item:hover\{padding:0 @ 0 @}",
    "a \{\r\n  padding:\r\n    0 @\r\n    0 @\r\n}",
    "font: David\npadding: 0 @ 0 @\ncolor: red",
    "a \{ /* it's; wide */ padding: 0 /* top */ @ 0 @/* end */ }",
    `<input accept="image/*" style="padding: 0 @ 0 @">`,
    `note: (<b style='padding: 0 @ 0 @'>שלום</b>)`,
    `a {{ color: {}; padding: 0 @ 0 @}}`,
    `{base}padding: 0 @ 0 @; width: %dpx`,
    "%s padding: 0 @ 0 @",
  )
  (right, left) = each(
    ("12px", "-4.5em"),
    ("10%", "5%%"),
    ("auto", "0"),
    ("calc((100% - 2px) / 2)", "var(--a, 1px)"),
  )
  expect exchanged(shape.replace_first("@", right).replace("@", left))
    == shape.replace_first("@", left).replace("@", right)
}

test "each property that gives four sides has them exchanged" {
  property = each(
    "inset",
    "scroll-margin",
    "scroll-padding",
    "border-width",
    "border-image-slice",
    "border-image-width",
    "border-image-outset",
    "-fx-padding",
    "--card-margin",
  )
  expect exchanged("{property}: 1 2 3 4") == "{property}: 1 4 3 2"
}

test "a border's values may be words" {
  expect exchanged("border-style: none solid none dotted; border-color: red #fff red @accent")
    == "border-style: none dotted none solid; border-color: red @accent red #fff"
  gradient = "qlineargradient(\nx1: 0, y1: 0,\nstop: 0 red)"
  expect exchanged("border-color: red {gradient} red blue")
    == "border-color: red blue red {gradient}"
}

test "four lengths under any other name are sides too" {
  property = each("--gutter", "spacing", "border")
  expect exchanged("{property}: 0 -1.5em auto calc(1px + 2%)")
    == "{property}: 0 calc(1px + 2%) auto -1.5em"
}

test "a radius gives corners, and each trades with the one beside it" {
  property = each("border-radius", "-moz-outline-radius", "--radius-large")
  expect exchanged("{property}: 1px 2px 3px 4px") == "{property}: 2px 1px 4px 3px"
  expect exchanged("{property}: 4px 4px 0 0") == "{property}: 4px 4px 0 0"
}

test "other counts, placeholders and values with no property are left alone" {
  text = each(
    "margin: 1px 2px 3px",
    "margin: 1px 2px 3px !important",
    "margin: 1px 2px 3px\ncolor: red",
    "margin: 1px 2px 3px 4px 5px",
    "margin: 1px 2px 3px 4px\n5px",
    "margin: 1px calc(2px + 3px)",
    "margin: 1px 2px 3px calc(4px",
    "margin: 1px 2px 3px -",
    "padding: 1, 2, 3, 4",
    "border-radius: 1px 2px / 3px",
    "border-radius: 1px 2px/3px 4px 5px",
    "3 3 12 6",
    "/* margin: 1px 2px 3px 4px; */",
    `margin: 0 {gap}px 0 4px`,
    `margin: 0 2px 0 4{}`,
    `margin: 0 2px 0 4px {rest}`,
    `margin: 0 calc(1px + {}px) 0 4px`,
    `{prefix}-margin: 0 2px 0 4px`,
    "%s-margin: 0 2px 0 4px",
    "margin: %dpx 2px 0 4px",
    "margin: 0 1%dpx 0 4px",
    "margin: 0 %(gap)s 0 4px",
    "margin: 0 %.1f%% 0 4px",
    "margin: 0 $gap 0 4px",
  )
  expect exchanged(text) == text
}

test "four values that aren't sides are left alone, and so is a sentence" {
  text = each(
    "box-shadow: 0 2px 4px black",
    "box-shadow: 0 2px 4px 1px",
    "--shadow-inset: 0 2px 4px black",
    "--raised: 0 2px 4px black",
    "--tracks: 1px 2px 1fr 2fr",
    "font: bold 12px Noto Sans",
    "transition: opacity 1s ease 2s",
    "background-position: left 10px top 20px",
    "grid-template-rows: 10px 20px 30px 40px",
    "stroke-dasharray: 1px 2px 3px 4px",
    "error: could not open it",
    "style: bold red on white",
    "scores: 1 2 3 4",
    "margin: must not be negative",
    "Profit margin: 10% 12% 9% 14%",
  )
  expect exchanged(text) == text
}

test "four values before a + are exchanged, and turn back, even if a bare number comes last" {
  (ltr, rtl) = (`a.css = "margin: 0 0 0 4px" + rest`, `a.css = "margin: 0 4px 0 0 " + rest`)
  expect advice_on(paired(ltr, ltr)) == [rtl]
  expect advice_on(paired(rtl, ltr)) == []
  written = each([Text(rtl), rtl.replace(` " +`, `" +`)])
  expect advice_on(each([paired(ltr, written), overridden(ltr, written)])) == []
}

test "a bare number before a + is like a placeholder, wherever the string is" {
  line = each("a.css = $", "top = Bar($)", "f(css=base + $)")
  (same, broken) = (
    line.replace("$", `"padding: 0 12px 0 4" + unit`),
    line.replace("$", `"padding: 0 4 0 12px" + unit`),
  )
  expect advice_on(paired(same, same)) == []
  expect advice_on(paired(same, broken)) == [same]
}

test "a style's margin is mirrored even if its font has a capital" {
  code = `style("font-family: Arial; margin-left: 8px")`
  expect findings(code, code) == ["5 not_mirrored: {code.replace("left", "right")}"]
}

test "a style's four values have to trade places wherever its string is" {
  line = each(
    `top = Bar("$")`,
    `self.css_top = "$"`,
    `style("$" + top_border)`,
    `y = draw(label, style="$")`,
    `bottom = Bar(style="$; color: {}".format(color))`,
    `style("$; color: %s" % color)`,
    `return {"css": "$"}`,
  )
  ltr = line.replace("$", "padding: 0 12px 0 4px")
  rtl = line.replace("$", "padding: 0 4px 0 12px")
  expect findings(ltr, rtl) == []
  expect findings(ltr, ltr) == ["5 not_mirrored: {rtl}"]
}

test "so they do in a string that's translated" {
  ltr = `f("<p style='padding: 0 1px 0 2px; margin: 0 3px 0 4px'>Hello</p>")`
  rtl = `f("<p style='margin: 0 4px 0 3px; padding: $'>שלום</p>")`
  expect findings(ltr, rtl.replace("$", "0 2px 0 1px")) == []
  expect findings(ltr, rtl.replace("$", each("0 1px 0 2px", "0 1px")))
    == [`5 disagrees: f("<p style='padding: 0 2px 0 1px; margin: 0 4px 0 3px'>Hello</p>")`]
}
