import ./helpers { findings_in }

fn parameter_findings(ltr: Str, rtl: Str) -> List<Text> {
  findings_in("def place_ltr({ltr}): f()\ndef place_rtl({rtl}): f()")
}

test "defaults that have a direction get the verdict that assignments would" {
  values = [
    "'←'", "'→'", "'חזרה →'", "Qt.AlignLeft", "Qt.AlignRight", "'w'", "Icon('back.png')",
    "f(left=1)", "None",
  ]
  (ltr, rtl) = (values[each(0..9)], values[each(0..9)])
  if ltr == "None" and rtl == "None" { return }
  (name, opposite) =
    each(("icon", "icon"), ("left_icon", "right_icon"), ("left_icon", "left_icon"), ("top", "top"))
  expected = findings_in("def place_ltr(): {name} = {ltr}\ndef place_rtl(): {opposite} = {rtl}")
  expect parameter_findings("{name}={ltr}", "{opposite}={rtl}") == expected
}

test "a default is found wherever its parameter is" {
  shapes = ["$", "a, b=1, $, c=2", "a, $, /, b=1", "*a, b, $, **c"]
  (ltr, rtl) = (shapes[each(0..4)], shapes[each(0..4)])
  expect parameter_findings(ltr.replace("$", "side=LEFT"), rtl.replace("$", "side=LEFT"))
    == ["2 not_mirrored: side = RIGHT"]
}

test "other defaults aren't compared, and nor are those of a marked function" {
  (ltr, rtl) = each(("x=0, pad_left=1", "x=0, pad_left=2"), ("a='←'", "a"), ("a='←'", "b='←'"))
  expect parameter_findings(ltr, rtl) == []
  mark = each("fixed", "ignore")
  expect findings_in("def f_ltr(a='←'): f()\ndef f_rtl(a='←'):  # mirror: {mark}\n  f()") == []
}

test "a style's four values have to trade places in a default too" {
  code = "def row_ltr(css='margin: 0 1px 0 2px'): f(css)\ndef row_rtl(css='margin: $'): f(css)"
  expect findings_in(code.replace("$", "0 2px 0 1px")) == []
  expect findings_in(code.replace("$", "0 1px 0 2px"))
    == [`2 not_mirrored: css = "margin: 0 2px 0 1px"`]
}
