import ./helpers { parse }
import ./source { Source, Unreadable }

test "an expression is printed as it was written" {
  code = each(
    `a - (b + c) * -d / (e * 2.5)`,
    `-(a * b) + (c - d)`,
    `self.row["left"].add(icon, *rest, gap=8, **more)`,
    `({"a": [1, 2], "b": (3,)}, (), {1: 2, **c})`,
    `(a or b) and not (c if d else e)`,
    `(a + b) // 2 % (c | d)`,
    `(a < b) == (c in d)`,
    `(-a) ** 2`,
    `(a + b)[1:n + 1, ::2]`,
    `[f(item) for item in (a if b else c) if item is not None]`,
    `(lambda left, n=1: left + n)(True)`,
    `"חזרה \"→\"\n\\\u001b\u202e"`,
    `123456789012345678901234567890`,
  )
  expect print(parse(code)) == code
}

test "some syntax is read as a simpler equivalent" {
  expect print(parse("0 <= x < +n")) == "0 <= x and x < n"
  expect print(parse("0x10 + 1e-3")) == "16 + 0.001"
  expect print(parse(`f"{{left}} {n!r:>{w}}"`)) == `"{{left}} {!r:>{}}".format(n, w)`
  expect print(parse(`"\ud800"`)) == `"\\ud800"`
}

test "a syntax error is reported with its line" {
  expect Source.statements("a\nb +") fails Unreadable { line: some(2), .. }
}
