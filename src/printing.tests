import ./helpers { outline, parse, parse_block }

test "an expression is printed as it was written" {
  code = each(
    `a - (b + c) * -d / (e * 2.5)`,
    `-(a * b) + (c - d)`,
    `self.row["left"].add(icon, *rest, gap=8, **more)`,
    `({"a": [1, 2], "b": (3,)}, (), {1: 2, **c})`,
    `(a or b) and not (c if d else e)`,
    `(a + b) // 2 % (c | d)`,
    `(a < b) == (c in d)`,
    `(-a) ** 2`,
    `(a + b)[1:n + 1, ::2]`,
    `[f(item) for item in (a if b else c) if item is not None]`,
    `(lambda left, n=1: left + n)(True)`,
    `"חזרה \"→\"\n\\\u001b\u202e"`,
    `123456789012345678901234567890`,
  )
  expect print(parse(code)) == code
}

test "some syntax is read as a simpler equivalent" {
  expect print(parse("0 <= x < +n")) == "0 <= x and x < n"
  expect print(parse("0x10 + 1e-3")) == "16 + 0.001"
  expect print(parse(`f"{{left}} {n!r:>{w}}"`)) == `"{{left}} {!r:>{}}".format(n, w)`
  expect print(parse(`"\ud800"`)) == `"\\ud800"`
}

test "each assignment has one target, and statements that do nothing are left out" {
  code = "'About'\nx, y = 1, 2\na = b = 0\nw: int = 3\nh: int\npass\nx -= w + 1\nx *= 2\np, q = r"
  expect outline(parse_block(code))
    == "x = 1; y = 2; a = 0; b = 0; w = 3; x -= w + 1; x *= 2; (p, q) = r"
}

test "a compound statement holds its clauses" {
  code = """
    @cached
    def place(left):
        for item in items:
            if a: break
            else: return 1
        try: f()
        except Error as e: g()
        finally: h()
        match side:
            case "left" if a: raise Error()
    """
  expect outline(parse_block(code))
    == "@cached def place(left): [for item in items: [if a: [break; else: [return 1]]]; "
      + "try: [f(); except Error as e: [g()]; finally: [h()]]; "
      + `match side: [case "left" if a: [raise Error()]]]`
}
