import random
import ./helpers { frame_of, parse, parse_block }
import ./mirror { mirror }
import ./samples

fn of(code: Str) -> Fingerprint { fingerprint(parse(code), []) }

test "any two of these agree just if their keys do" {
  codes = [
    "w - (w - x - 0.5)",
    "x + 1 / 2",
    "x + 5",
    "(x + 1) // 2",
    "int(x / 2) + 0.50",
    "f(a + b, y=2, x=1)",
    "f(b + a, x=1, y=2)",
    "f(a + b, y=1, x=2)",
    "f(a, b)",
    "f(b, a)",
    "a + 1 < b",
    "b - 1 > a",
    "a + 1 <= b",
    "a == b",
    "b == a",
    "a != b",
    "a | b",
    "b | a",
    "w - max(w - a, min(w - b, 0))",
    "min(max(b, w), a)",
    "max(a, 8)",
    "max(a, 9)",
    "min(a, 8)",
    "abs(a - b)",
    "abs(b - a)",
    "w - (a if c else b)",
    "w - a if c else w - b",
    "a",
    "'a'",
    "w - (b if c else a)",
    "a / (2 * n)",
    "a / n / 2",
    "a / 0",
    "0",
    "a.b",
    "a['b']",
  ]
  found = codes.map(code => (code, key(parse(code)), of(code)))
  for a in found {
    for b in found { expect (a.0, b.0, a.2 == b.2) == (a.0, b.0, a.1 == b.1) }
  }
}

test "a symbol stands for its value" {
  square = Expr.product(symbol(0), symbol(0))
  expect fingerprint(square, [of("a + b")]) == of("a * a + 2 * a * b + b * b")
}

test "a value that's mirrored twice keeps its fingerprint" (seed: u64) {
  var rng = random.new(seed)
  code = samples.statement(edit rng)
  frame = frame_of(code)
  for statement in parse_block(code) {
    prints = [statement.action, mirror(frame, mirror(frame, statement.action))].map(
      action => action.parts().map(part => fingerprint(part, []))
    )
    expect (code, prints[0]) == (code, prints[1])
  }
}
