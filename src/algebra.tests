import random
import ./helpers { parse }

fn simplified(code: Str) -> Text { key(parse(code)) }

expect simplified("width - (width - x - w + gap)") == "w + x - gap"
expect simplified("width - i * w - w") == simplified("width - (1 + i) * w")
expect simplified("width - w - (width - w) / 2") == "width / 2 - w / 2"
expect simplified("0.1 + 0.2 + 0.35 * a + 2 * b / 3") == "0.35 * a + 2 * b / 3 + 0.3"
expect simplified("a / (2 * n) + 1 / (b + a) - 1 / 0") == "a / n / 2 + 1 / (a + b) - 1 / 0"
expect simplified("f(a % b + 0) - f(a % b)") == "0"
expect simplified("9223372036854775807 + 1") == "9223372036854775808"

test "these agree" {
  (a, b) = each(
    ("f(a + b, y=2, x=1)", "f(b + a, x=1, y=2)"),
    ("x + 1 < limit", "limit - 1 > x"),
    ("0 <= x <= n", "n >= x and x >= 0"),
    ("a == b", "b == a"),
    ("Top | Left", "Left | Top"),
    ("width - w - (width - w) // 2", "int(width / 2) - round(w / 2)"),
    ("w - max(w - a, min(w - b, 0)) + 1", "min(max(b, w), a) + 1"),
    ("abs(a - b)", "abs(b - a)"),
    ("w - max(w - a, w - b) - min(gap, 4)", "min(a, b) - min(4, gap)"),
    ("n * -(a if c else b) - 2 * max(a, b)", "n * (-a if c else -b) + min(-2 * a, -2 * b)"),
    ("w - (a if c else b)", "w - a if c else w - b"),
  )
  expect simplified(a) == simplified(b)
}

test "these don't agree" {
  (a, b) = each(
    ("a - b", "b - a"),
    ("f(a, b)", "f(b, a)"),
    ("a < b", "a <= b"),
    ("a or b", "b or a"),
    ("a * (b % c)", "a * b % c"),
    ("a / b", "b / a"),
    ("a if c else b", "b if c else a"),
    ("i // 3", "i / 3"),
    ("-max(a, b)", "max(-a, -b)"),
    ("n * max(a, b)", "max(n * a, n * b)"),
    ("-max(*xs, 0)", "min(-xs, 0)"),
    ("a", `"a"`),
  )
  expect simplified(a) != simplified(b)
}

test "tidying keeps the author's order and rounding" {
  expect print(tidy(parse("f(name + '!', z=w - (w - x), a=--1)"))) == `f(name + "!", z=x, a=1)`
  expect print(tidy(parse("width - i * (w + gap)"))) == "width - i * (w + gap)"
  expect print(tidy(parse("w - (w - i // 2)"))) == "i // 2"
}

test "tidying a sum doesn't do arithmetic on the strings inside it" {
  code = each(
    `f(title + name)`,
    `f(a + ", " + b + ", ")`,
    `8 if mode == "wide" else 4`,
    `8 * (name < "m")`,
  )
  expect print(tidy(parse("long_name - (long_name - ({code}))"))) == code
}

test "a quotient agrees with what's shown for it" {
  expr = parse(
    each(
      "a / (1 / (b + c))",
      "a / (n / (1 / (b + c)))",
      "a / (b / 0)",
      "a / (1 / b)",
      "a / (n * (b if c else d))",
    )
  )
  expect key(parse(print(tidy(expr)))) == key(expr)
}

test "deeply nested code is quick to simplify" {
  code = each("max(a, 1 - ", "abs(a - ", "(a == ").repeat(30) + "b" + ")".repeat(30)
  expect simplified("-(-{code})") == simplified(code)
}

type Letter = a | b | c

type Formula =
  | digit(Digit)
  | letter(Letter)
  | add(List<Formula>)
  | minus(Formula)
  | times(Formula, Formula)
  | half(Formula)
  | least(Formula, Formula)
  | most(Formula, Formula)

type Digit = Int where 0 <= it <= 4

// Generated formulas can be hundreds of levels deep, so what's below `depth` is cut off.
fn Formula.expr(self, depth: Int = 12) -> Expr {
  if depth == 0 { return :variable("a") }
  match self {
    :digit(digit) => :number("{digit}")
    :letter(letter) => :variable(letter.name)
    :add(parts) => :sum(parts.map(part => part.expr(depth - 1)) + [:number("0")])
    :minus(value) => :negative(value.expr(depth - 1))
    :times(left, right) => :product(left.expr(depth - 1), right.expr(depth - 1))
    :least(left, right) => call_of("min", [left.expr(depth - 1), right.expr(depth - 1)])
    :most(left, right) => call_of("max", [left.expr(depth - 1), right.expr(depth - 1)])
    :half(value) => :quotient(value.expr(depth - 1), :number("2"))
  }
}

fn evaluate(expr: Expr, values: [i8; 3]) -> Ratio {
  match expr {
    :number(digits) => Ratio.parse(digits) else panic("that isn't a number")
    :variable(name) => Ratio.of(values[name[0] - 'a'])
    :negative(value) => evaluate(value, values).negated()
    :product(left, right) => evaluate(left, values).times(evaluate(right, values))
    :quotient(left, right) => evaluate(left, values)
      .times(evaluate(right, values).inverse() else panic("that divides by 0"))
    :sum(parts) => {
      var total = Ratio.of(0)
      for part in parts { total = total.plus(evaluate(part, values)) }
      total
    }
    :call(callee, [first, second]) => {
      (a, b) = (evaluate(first.value, values), evaluate(second.value, values))
      if a.plus(b.negated()).is_negative == (callee == :variable("min")) { a } else { b }
    }
    else => panic("that isn't arithmetic")
  }
}

test "simplifying keeps the value" (formula: Formula, values: [i8; 3]) {
  set_time_limit(120s)
  expr = formula.expr()
  value = evaluate(expr, values)
  expect evaluate(parse(print(simplify(expr))), values) == value
  expect key(parse(print(tidy(expr)))) == key(expr)

  // A key that has a hash in it can't be worked out.
  if not key(expr).has('#') { expect evaluate(parse(key(expr)), values) == value }
}

fn shuffled(expr: Expr, edit rng: random.Rng) -> Expr {
  var result = expr.map_parts(part => shuffled(part, edit rng))
  if edit result is :sum(parts) { rng.shuffle(edit parts) }
  result
}

test "sums agree in any order, at any depth" (formula: Formula, seed: u64) {
  set_time_limit(120s)
  var rng = random.new(seed)
  expr = call_of("f", [formula.expr()])
  expect key(shuffled(expr, edit rng)) == key(expr)
}
