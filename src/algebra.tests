import random
import ./helpers { parse }

fn simplified(code: Str) -> Text { key(parse(code)) }

expect simplified("width - (width - x - w + gap)") == "w + x - gap"
expect simplified("width - i * w - w") == simplified("width - (1 + i) * w")
expect simplified("width - w - (width - w) / 2") == "width / 2 - w / 2"
expect simplified("0.1 + 0.2 + 0.35 * a + 2 * b / 3") == "0.35 * a + 2 * b / 3 + 0.3"
expect simplified("a / (2 * n) + 1 / (b + a) - 1 / 0") == "a / n / 2 + 1 / (a + b) - 1 / 0"
expect simplified("f(a % b + 0) - f(a % b)") == "0"
expect simplified("9223372036854775807 + 1") == "9223372036854775808"

test "these agree" {
  (a, b) = each(
    ("f(a + b, y=2, x=1)", "f(b + a, x=1, y=2)"),
    ("x + 1 < limit", "limit - 1 > x"),
    ("0 <= x <= n", "n >= x and x >= 0"),
    ("a == b", "b == a"),
    ("Top | Left", "Left | Top"),
  )
  expect simplified(a) == simplified(b)
}

test "these don't agree" {
  (a, b) = each(
    ("a - b", "b - a"),
    ("f(a, b)", "f(b, a)"),
    ("a < b", "a <= b"),
    ("a or b", "b or a"),
    ("a * (b % c)", "a * b % c"),
    ("a / b", "b / a"),
    ("a", `"a"`),
  )
  expect simplified(a) != simplified(b)
}

type Letter = a | b | c

type Formula =
  | digit(Digit)
  | letter(Letter)
  | add(List<Formula>)
  | minus(Formula)
  | times(Formula, Formula)
  | half(Formula)

type Digit = Int where 0 <= it <= 4

fn Formula.expr(self) -> Expr {
  match self {
    :digit(digit) => :number("{digit}")
    :letter(letter) => :variable(letter.name)
    :add(parts) => :sum(parts.map(part => part.expr()) + [:number("0")])
    :minus(value) => :negative(value.expr())
    :times(left, right) => :product(left.expr(), right.expr())
    :half(value) => :quotient(value.expr(), :number("2"))
  }
}

fn evaluate(expr: Expr, values: [i8; 3]) -> Ratio {
  match expr {
    :number(digits) => Ratio.parse(digits) else panic("that isn't a number")
    :variable(name) => Ratio.of(values[name[0] - 'a'])
    :negative(value) => evaluate(value, values).negated()
    :product(left, right) => evaluate(left, values).times(evaluate(right, values))
    :quotient(left, right) => evaluate(left, values)
      .times(evaluate(right, values).inverse() else panic("that divides by 0"))
    :sum(parts) => {
      var total = Ratio.of(0)
      for part in parts { total = total.plus(evaluate(part, values)) }
      total
    }
    else => panic("that isn't arithmetic")
  }
}

test "simplifying keeps the value" (formula: Formula, values: [i8; 3]) {
  expect evaluate(parse(key(formula.expr())), values) == evaluate(formula.expr(), values)
}

fn shuffled(expr: Expr, edit rng: random.Rng) -> Expr {
  var result = expr.map_parts(part => shuffled(part, edit rng))
  if edit result is :sum(parts) { rng.shuffle(edit parts) }
  result
}

test "sums agree in any order, at any depth" (formula: Formula, seed: u64) {
  var rng = random.new(seed)
  expr = syntax.call_of("f", [formula.expr()])
  expect key(shuffled(expr, edit rng)) == key(expr)
}
