// Simplifies expressions, so that two ways of writing the same arithmetic come out as one.
part proofs/sums

import codec
import sha256
import ./printing { precedence, print }
import ./ratio { Ratio }
import ./syntax {
  Action, Argument, Expr, Form, Hole, Precedence, Relation, call_of, conditional_of, difference,
  map_values, negated,
}
import ./wrappers { wrapper }

// Anything that isn't arithmetic, known by its simplified text.
data Factor {
  is_divisor: Bool,
  text: Text,
  precedence: Int,
  choices: List<List<Term>> = [],  // What a min, a max or a conditional chooses among.
  is_max: Bool = false,
  condition: List<Term> = [],  // Empty for a min or a max.
}

// The factors are sorted. They come first, so that sorting brings like terms together.
data Term { factors: List<Factor>, coefficient: Ratio }

Factor is Ordered
Term is Ordered

// Two expressions agree if they have the same key. Rounding is left out of it, since a centered
// item can't be on the very same pixel in both layouts.
pub fn key(expr: Expr) -> Text { print(simplify(standardize(expr))) }

pub fn is_same(left: Expr, right: Expr) -> Bool { key(left) == key(right) }

pub fn action_key(action: Action) -> Text {
  match action {
    :assign(target, value) => "{key(target)} = {key(value)}"
    :step(target, amount) => "{key(target)} = {key(:sum([target, amount]))}"
    :give(_, value) => "return {key(value)}"
    :other(expr) => key(expr)
  }
}

pub fn tidy_action(action: Action) -> Action {
  match action {
    :step(target, :negative(amount)) => :step(tidy(target), negated(tidy(amount)))
    else => action.map_parts(tidy)
  }
}

// Simplifies each piece of arithmetic that gets shorter by it, and leaves the rest as written.
pub fn tidy(expr: Expr) -> Expr {
  joins = expr is :sum(_) and expr.is_sequence(_ => false)
  if expr.is_arithmetic() and not joins and wrapper(expr) is none {
    shorten(sealed(expr))
  } else {
    expr.map_parts(tidy)
  }
}

// Hides what's inside each operand from `simplify`, which takes everything for a number. It would
// write `mode == "wide"` as a subtraction, and join strings in another order.
fn sealed(expr: Expr) -> Expr {
  match expr {
    :number(_) => expr
    _ if wrapper(expr) is not none => as_text(expr)
    :call(callee, choices) if expr.is_extreme() => :call(callee, map_values(choices, sealed))

    // A divisor stays whole, since a / (b * c) has another key than a / b / c if c is a sum.
    :quotient(left, right) if right is not :number(_) => :quotient(sealed(left), as_text(right))
    _ if expr.is_arithmetic() or expr.conditional() is not none => expr.map_parts(sealed)
    else => as_text(expr)
  }
}

fn as_text(expr: Expr) -> Expr { write_factor(factor_of(tidy(expr))) }

fn shorten(expr: Expr) -> Expr {
  written = expr.map_parts(shorten)
  if not expr.is_arithmetic() { return written }
  simplified = simplify(expr)
  if print(simplified).size < print(written).size { simplified } else { written }
}

// Drops the rounding, and writes each min, max and conditional in a way that doesn't depend on
// whether the arithmetic around it was moved inside. The result isn't meant for people.
fn standardize(expr: Expr) -> Expr {
  if expr.unrounded() is some(exact) { return standardize(exact) }
  if expr.conditional() is some((first, condition, second)) {
    indicator = conditional_of(:number("1"), simplify(standardize(condition)), :number("0"))
    (chosen, otherwise) = (add_up([standardize(first)]), add_up([standardize(second)]))
    change = multiply(bundled(total([chosen, negate(otherwise)])), [opaque(indicator)])
    return write_terms(combine((otherwise + change).sorted()))
  }

  if expr.is_extreme() and expr is :call(callee, arguments) {
    choices = arguments.map(argument => add_up([standardize(argument.value)]))
    is_max = callee == :variable("max")
    return write_terms(
      if is_max { standard_max(choices) } else { negate(standard_max(choices.map(negate))) }
    )
  }

  expr.map_parts(standardize)
}

// Makes one term of a long sum, or else each arm of a conditional would double the number of terms.
// The sum's multiples all get the same factor.
fn bundled(take sum: List<Term>) -> List<Term> {
  if sum.size <= 64 { return sum }
  scale = copy sum[0].coefficient
  inverse = scale.inverse() else panic("a combined term isn't 0")
  scaled = multiply(sum, [Term { factors: [], coefficient: inverse }])
  [Term { ..opaque(write_terms(scaled)), coefficient: scale }]
}

// Returns `base + scale * max(…)`, where each term's coefficient in the choices is 0 at its lowest,
// and 1 is the highest of all.
fn standard_max(choices: [List<Term>]) -> List<Term> {
  base = Set.of(choices.flat_map(choice => choice.map(term => term.factors))).map(factors => {
    coefficients = choices.map(
      choice => choice.first_where(term => term.factors == factors)?.coefficient else Ratio.of(0)
    )
    Term { factors, coefficient: ratio.least(coefficients) }
  })

  excesses = choices.map(choice => combine((choice + negate(base)).sorted()))
  scale =
    ratio.least([Ratio.of(0)] + excesses.flat_map(negate).map(term => term.coefficient)).negated()
  inverse = scale.inverse() else return combine(base.sorted())

  scaled =
    excesses.map(excess => multiply(excess, [Term { factors: [], coefficient: copy inverse }]))
  call = call_of("max", scaled.sorted().map(choice => write_terms(choice)))
  combine((base + [Term { ..opaque(call), coefficient: scale }]).sorted())
}

// A nested choice turns up twice in the one around it, so a long one is known by its hash.
// Otherwise the text would double at each level.
fn opaque(expr: Expr) -> Term {
  factor = factor_of(expr)
  if factor.text.size <= 500 { return lone(factor) }
  lone(factor_of(:variable("#{codec.hex(sha256.sha256(factor.text))}")))
}

fn simplify(expr: Expr) -> Expr {
  if expr.is_arithmetic()
      or expr.is_extreme()
      or expr.conditional() is not none
      or expr is :number(_) {
    return write_terms(normal_form([expr]))
  }

  match expr {
    :compare(left, relation, right) => compare_with_zero(left, relation, right)
    :call(:variable("abs"), [only]) if only.is_plain() => call_of("abs", [either_sign(only.value)])
    else => sort_parts(expr.map_parts(simplify))
  }
}

fn normal_form(parts: [Expr]) -> List<Term> { into_choice(add_up(parts)) }

// Multiplies out a sum, and combines its like terms.
fn add_up(parts: [Expr]) -> List<Term> { total(terms_of_each(parts)) }

fn terms_of_each(parts: [Expr]) -> List<List<Term>> {
  var sums = List<List<Term>>()
  for part in parts { sums.push(terms(part)) }
  sums
}

fn total(take sums: List<List<Term>>) -> List<Term> { combine(joined(sums).sorted()) }

fn joined(take sums: List<List<Term>>) -> List<Term> {
  claim result == (old sums).flat_map(sum => sum)

  var all = List<Term>()
  for sum in take sums { all.append(sum) }
  all
}

fn combine(take sorted_terms: List<Term>) -> List<Term> {
  var combined = List<Term>()
  for term in take sorted_terms {
    if edit combined.last() is some(last) and last.factors == term.factors {
      last.coefficient = last.coefficient.plus(term.coefficient)
    } else {
      combined.push(term)
    }
  }

  combined.retain(term => not term.coefficient.is_zero())
  combined
}

fn terms(expr: Expr) -> List<Term> {
  match expr {
    :number(digits) => {
      coefficient = Ratio.parse(digits) else panic("a number is written in decimal digits")
      [Term { factors: [], coefficient }]
    }
    :sum(parts) => add_up(parts)
    :negative(value) => negate(terms(value))
    :product(left, right) => multiply(terms(left), terms(right))
    :quotient(left, right) => multiply(terms(left), [reciprocal(add_up([right]))])
    :call(callee, choices) if expr.is_extreme() => [
      extreme(callee == :variable("max"), choices.map(choice => normal_form([choice.value]))),
    ]
    _ if expr.conditional() is some((first, condition, second)) => [
      conditional(
        [lone(factor_of(simplify(condition)))],
        [normal_form([first]), normal_form([second])],
      ),
    ]
    else => [lone(factor_of(simplify(expr)))]
  }
}

fn negate(sum: [Term]) -> List<Term> {
  sum.map(term => Term { ..term, coefficient: term.coefficient.negated() })
}

fn lone(take factor: Factor) -> Term { Term { factors: [factor], coefficient: Ratio.of(1) } }

fn factor_of(expr: Expr) -> Factor {
  Factor { is_divisor: false, text: print(expr), precedence: Int(precedence(expr)) }
}

fn extreme(is_max: Bool, choices: [List<Term>]) -> Term {
  in_order = choices.sorted()
  call = call_of(if is_max { "max" } else { "min" }, in_order.map(choice => write_terms(choice)))
  lone(Factor { ..factor_of(call), choices: in_order, is_max })
}

fn conditional(condition: [Term], choices: [List<Term>]) -> Term {
  written = conditional_of(write_terms(choices[0]), write_terms(condition), write_terms(choices[1]))
  lone(Factor { ..factor_of(written), choices, condition })
}

// Moves the arithmetic around a lone choice inside it, so that `w - max(a, b)` becomes
// `min(w - a, w - b)`.
fn into_choice(take sum: List<Term>) -> List<Term> {
  [holder] = sum.filter(has_choice) else return sum
  [factor] = holder.factors else return sum
  if factor.is_divisor { return sum }

  rest = sum.filter(term => not has_choice(term))
  scale = [Term { factors: [], coefficient: holder.coefficient }]
  choices = factor.choices.map(
    choice => into_choice(combine((copy rest + multiply(choice, scale)).sorted()))
  )
  if not factor.condition.is_empty() { return [conditional(factor.condition, choices)] }
  [extreme(factor.is_max != holder.coefficient.is_negative, choices)]
}

fn has_choice(term: Term) -> Bool { term.factors.any(factor => not factor.choices.is_empty()) }

fn multiply(left: [Term], right: [Term]) -> List<Term> {
  products = left.flat_map(a => right.map(b => Term {
    factors: (a.factors + b.factors).sorted(),
    coefficient: a.coefficient.times(b.coefficient),
  }))

  combine(products.sorted())
}

fn reciprocal(divisor: [Term]) -> Term {
  if divisor is [term] and term.coefficient.inverse() is some(coefficient) {
    factors = term.factors.map(factor => Factor { ..factor, is_divisor: not factor.is_divisor })
    return Term { factors, coefficient }
  }

  lone(Factor { ..factor_of(write_terms(divisor)), is_divisor: true })
}

// Puts what's added before what's subtracted, and each constant last, as people do.
fn write_terms(sum: [Term]) -> Expr {
  written = sum
    .sorted_by(term => (term.coefficient.is_negative, term.factors.is_empty()))
    .map(term => {
      if term.coefficient.is_negative { Expr.negative(write_size(term)) } else { write_size(term) }
    })

  match written {
    [] => :number("0")
    [only] => only
    else => :sum(written)
  }
}

// Writes a term without its sign.
fn write_size(term: Term) -> Expr {
  var above = term.factors.filter(factor => not factor.is_divisor).map(write_factor)
  var below = term.factors.filter(factor => factor.is_divisor).map(write_factor)
  top = term.coefficient.top().decimal()
  bottom = term.coefficient.bottom().decimal()
  if (top != "1" or above.is_empty()) and term.coefficient.decimal() is some(digits) {
    above.insert(0, :number(digits))
  } else {
    if top != "1" or above.is_empty() { above.insert(0, :number(top)) }
    if bottom != "1" { below.push(:number(bottom)) }
  }

  var written = above[0]
  for factor in above[1..] { written = :product(written, factor) }
  for divisor in below { written = :quotient(written, divisor) }
  written
}

fn write_factor(factor: Factor) -> Expr {
  precedence = Precedence.all[factor.precedence]
  :form(Form { holes: [], end: factor.text, precedence, is_unordered: false })
}

fn compare_with_zero(left: Expr, relation: Relation, right: Expr) -> Expr {
  zero = Expr.number("0")
  match relation {
    :less | :at_most => :compare(simplify(difference(left, right)), relation, zero)
    :greater | :at_least => compare_with_zero(right, relation.reversed(), left)
    :equal | :unequal => :compare(either_sign(difference(left, right)), relation, zero)
  }
}

// Gives the same result for a value and its negative.
fn either_sign(value: Expr) -> Expr {
  sum = add_up([value])
  plus = write_terms(into_choice(copy sum))
  minus = write_terms(into_choice(negate(sum)))
  if print(plus) > print(minus) { plus } else { minus }
}

// Sorts the parts whose order makes no difference.
fn sort_parts(take expr: Expr) -> Expr {
  match take expr {
    :call(callee, choices)
      if callee is :variable("min" | "max") and choices.all(choice => choice.is_plain()) =>
        :call(callee, choices.sorted_by(choice => print(choice.value)))
    :call(callee, arguments) => :call(callee, sort_labeled(arguments))
    :group(brackets, items) => :group(brackets, sort_labeled(items))
    :form(form) if form.is_unordered => {
      values = form.holes.map(hole => hole.value).sorted_by(print)
      holes =
        List.filled_by(values.size, index => Hole { ..form.holes[index], value: values[index] })
      :form(Form { ..form, holes })
    }
    other => other
  }
}

fn sort_labeled(arguments: [Argument]) -> List<Argument> {
  arguments.sorted_by(argument => argument.label else "")
}
