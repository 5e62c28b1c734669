// Simplifies expressions, so that two ways of writing the same arithmetic come out as one.
import ./printing { precedence, print }
import ./ratio { Ratio }
import ./syntax { Argument, Expr, Form, Hole, Precedence, Relation, difference }

// Anything that isn't arithmetic, known by its simplified text.
data Factor { is_divisor: Bool, text: Text, precedence: Int }

// The factors are sorted. They come first, so that sorting brings like terms together.
data Term { factors: List<Factor>, coefficient: Ratio }

Factor is Ordered
Term is Ordered

// Two expressions agree if they have the same key.
pub fn key(expr: Expr) -> Text { print(simplify(expr)) }

fn simplify(expr: Expr) -> Expr {
  match expr {
    :sum(parts) => write_terms(add_up(parts))
    :number(_) | :negative(_) | :product(_, _) | :quotient(_, _) => write_terms(add_up([expr]))
    :compare(left, relation, right) => compare_with_zero(left, relation, right)
    else => sort_parts(expr.map_parts(simplify))
  }
}

// Multiplies out a sum, and combines its like terms.
fn add_up(parts: [Expr]) -> List<Term> { combine(parts.flat_map(part => terms(part)).sorted()) }

fn combine(sorted_terms: [Term]) -> List<Term> {
  var combined = List<Term>()
  for term in sorted_terms {
    if edit combined.last() is some(last) and last.factors == term.factors {
      last.coefficient = last.coefficient.plus(term.coefficient)
    } else {
      combined.push(term)
    }
  }

  combined.filter(term => not term.coefficient.is_zero())
}

fn terms(expr: Expr) -> List<Term> {
  match expr {
    :number(digits) => {
      coefficient = Ratio.parse(digits) else panic("a number is written in decimal digits")
      [Term { factors: [], coefficient }]
    }
    :sum(parts) => add_up(parts)
    :negative(value) =>
      terms(value).map(term => Term { ..term, coefficient: term.coefficient.negated() })
    :product(left, right) => multiply(terms(left), terms(right))
    :quotient(left, right) => multiply(terms(left), [reciprocal(add_up([right]))])
    else => [single_factor(simplify(expr), is_divisor: false)]
  }
}

fn single_factor(expr: Expr, is_divisor: Bool) -> Term {
  factor = Factor { is_divisor, text: print(expr), precedence: Int(precedence(expr)) }
  Term { factors: [factor], coefficient: Ratio.of(1) }
}

fn multiply(left: [Term], right: [Term]) -> List<Term> {
  products = left.flat_map(a => right.map(b => Term {
    factors: (a.factors + b.factors).sorted(),
    coefficient: a.coefficient.times(b.coefficient),
  }))

  combine(products.sorted())
}

fn reciprocal(divisor: [Term]) -> Term {
  if divisor is [term] and term.coefficient.inverse() is some(coefficient) {
    factors = term.factors.map(factor => Factor { ..factor, is_divisor: not factor.is_divisor })
    return Term { factors, coefficient }
  }

  single_factor(write_terms(divisor), is_divisor: true)
}

// Puts what's added before what's subtracted, and each constant last, as people do.
fn write_terms(sum: [Term]) -> Expr {
  written = sum
    .sorted_by(term => (term.coefficient.is_negative, term.factors.is_empty()))
    .map(term => {
      if term.coefficient.is_negative { Expr.negative(write_size(term)) } else { write_size(term) }
    })

  match written {
    [] => :number("0")
    [only] => only
    else => :sum(written)
  }
}

// Writes a term without its sign.
fn write_size(term: Term) -> Expr {
  var above = term.factors.filter(factor => not factor.is_divisor).map(write_factor)
  var below = term.factors.filter(factor => factor.is_divisor).map(write_factor)
  top = term.coefficient.top().decimal()
  bottom = term.coefficient.bottom().decimal()
  if (top != "1" or above.is_empty()) and term.coefficient.decimal() is some(digits) {
    above.insert(0, :number(digits))
  } else {
    if top != "1" or above.is_empty() { above.insert(0, :number(top)) }
    if bottom != "1" { below.push(:number(bottom)) }
  }

  var written = above[0]
  for factor in above[1..] { written = :product(written, factor) }
  for divisor in below { written = :quotient(written, divisor) }
  written
}

fn write_factor(factor: Factor) -> Expr {
  precedence = Precedence.all[factor.precedence]
  :form(Form { holes: [], end: factor.text, precedence, is_unordered: false })
}

fn compare_with_zero(left: Expr, relation: Relation, right: Expr) -> Expr {
  zero = Expr.number("0")
  match relation {
    :less | :at_most => :compare(simplify(difference(left, right)), relation, zero)
    :greater | :at_least => compare_with_zero(right, relation.reversed(), left)
    :equal | :unequal => :compare(either_sign(difference(left, right)), relation, zero)
  }
}

// Gives the same result for a value and its negative.
fn either_sign(value: Expr) -> Expr {
  plus = simplify(value)
  minus = simplify(:negative(value))
  if print(plus) > print(minus) { plus } else { minus }
}

// Sorts the parts whose order makes no difference.
fn sort_parts(take expr: Expr) -> Expr {
  match take expr {
    :call(callee, arguments) => :call(callee, sort_labeled(arguments))
    :group(brackets, items) => :group(brackets, sort_labeled(items))
    :form(form) if form.is_unordered => {
      values = form.holes.map(hole => hole.value).sorted_by(print)
      holes =
        List.filled_by(values.size, index => Hole { ..form.holes[index], value: values[index] })
      :form(Form { ..form, holes })
    }
    other => other
  }
}

fn sort_labeled(arguments: [Argument]) -> List<Argument> {
  arguments.sorted_by(argument => argument.label else "")
}
