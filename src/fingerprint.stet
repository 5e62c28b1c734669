// Tells values apart without multiplying them out.
//
// A value that's worked out over many lines may double in size at each, so algebra.stet's key could
// take forever. Here each name stands for a hash of itself, and the arithmetic is just done, modulo
// a large prime. Two different values have about one chance in 10^18 of coming out the same.
import sha256
import ./algebra { key }
import ./syntax { Expr }

const prime = 1_000_000_000_000_007_243

pub type Fingerprint = Int where 0 <= it < prime

// Stands for a value whose fingerprint is known. Source code can't have such a name.
pub fn symbol(number: Size) -> Expr { :variable("#{number}") }

pub fn symbol_number(expr: Expr) -> Int? {
  :variable(name) = expr else return none
  (try name.strip_prefix("#")).to_int()
}

// Expressions that have one key have one fingerprint, unless a factor was moved into a min or a
// max.
pub fn fingerprint(expr: Expr, symbols: [Fingerprint]) -> Fingerprint {
  if symbol_number(expr) is some(number) { return symbols[number] }
  if expr.unrounded() is some(exact) { return fingerprint(exact, symbols) }
  if expr is :compare(left, relation, right) {
    excess = plus(fingerprint(left, symbols), negative(fingerprint(right, symbols)))
    return match relation {
      :less | :at_most => hash("{excess} {relation}")
      :greater | :at_least => hash("{negative(excess)} {relation.reversed()}")
      :equal | :unequal => hash("{times(excess, excess)} {relation}")
    }
  }

  if expr.is_extreme() and expr is :call(callee, arguments) {
    choices = arguments.map(argument => fingerprint(argument.value, symbols))
    if callee == :variable("max") { return greatest(choices) }
    return negative(greatest(choices.map(negative)))
  }

  if expr.conditional() is some((first, condition, second)) {
    otherwise = fingerprint(second, symbols)
    change = plus(fingerprint(first, symbols), negative(otherwise))
    return plus(otherwise, times(change, hash("if {fingerprint(condition, symbols)}")))
  }

  match expr {
    :number(digits) => of_number(digits)
    :sum(terms) => total(terms.map(term => fingerprint(term, symbols)))
    :negative(value) => negative(fingerprint(value, symbols))
    :product(left, right) => times(fingerprint(left, symbols), fingerprint(right, symbols))
    :quotient(left, right) => over(fingerprint(left, symbols), fingerprint(right, symbols))
    :call(:variable("abs"), [only]) if only.is_plain() => {
      value = fingerprint(only.value, symbols)
      hash("abs {times(value, value)}")
    }
    else => hash(key(expr.map_parts(part => Expr.variable("{fingerprint(part, symbols)}"))))
  }
}

fn of_number(digits: Str) -> Fingerprint {
  var value: Fingerprint = 0, scale: Fingerprint = 1
  (whole, fraction) = digits.cut('.')
  for at, byte in concat([whole, fraction else ""]) {
    digit = byte.to_digit(10) else panic("a number is written in decimal digits")
    value = plus(times(value, 10), digit)
    if at >= whole.size { scale = times(scale, 10) }
  }

  if scale == 1 { value } else { over(value, scale) }
}

// Adding the same to each choice adds that to the result, as it does to a max.
fn greatest(choices: [Fingerprint]) -> Fingerprint {
  mean = over(total(choices), choices.size)
  plus(mean, hash("max {choices.map(choice => plus(choice, negative(mean))).sorted()}"))
}

fn hash(text: Str) -> Fingerprint {
  bits = sha256.sha256(text).be64(0) else panic("a digest has 32 bytes")
  Int(bits % prime)
}

fn total(terms: [Fingerprint]) -> Fingerprint {
  var sum: Fingerprint = 0
  for term in terms { sum = plus(sum, term) }
  sum
}

fn plus(left: Fingerprint, right: Fingerprint) -> Fingerprint { (left + right) % prime }
fn negative(value: Fingerprint) -> Fingerprint { (prime - value) % prime }
fn times(left: Fingerprint, right: Fingerprint) -> Fingerprint { Int(i128(left) * right % prime) }

// By Fermat's little theorem, a number's inverse is its power of prime - 2.
fn over(top: Fingerprint, bottom: Fingerprint) -> Fingerprint {
  if bottom == 0 { return times(top, hash("1 / 0")) }
  var quotient = top, power = bottom, exponent = prime - 2
  while exponent > 0 {
    if exponent % 2 == 1 { quotient = times(quotient, power) }
    power = times(power, power)
    exponent /= 2
  }

  quotient
}
