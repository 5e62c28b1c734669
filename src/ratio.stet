// Exact fractions of any size, so that no sum depends on the order in which it's added up.
import big { Integer, Nat }

// Always in lowest terms, so equal numbers are ==. The parts are limbs, and not Nats, so that
// ratios can be sorted. That order isn't the numeric one.
pub type Ratio { pub readonly is_negative: Bool, numerator: List<u64>, denominator: List<u64> }

Ratio is Ordered

fn reduced(numerator: Integer, denominator: Nat) -> Ratio {
  if denominator.limbs == [1] {
    return Ratio {
      is_negative: numerator.negative,
      numerator: numerator.magnitude.limbs,
      denominator: [1],
    }
  }

  common = numerator.magnitude.gcd(denominator)
  Ratio {
    is_negative: numerator.negative,
    numerator: divide(numerator.magnitude, common).quotient.limbs,
    denominator: divide(denominator, common).quotient.limbs,
  }
}

fn divide(dividend: Nat, divisor: Nat) -> big.NatDivision {
  dividend.div_rem(divisor) else panic("a denominator is never 0")
}

pub fn Ratio.of(n: Int) -> Ratio { reduced(Integer.from_int(n), Nat.from_u64(1)) }

// Reads digits that may have a point among them.
pub fn Ratio.parse(text: Str) -> Ratio? {
  (whole, after_point) = text.cut('.')
  fraction = after_point else ""
  digits = try Nat.parse_decimal(whole + fraction, max_digits: text.size)
  reduced(digits.to_integer(), Nat.from_u64(10).pow(fraction.size))
}

pub fn Ratio.top(self) -> Nat { Nat.from_limbs(@numerator) }

pub fn Ratio.bottom(self) -> Nat { Nat.from_limbs(@denominator) }

pub fn Ratio.is_zero(self) -> Bool { @numerator.is_empty() }

fn Ratio.top_times(self, factor: Nat) -> Integer {
  Integer.from_sign_and_magnitude(@is_negative, @top().mul(factor))
}

pub fn Ratio.plus(self, other: Ratio) -> Ratio {
  top = @top_times(other.bottom()).add(other.top_times(@bottom()))
  reduced(top, @bottom().mul(other.bottom()))
}

pub fn Ratio.times(self, other: Ratio) -> Ratio {
  top = @top_times(other.top())
  reduced(if other.is_negative { top.neg() } else { top }, @bottom().mul(other.bottom()))
}

pub fn Ratio.negated(self) -> Ratio {
  Ratio { ..self, is_negative: not @is_negative and not @is_zero() }
}

pub fn Ratio.inverse(self) -> Ratio? {
  if @is_zero() { return none }
  Ratio { is_negative: @is_negative, numerator: @denominator, denominator: @numerator }
}

pub fn least(ratios: [Ratio]) -> Ratio {
  require not ratios.is_empty()

  var lowest = ratios[0]
  for ratio in ratios {
    if ratio.plus(lowest.negated()).is_negative { lowest = ratio }
  }

  lowest
}

// Writes the number without its sign, or returns none if its digits would go on forever.
pub fn Ratio.decimal(self) -> Text? {
  if @denominator == [1] { return @top().decimal() }

  // If the denominator divides any power of ten, it divides this one.
  places = @bottom().bit_length()
  scaled = divide(@top().mul(Nat.from_u64(10).pow(places)), @bottom())
  if not scaled.remainder.is_zero() { return none }

  digits = scaled.quotient.decimal().pad_start(places + 1, '0')
  point = digits.size - places
  last = digits.bytes.find_last_where(digit => digit != '0') else 0
  if last < point { digits[..point] } else { "{digits[..point]}.{digits[point..last + 1]}" }
}
