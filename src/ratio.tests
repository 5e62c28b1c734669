fn number(text: Str) -> Ratio { Ratio.parse(text) else panic("that isn't a number") }

fn fraction(top: Int, bottom: Int) -> Ratio {
  Ratio.of(top).times(Ratio.of(bottom).inverse() else panic("that divides by 0"))
}

expect number("0.1").plus(number("0.2")) == number("0.30")
expect number("2.5").plus(number("2.5").negated()) == Ratio.of(0).negated()
expect Ratio.of(0).inverse() is none
expect fraction(1, 3).decimal() is none
expect fraction(-1, 8).decimal() == "0.125"

test "a decimal is written as it was read" {
  text =
    each("0", "7", "100", "0.035", "10.5", "123456789012345678901234567890.000000000000000000001")
  expect number(text).decimal() == text
}

type Denominator = Int where 1 <= it <= 1000

test "sums and products are the schoolbook ones" (a: i16, b: Denominator, c: i16, d: Denominator) {
  expect fraction(a, b).plus(fraction(c, d)) == fraction(a * d + c * b, b * d)
  expect fraction(a, b).times(fraction(c, d)) == fraction(Int(a) * c, b * d)
  expect fraction(a, b).negated() == fraction(a, -b)
}
