fn of(written: Str) -> Fraction {
  value = Fraction.of(number.read(written.trim_prefix("-")) else panic("not a number"))
  if written.starts_with("-") { value.negated() } else { value }
}

fn Fraction.matches(self, written: Str) -> Bool { @compare(of(written)) == 0 }

test "adds and multiplies without the errors of floats" {
  expect of("0.1").plus(of("0.2")).matches("0.3")
  expect of("8.476").times(of("5.899")).minus(of("50")).matches("-0.000076")
}

test "a product of the largest numbers is exact" {
  largest = of("999999999999999999.999999999999999")
  expect largest.times(largest).divided_by(largest) is some(back) and back.compare(largest) == 0
}

test "a quotient keeps its sign, and there's none for a division by zero" {
  expect of("1").divided_by(of("-4")) is some(quotient) and quotient.matches("-0.25")
  expect of("1").divided_by(of("0")) is none
}

test "a tie rounds as it's told to" {
  expect of("2.345").rounded(2, :half_up).matches("2.35")
  expect of("2.345").rounded(2, :half_even).matches("2.34")
  expect of("2.355").rounded(2, :half_even).matches("2.36")
  expect of("-2.349").rounded(2, :down).matches("-2.34")
}

test "a long sum of products stays small" {
  var sum = of("0")
  for _ in 0..1_000 { sum = sum.plus(of("1.5").times(of("0.2"))) }
  expect sum.matches("300") and sum.denominator.magnitude.bit_length() < 200
}

test "a sum's denominator is no larger than it has to be" (divisors: List<u8>) {
  var sum = of("0"), common = sum.denominator.magnitude
  for divisor in divisors {
    term = of("1").divided_by(of("{divisor}.5")) else panic("it isn't 0")
    sum = sum.plus(term)

    size = term.denominator.magnitude
    common = (common.mul(size).div_rem(common.gcd(size)) else panic("it isn't 0")).quotient
    expect sum.denominator.magnitude == common
  }
}
