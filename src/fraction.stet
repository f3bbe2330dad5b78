// Exact arithmetic for equations. Nothing here overflows, and nothing rounds unless it's asked to.
import big { Integer }
import ./number { Decimals, Number }
import ./ratio { Ratio }

// Fractions aren't reduced, so compare them with `compare` and not with `==`.
pub type Fraction { numerator: Integer, denominator: Integer }
  claim @denominator.value() > 0

pub spec fn Fraction.exact(self) -> Ratio { ratio.of(@top(), @bottom()) }

pub spec fn exact_of(value: Fraction?) -> Ratio? {
  if value is some(fraction) { fraction.exact() } else { none }
}

pub spec fn exact_list(values: [Fraction]) -> [Ratio] { values.map(value => value.exact()) }

pub spec fn exact_rows(rows: [List<Fraction>]) -> [List<Ratio>] { rows.map(row => exact_list(row)) }

// Whether the fraction is `numerator / denominator`.
spec fn Fraction.equals(self, numerator: Int, denominator: Int) -> Bool {
  @top() * denominator == numerator * @bottom()
}

spec fn Fraction.top(self) -> Int { @numerator.value() }
spec fn Fraction.bottom(self) -> Int { @denominator.value() }

pub fn Fraction.of(value: Number) -> Fraction {
  claim result.equals(value, number.one)
  claim result.exact() == ratio.of(value, number.one)

  Fraction { numerator: Integer.from_i128(value), denominator: Integer.from_i128(number.one) }
}

pub fn Fraction.plus(self, other: Fraction) -> Fraction {
  claim result.equals(@top() * other.bottom() + other.top() * @bottom(), @bottom() * other.bottom())
  claim result.exact() == @exact().plus(other.exact()) by {
    ratio.sum_of(@top(), @bottom(), other.top(), other.bottom())
    ratio.same_value(
      result.top(),
      result.bottom(),
      @top() * other.bottom() + other.top() * @bottom(),
      @bottom() * other.bottom(),
    )
  }

  if @denominator.compare(other.denominator) == 0 {
    return Fraction { numerator: @numerator.add(other.numerator), denominator: copy @denominator }
  }

  (own_scale, other_scale) = common_scales(@denominator, other.denominator)
  Fraction {
    numerator: @numerator.mul(own_scale).add(other.numerator.mul(other_scale)),
    denominator: @denominator.mul(own_scale),
  }
}

// What takes each of two denominators to their least common multiple. With their product instead,
// a long sum's denominator would grow with every term.
fn common_scales(a: Integer, b: Integer) -> (Integer, Integer) {
  proved require a.value() > 0, b.value() > 0

  claim result.0.value() > 0 and a.value() * result.0.value() == b.value() * result.1.value()

  division = a.div_rem_floor(b) else panic("a denominator is never 0")
  if division.remainder.is_zero() { return (Integer.from_int(1), division.quotient) }

  divisor = b.magnitude.gcd(division.remainder.magnitude).to_integer()
  (exact_quotient(b, divisor), exact_quotient(a, divisor))
}

// The library's gcd isn't proved, so this checks it.
fn exact_quotient(value: Integer, divisor: Integer) -> Integer {
  claim value.value() == result.value() * divisor.value()

  division = value.div_rem_floor(divisor) else panic("a common divisor is never 0")
  if not division.remainder.is_zero() { panic("a common divisor leaves no remainder") }
  division.quotient
}

pub fn Fraction.minus(self, other: Fraction) -> Fraction {
  claim result.equals(@top() * other.bottom() - other.top() * @bottom(), @bottom() * other.bottom())
  claim result.exact() == @exact().minus(other.exact())

  @plus(other.negated())
}

pub fn Fraction.negated(self) -> Fraction {
  claim result.top() == -@top() and result.bottom() == @bottom()
  claim result.exact() == @exact().negated() by { ratio.sign_of(@top(), @bottom()) }

  Fraction { numerator: @numerator.neg(), denominator: @denominator }
}

pub fn Fraction.abs(self) -> Fraction {
  claim result.equals(max(@top(), -@top()), @bottom())
  claim result.exact() == @exact().abs() by { ratio.sign_of(@top(), @bottom()) }

  Fraction { numerator: @numerator.abs(), denominator: @denominator }
}

pub fn Fraction.times(self, other: Fraction) -> Fraction {
  claim result.equals(@top() * other.top(), @bottom() * other.bottom())
  claim result.exact() == @exact().times(other.exact()) by {
    ratio.product_of(@top(), @bottom(), other.top(), other.bottom())
  }

  Fraction {
    numerator: @numerator.mul(other.numerator),
    denominator: @denominator.mul(other.denominator),
  }
}

pub fn Fraction.divided_by(self, other: Fraction) -> Fraction? {
  claim (result is none) == (other.top() == 0)
  claim if result is some(quotient) {
    quotient.equals(@top() * other.bottom(), @bottom() * other.top())
  }

  claim exact_of(result) == @exact().divided_by(other.exact()) by {
    ratio.sign_of(other.top(), other.bottom())
    if result is some(quotient) {
      ratio.quotient_of(
        @top(),
        @bottom(),
        other.top(),
        other.bottom(),
        quotient.top(),
        quotient.bottom(),
      )
    }
  }

  if other.numerator.is_zero() { return none }
  numerator = @numerator.mul(other.denominator)
  Fraction {
    numerator: if other.numerator.negative { numerator.neg() } else { numerator },
    denominator: @denominator.mul(other.numerator.abs()),
  }
}

// Returns none unless the fraction is exactly a Number.
pub fn Fraction.to_number(self) -> Number? {
  claim if result is some(value) { @equals(value, number.one) }

  division = try @numerator.mul(Integer.from_i128(number.one)).div_rem_floor(@denominator)
  if not division.remainder.is_zero() { return none }
  Number.of(try division.quotient.to_i128())
}

// Returns -1, 0 or 1, as this is less than, equal to or greater than `other`.
pub fn Fraction.compare(self, other: Fraction) -> Int {
  claim result == (@top() * other.bottom() - other.top() * @bottom()).sign()
  claim (result < 0) == @exact().is_below(other.exact())
      and (result > 0) == other.exact().is_below(@exact())
      and (result == 0) == (@exact() == other.exact()) by {
    ratio.order_of(@top(), @bottom(), other.top(), other.bottom())
    ratio.order_of(other.top(), other.bottom(), @top(), @bottom())
  }

  @numerator.mul(other.denominator).compare(other.numerator.mul(@denominator))
}

pub fn Fraction.rounded(self, decimals: Decimals, rounding: Round) -> Fraction {
  claim result.bottom() == number.power_of_ten(decimals)
  claim big.is_rounded_quotient(result.top(), @top() * result.bottom(), @bottom(), rounding)
  claim result.exact() == @exact().rounded(10.power(decimals), rounding) by {
    ratio.rounding_of(@top(), @bottom(), result.bottom(), rounding, result.top())
  }

  scale = number.power_of_ten(decimals)
  numerator = @numerator.mul_int(scale).div_rounded(@denominator, rounding)
    else panic("a denominator is never 0")
  Fraction { numerator, denominator: Integer.from_int(scale) }
}

// Rounds to twice a Number's decimals, which hold any quantity times any price exactly.
pub fn Fraction.shortened(self, rounding: Round) -> Fraction {
  scale = Integer.from_i128(number.one * number.one)
  numerator =
    @numerator.mul(scale).div_rounded(@denominator, rounding) else panic("a denominator is never 0")
  Fraction { numerator, denominator: scale }
}

pub fn Fraction.sign(self) -> Int { @numerator.sign() }
