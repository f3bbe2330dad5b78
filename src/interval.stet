// All that's known of a value is that it's from `low` to `high`.
import ./fraction { Fraction }
import ./number { Decimals }

pub data Interval { low: Fraction, high: Fraction }

pub fn Interval.at(value: Fraction) -> Interval { Interval { low: value, high: value } }

pub fn Interval.plus(self, other: Interval) -> Interval {
  Interval { low: @low.plus(other.low), high: @high.plus(other.high) }
}

pub fn Interval.negated(self) -> Interval {
  Interval { low: @high.negated(), high: @low.negated() }
}

// Holds the value between two with few digits, which are the same if the value is one of those.
pub fn Interval.around(value: Fraction) -> Interval {
  Interval { low: value.shortened(:floor), high: value.shortened(:ceiling) }
}

pub fn Interval.minus(self, other: Interval) -> Interval {
  Interval { low: @low.minus(other.high), high: @high.minus(other.low) }
}

pub fn Interval.abs(self) -> Interval {
  if @low.sign() >= 0 { return self }
  if @high.sign() <= 0 { return @negated() }
  spanning([Fraction.of(0), @low.negated(), @high])
}

pub fn Interval.times(self, other: Interval) -> Interval {
  spanning([
    @low.times(other.low),
    @low.times(other.high),
    @high.times(other.low),
    @high.times(other.high),
  ])
}

// Returns none if `other` may be 0.
pub fn Interval.divided_by(self, other: Interval) -> Interval? {
  if other.low.sign() <= 0 and other.high.sign() >= 0 { return none }
  one = Fraction.of(number.one)
  @times(Interval { low: try one.divided_by(other.high), high: try one.divided_by(other.low) })
}

// No rounding puts two values in the opposite order.
pub fn Interval.rounded(self, decimals: Decimals, rounding: Round) -> Interval {
  Interval { low: @low.rounded(decimals, rounding), high: @high.rounded(decimals, rounding) }
}

fn spanning(values: [Fraction]) -> Interval {
  var span = Interval.at(values[0])
  for value in values[1..] {
    if value.compare(span.low) < 0 { span.low = value }
    if value.compare(span.high) > 0 { span.high = value }
  }

  span
}
