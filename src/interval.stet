// All that's known of a value is that it's from `low` to `high`.
import ./fraction { Fraction }

pub data Interval { low: Fraction, high: Fraction }

pub fn Interval.at(value: Fraction) -> Interval { Interval { low: value, high: value } }

pub fn Interval.plus(self, other: Interval) -> Interval {
  Interval { low: @low.plus(other.low), high: @high.plus(other.high) }
}

pub fn Interval.negated(self) -> Interval {
  Interval { low: @high.negated(), high: @low.negated() }
}
