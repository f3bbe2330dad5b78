// The rational numbers, as they're taught at school. Only claims use this, to say what an equation
// means, and it shares no arithmetic with the code that they judge.
part proofs/ratio

import big

// Always made by `of`, in lowest terms, so that `==` compares values.
pub spec data Ratio { top: Int, bottom: Int } where bottom > 0

pub spec fn of(top: Int, bottom: Int) -> Ratio {
  opaque

  require bottom > 0
  claim result.top * bottom == top * result.bottom

  divisor = common_divisor(max(top, -top), bottom)
  Ratio { top: top / divisor, bottom: bottom / divisor }
}

spec fn common_divisor(a: Int, b: Int) -> Int {
  require a >= 0, b >= 0
  decreases b
  claim if a > 0 or b > 0 { result > 0 and a % result == 0 and b % result == 0 }

  if b == 0 { a } else { common_divisor(b, a % b) }
}

pub spec fn Ratio.plus(self, other: Ratio) -> Ratio {
  of(@top * other.bottom + other.top * @bottom, @bottom * other.bottom)
}

pub spec fn Ratio.minus(self, other: Ratio) -> Ratio { @plus(other.negated()) }
pub spec fn Ratio.negated(self) -> Ratio { of(-@top, @bottom) }
pub spec fn Ratio.abs(self) -> Ratio { of(max(@top, -@top), @bottom) }

pub spec fn Ratio.times(self, other: Ratio) -> Ratio {
  of(@top * other.top, @bottom * other.bottom)
}

pub spec fn Ratio.divided_by(self, other: Ratio) -> Ratio? {
  if other.top == 0 { return none }
  sign = if other.top < 0 { -1 } else { 1 }
  of(sign * @top * other.bottom, sign * other.top * @bottom)
}

pub spec fn Ratio.is_below(self, other: Ratio) -> Bool { @top * other.bottom < other.top * @bottom }

// Rounds to a whole count of `1 / scale`.
pub spec fn Ratio.rounded(self, scale: Int, rounding: Round) -> Ratio {
  require scale > 0

  of(rounded_quotient(@top * scale, @bottom, rounding), scale)
}

spec fn rounded_quotient(top: Int, bottom: Int, rounding: Round) -> Int {
  require bottom > 0

  toward_zero = max(top, -top) / bottom
  rest = max(top, -top) % bottom
  goes_outward = rest > 0 and match rounding {
    :up => true
    :down => false
    :ceiling => top > 0
    :floor => top < 0
    :half_up => 2 * rest >= bottom
    :half_down => 2 * rest > bottom
    :half_even => 2 * rest > bottom or (2 * rest == bottom and toward_zero % 2 == 1)
  }

  size = if goes_outward { toward_zero + 1 } else { toward_zero }
  if top < 0 { -size } else { size }
}
