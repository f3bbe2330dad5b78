// Why an operation gives the same Ratio, whether or not its operands were in lowest terms.
part of ratio

proof fn common_divisor_scales(a: Int, b: Int, factor: Int) {
  require a >= 0, b >= 0, factor > 0
  decreases b
  claim common_divisor(a * factor, b * factor) == common_divisor(a, b) * factor

  if b > 0 {
    prove (a * factor) % (b * factor) == (a % b) * factor
    common_divisor_scales(b, a % b, factor)
  }
}

proof fn factor_cancels(top: Int, bottom: Int, factor: Int) {
  require bottom > 0, factor > 0
  claim of(top * factor, bottom * factor) == of(top, bottom)

  common_divisor_scales(max(top, -top), bottom, factor)
}

pub proof fn same_value(a: Int, b: Int, c: Int, d: Int) {
  require b > 0, d > 0, a * d == c * b
  claim of(a, b) == of(c, d)

  factor_cancels(a, b, d)
  factor_cancels(c, d, b)
}

pub proof fn sum_of(a: Int, b: Int, c: Int, d: Int) {
  require b > 0, d > 0
  claim of(a, b).plus(of(c, d)) == of(a * d + c * b, b * d)

  x = of(a, b)
  y = of(c, d)
  same_value(x.top * y.bottom + y.top * x.bottom, x.bottom * y.bottom, a * d + c * b, b * d)
}

pub proof fn product_of(a: Int, b: Int, c: Int, d: Int) {
  require b > 0, d > 0
  claim of(a, b).times(of(c, d)) == of(a * c, b * d)

  x = of(a, b)
  y = of(c, d)
  same_value(x.top * y.top, x.bottom * y.bottom, a * c, b * d)
}

pub proof fn sign_of(a: Int, b: Int) {
  require b > 0
  claim (of(a, b).top < 0) == (a < 0) and (of(a, b).top == 0) == (a == 0)
  claim of(a, b).negated() == of(-a, b)
  claim of(a, b).abs() == of(max(a, -a), b)

  x = of(a, b)
  same_value(-x.top, x.bottom, -a, b)
  same_value(x.top, x.bottom, a, b)
}

pub proof fn quotient_of(a: Int, b: Int, c: Int, d: Int, top: Int, bottom: Int) {
  require b > 0, d > 0, bottom > 0, c != 0, top * (b * c) == a * d * bottom
  claim of(a, b).divided_by(of(c, d)) == some(of(top, bottom))

  x = of(a, b)
  y = of(c, d)
  sign_of(c, d)
  multiply_both_sides(x.top * b, a * x.bottom, c * y.bottom * bottom)
  multiply_both_sides(y.top * d, c * y.bottom, a * x.bottom * bottom)
  if c < 0 {
    same_value(-x.top * y.bottom, -y.top * x.bottom, top, bottom)
  } else {
    same_value(x.top * y.bottom, y.top * x.bottom, top, bottom)
  }
}

pub proof fn order_of(a: Int, b: Int, c: Int, d: Int) {
  require b > 0, d > 0
  claim of(a, b).is_below(of(c, d)) == (a * d < c * b)
  claim (of(a, b) == of(c, d)) == (a * d == c * b)

  if a * d == c * b { same_value(a, b, c, d) }
}

pub proof fn rounding_of(a: Int, b: Int, scale: Int, rounding: Round, quotient: Int) {
  require b > 0, scale > 0, big.is_rounded_quotient(quotient, a * scale, b, rounding)
  claim of(a, b).rounded(scale, rounding) == of(quotient, scale)

  x = of(a, b)
  rounding_scales(quotient, a * scale, b, rounding, x.bottom)
  rounding_scales(quotient, x.top * scale, x.bottom, rounding, b)
  rounding_is_unique(quotient, x.top * scale, x.bottom, rounding)
}

proof fn rounding_scales(quotient: Int, top: Int, bottom: Int, rounding: Round, factor: Int) {
  require bottom > 0, factor > 0
  claim big.is_rounded_quotient(quotient, top * factor, bottom * factor, rounding)
    == big.is_rounded_quotient(quotient, top, bottom, rounding)
}

proof fn rounding_is_unique(quotient: Int, top: Int, bottom: Int, rounding: Round) {
  require bottom > 0, big.is_rounded_quotient(quotient, top, bottom, rounding)
  claim quotient == rounded_quotient(top, bottom, rounding)
}

proof fn sum_with(a: Int, b: Int, y: Ratio) {
  require b > 0
  claim of(a, b).plus(y) == of(a * y.bottom + y.top * b, b * y.bottom)

  x = of(a, b)
  same_value(
    x.top * y.bottom + y.top * x.bottom,
    x.bottom * y.bottom,
    a * y.bottom + y.top * b,
    b * y.bottom,
  )
}

pub proof fn plus_zero(x: Ratio, y: Ratio) {
  claim x.plus(y).plus(of(0, 1)) == x.plus(y)

  sum_of(x.top * y.bottom + y.top * x.bottom, x.bottom * y.bottom, 0, 1)
}

pub proof fn plus_swaps(x: Ratio, y: Ratio, z: Ratio) {
  claim x.plus(y).plus(z) == x.plus(z).plus(y)
  claim x.plus(y).plus(z) == x.plus(y.plus(z))

  sum_with(x.top * y.bottom + y.top * x.bottom, x.bottom * y.bottom, z)
  sum_with(x.top * z.bottom + z.top * x.bottom, x.bottom * z.bottom, y)
  sum_with(y.top * z.bottom + z.top * y.bottom, y.bottom * z.bottom, x)
}

// A running total stays right when one of its terms is taken out and another is put in.
pub proof fn term_is_replaced(before: Ratio, x: Ratio, y: Ratio, after: Ratio) {
  claim before.plus(x).plus(after).minus(x).plus(y) == before.plus(y).plus(after)

  plus_swaps(before, x, after)
  plus_swaps(before, y, after)
  plus_swaps(before.plus(after), x, x.negated())
  sum_with(-x.top, x.bottom, x)
  same_value(0, x.bottom * x.bottom, 0, 1)
  plus_zero(before, after)
}
