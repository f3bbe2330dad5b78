// What can be said of an equation when its inputs are only known to be in intervals. A long sum of
// quotients has thousands of digits, and a few of them are usually enough.
part of equation

// Whether the equation is broken, wherever the inputs are in their intervals.
pub fn Equation.is_surely_broken(self, inputs: [Interval]) -> Bool {
  difference = @difference(inputs) else return false
  for order in difference.low.sign()..=difference.high.sign() {
    if @comparison.accepts(order) { return false }
  }

  true
}

// The equation's `gap` is at least this. Returns none if it may have none.
pub fn Equation.least_gap(self, inputs: [Interval]) -> Fraction? {
  (try @difference(inputs)).abs().low
}

fn Equation.difference(self, inputs: [Interval]) -> Interval? {
  (try @left.estimate(inputs)).minus(try @right.estimate(inputs))
}

// Holds the expression's value. Returns none if it may divide by zero.
fn Expression.estimate(self, inputs: [Interval]) -> Interval? {
  match self {
    :constant(value) => Interval.at(value)
    :input(at) => inputs[at]
    :negated(inner) => (try inner.estimate(inputs)).negated()
    :abs(inner) => (try inner.estimate(inputs)).abs()
    :rounded(inner, decimals, rounding) => (try inner.estimate(inputs)).rounded(decimals, rounding)
    :chain(first, rest) => {
      var value = try first.estimate(inputs)
      for (operator, operand) in rest {
        other = try operand.estimate(inputs)
        value = match operator {
          :plus => value.plus(other)
          :minus => value.minus(other)
          :times => value.times(other)
          :divided_by => try value.divided_by(other)
        }
      }

      value
    }
  }
}
