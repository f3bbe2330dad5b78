// Works out from the record equations how far a gross can be from quantity times price, so that the
// search can skip what's sure to be refused. An equation that isn't understood is left out, which
// only costs time.
part of equation

// A gross that passes is at most this far below its product, and at most this far above it.
pub data Tolerance { below: Number, above: Number }

// `names` are those that the equations were parsed with. Returns none unless both sides are
// limited.
pub fn tolerance_of(equations: [Equation], names: [Str]) -> Tolerance? {
  excesses = equations.flat_map(each => each.excesses(names))
  Tolerance { below: try limit_on(excesses, -1), above: try limit_on(excesses, 1) }
}

// A count of grosses, plus a count of products, plus the rest.
type Linear { grosses: Int = 0, products: Int = 0, rest: Interval = Interval.at(Fraction.of(0)) }

fn Linear.plus(self, other: Linear) -> Linear {
  Linear {
    grosses: @grosses + other.grosses,
    products: @products + other.products,
    rest: @rest.plus(other.rest),
  }
}

fn Linear.negated(self) -> Linear {
  Linear { grosses: -@grosses, products: -@products, rest: @rest.negated() }
}

// The most that `sign * (gross - product)` can be, if no excess is above 0.
fn limit_on(excesses: [Linear], sign: Int) -> Number? {
  excesses
    .filter(excess => excess.grosses == sign and excess.products == -sign)
    .filter_map(excess => excess.rest.low.abs().rounded(number.max_decimals, :up).to_number())
    .min()
}

// Amounts that can't be above 0 if the equation holds.
fn Equation.excesses(self, names: [Str]) -> List<Linear> {
  match @comparison {
    :at_most | :less => @left.excesses_over(@right, names)
    :at_least | :greater => @right.excesses_over(@left, names)
    :equal => @left.excesses_over(@right, names) + @right.excesses_over(@left, names)
  }
}

fn Expression.excesses_over(self, limit: Expression, names: [Str]) -> List<Linear> {
  less_limit = (limit.linear(names) else return []).negated()
  if self is :abs(inner) {
    value = inner.linear(names) else return []
    return [value.plus(less_limit), value.negated().plus(less_limit)]
  }

  [(@linear(names) else return []).plus(less_limit)]
}

fn Expression.linear(self, names: [Str]) -> Linear? {
  match self {
    :constant(value) => Linear { rest: Interval.at(value) }
    :input(at) if names[at] == "gross" => Linear { grosses: 1 }
    :input(_) | :abs(_) => none
    :negated(inner) => (try inner.linear(names)).negated()
    :rounded(inner, decimals, rounding) => (try inner.linear(names)).rounded(decimals, rounding)
    :chain(:input(a), [(:times, :input(b))]) => {
      factors = [names[a], names[b]]
      if factors.has("quantity") and factors.has("unit_price") {
        Linear { products: 1 }
      } else {
        none
      }
    }
    :chain(first, rest) => {
      var sum = try first.linear(names)
      for (operator, operand) in rest {
        if operator is :times | :divided_by { return none }
        term = try operand.linear(names)
        sum = sum.plus(if operator is :minus { term.negated() } else { term })
      }

      sum
    }
  }
}

fn Linear.rounded(self, decimals: Decimals, rounding: Round) -> Linear {
  (zero, step) = (Fraction.of(0), Fraction.of(number.step(decimals)))
  half = step.times(Fraction.of(number.one / 2))
  is_never_negative = @grosses >= 0 and @products >= 0 and @rest.low.compare(zero) >= 0
  change = match rounding {
    :half_up | :half_even => Interval { low: half.negated(), high: half }
    :down if is_never_negative => Interval { low: step.negated(), high: zero }
    else => Interval { low: step.negated(), high: step }
  }

  Linear { ..self, rest: @rest.plus(change) }
}
