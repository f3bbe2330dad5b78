// What a parsed equation says, in plain rational numbers. The evaluator is proved to agree.
part of equation

// An equation that divides by zero isn't true.
pub spec fn Equation.is_true(self, inputs: [Ratio]) -> Bool {
  left = @left.meaning(inputs) else return false
  right = @right.meaning(inputs) else return false
  match @comparison {
    :at_most => left.is_below(right) or left == right
    :at_least => right.is_below(left) or left == right
    :less => left.is_below(right)
    :greater => right.is_below(left)
    :equal => left == right
  }
}

// The same, where each `sum(…)` adds up its term over the rows.
pub spec fn Equation.is_true_over(self, inputs: [Ratio], rows: [List<Ratio>]) -> Bool {
  @has_sums(rows) and @is_true(inputs + @exact_sums(rows))
}

pub spec fn Equation.has_sums(self, rows: [List<Ratio>]) -> Bool {
  every term in @terms {
    every row in rows { term.meaning(row) is not none }
  }
}

pub spec fn Equation.exact_sums(self, rows: [List<Ratio>]) -> [Ratio] {
  @terms.map(term => term.total(rows))
}

// This only means something if the term has a value in every row.
spec fn Expression.total(self, rows: [List<Ratio>]) -> Ratio {
  last = rows.last() else return ratio.of(0, 1)
  @total(rows[..rows.size - 1]).plus(@meaning(last) else ratio.of(0, 1))
}

spec fn Expression.meaning(self, inputs: [Ratio]) -> Ratio? {
  match self {
    :constant(value) => value.exact()
    :input(at) => inputs.get(at)
    :negated(inner) => (try inner.meaning(inputs)).negated()
    :abs(inner) => (try inner.meaning(inputs)).abs()
    :rounded(inner, decimals, rounding) =>
      (try inner.meaning(inputs)).rounded(10.power(decimals), rounding)
    :chain(first, rest) => chain_meaning(try first.meaning(inputs), rest, 0, inputs)
  }
}

// Applies the operators from `at` on, from left to right.
spec fn chain_meaning(
  left: Ratio,
  rest: [(Operator, Expression)],
  at: Int,
  inputs: [Ratio],
) -> Ratio? {
  if at < 0 or at >= rest.size { return left }
  right = try rest[at].1.meaning(inputs)
  value = match rest[at].0 {
    :plus => left.plus(right)
    :minus => left.minus(right)
    :times => left.times(right)
    :divided_by => try left.divided_by(right)
  }

  chain_meaning(value, rest, at + 1, inputs)
}
