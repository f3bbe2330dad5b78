part of equation

// The sums over two lists of rows add up to the sums over both.
pub proof fn sums_add_up(equation: Equation, a: [List<Ratio>], b: [List<Ratio>]) {
  claim equation.has_sums(a + b) == (equation.has_sums(a) and equation.has_sums(b))
  claim equation.exact_sums(a + b).size == equation.exact_sums(a).size
  claim equation.exact_sums(a + b).size == equation.exact_sums(b).size
  claim every at, sum in equation.exact_sums(a + b) {
    sum == equation.exact_sums(a)[at].plus(equation.exact_sums(b)[at])
  } by {
    totals_add_up(equation.terms[at], a, b)
  }
}

pub proof fn rows_are_replaced(
  equation: Equation,
  before: [List<Ratio>],
  removed: [List<Ratio>],
  inserted: [List<Ratio>],
  after: [List<Ratio>],
) {
  require equation.has_sums(before + removed + after), equation.has_sums(inserted)
  claim equation.has_sums(before + inserted + after)
  claim every at, sum in equation.exact_sums(before + inserted + after) {
    sum
      == equation.exact_sums(before + removed + after)[at]
        .minus(equation.exact_sums(removed)[at])
        .plus(equation.exact_sums(inserted)[at])
  } by {
    term = equation.terms[at]
    ratio.term_is_replaced(
      term.total(before),
      term.total(removed),
      term.total(inserted),
      term.total(after),
    )
  }

  sums_add_up(equation, before + removed, after)
  sums_add_up(equation, before + inserted, after)
}

proof fn totals_add_up(term: Expression, a: [List<Ratio>], b: [List<Ratio>]) {
  claim term.total(a + b) == term.total(a).plus(term.total(b))

  zero = ratio.of(0, 1)
  if b.last() is some(last) {
    rest = b[..b.size - 1]
    totals_add_up(term, a, rest)
    ratio.plus_swaps(term.total(a), term.total(rest), term.meaning(last) else zero)
  } else if a.last() is some(last) {
    ratio.plus_zero(term.total(a[..a.size - 1]), term.meaning(last) else zero)
  }
}
