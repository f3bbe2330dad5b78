// The exact values of the sums in a profile's sale equations.
part of balance

// For each sale equation, the value of each of its sums.
type Sums = List<List<Fraction>>

fn sums_of(profile: Profile, records: [Record]) -> Sums? {
  claim if result is some(sums) { are_sums_of(sums, profile, records) }

  rows = records.map(entry => entry.inputs())
  prove fraction.exact_rows(rows) == values_of(records)
  var sums = Sums()
  for each in profile.sale_equations { sums.push(try each.sums(rows)) }
  sums
}

fn are_equal(a: Sums, b: Sums) -> Bool {
  for i, row in a {
    for j, sum in row {
      if sum.compare(b[i][j]) != 0 { return false }
    }
  }

  true
}

fn added(a: Sums, b: Sums) -> Sums {
  claim is_total(result, a, b)

  combined(a, b, (x, y) => x.plus(y))
}

fn subtracted(a: Sums, b: Sums) -> Sums {
  claim is_difference(result, a, b)

  combined(a, b, (x, y) => x.minus(y))
}

fn combined(a: Sums, b: Sums, combine: fn(Fraction, Fraction) -> Fraction) -> Sums {
  List.filled_by(a.size, i => List.filled_by(a[i].size, j => combine(a[i][j], b[i][j])))
}
